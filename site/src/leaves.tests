// The tin's loose leaves. The clock starts on 1 March 2027, at 09:00.
import json
import random
import test_tabs { BrowserTab, css, open_blank_tab, open_tab, wait }
import time { Date }
import ./playing {
  alerts, best, has_cards, leaf_records, listed_leaves, march_2, marked_best, notice, saved_text,
  show_tree, stamp, store_album, streak, tally, throw_away_leaf, unsaved, write,
}
import ./rules/album { Album, Attempt }
import ./rules/daily

with test_tabs

const heading = "Loose leaves"

fn play(tab: BrowserTab, key: Str, spellings: Str) {
  tab.visit("/?cousins={key}")
  write(tab, spellings)
}

test "a move makes a leaf, which shows its record with no stamp, and opens with its cards" {
  tab = open_tab("/?cousins=COLD-CORD-WARM")
  tab.click("Recipes")
  expect not tab.is_visible(heading)
  tab.click("Close")
  write(tab, "word")
  tab.click("Recipes")
  expect tab.texts(css("dialog > :last-child h3")) == [heading]
  expect listed_leaves(tab) == ["COLD CORD WARM"] and leaf_records(tab) == ["Begun"]
  tab.click("Close")
  write(tab, "worm")
  tab.visit("/")
  tab.click("Recipes")
  expect leaf_records(tab) == ["2 lost cards, unaided"] and tab.count(css("dialog .stamp")) == 0
  tab.click(css(".leaves a"))
  expect has_cards(tab, "COLD-CORD-WARM-WORD-WORM") and tab.count(css("dialog")) == 0
}

test "help alone makes no leaf, but a move does, even if it's undone" {
  tab = open_tab("/?cousins=FISH-CAKE-SOUP")
  tab.click("Hint")
  play(tab, "COLD-CORD-WARM", "word")
  tab.click("Undo")
  tab.click("Recipes")
  expect listed_leaves(tab) == ["COLD CORD WARM"] and leaf_records(tab) == ["Begun"]
}

test "leaves are in alphabetical order, without the recipes or the dailies, however old" {
  tab = open_blank_tab()
  play(tab, "FISH-CAKE-SOUP", "dish")
  play(tab, "COLD-CORD-WARM", "word")
  play(tab, "BOOT-BEAN-BEET", "beat")
  play(tab, "BEET-BEAN-BOOT", "beat")
  tab.visit("/?day=today")
  write(tab, "peat")
  wait(24h * each(0, 8))
  tab.click("Recipes")
  expect listed_leaves(tab) == ["BOOT BEAN BEET", "COLD CORD WARM", "FISH CAKE SOUP"]
}

test "tomorrow's cousins are a leaf until midnight, and then they're today's recipe" {
  tab = open_tab("/?cousins={march_2}")
  write(tab, "bars")
  tab.click("Recipes")
  expect listed_leaves(tab) == ["HARE SAWS PAYS OARS BATS"]
  wait(15h + 1m)
  expect not tab.is_visible(heading) and tab.texts(css("nav a:first-child .record")) == ["Begun"]
}

test "a leaf goes only after a yes, and the same cousins in another order keep their cards" {
  tab = open_blank_tab()
  play(tab, "BEET-BEAN-BOOT", "beat boat")
  play(tab, "BOOT-BEAN-BEET", "beat boat")
  tab.visit("/")
  tab.click("Recipes")
  (shown, saved) = (tab.screen(), saved_text(tab))
  tab.click("Throw away BOOT BEAN BEET")
  expect tab.is_visible("Throw away BOOT BEAN BEET?") and saved_text(tab) == saved
  if each(true, false) { tab.click("Keep it") } else { tab.press("escape") }
  expect tab.screen() == shown and saved_text(tab) == saved
  tab.click("Throw away BOOT BEAN BEET")
  tab.click("Throw it away")
  expect tab.is_visible("The recipe tin") and not tab.is_visible(heading)
  tab.reload()
  tab.click("Recipes")
  expect not tab.is_visible(heading)
  tab.click(css("dialog a", showing: "2. Winter Soup"))
  expect has_cards(tab, "BEET-BEAN-BOOT-BEAT-BOAT") and best(tab) == "2"
}

test "the open puzzle stays open on a clean page, and its next move lists it again" {
  tab = open_tab("/?cousins=BOOT-BEAN-BEET")
  write(tab, "beat boat")
  throw_away_leaf(tab, "BOOT BEAN BEET")
  tab.click("Close")
  expect has_cards(tab, "BOOT-BEAN-BEET") and tally(tab) == "0 2 3" and marked_best(tab) == "–"
  expect tab.is_disabled("Undo")
  expect not tab.is_visible("Back to my best") and not tab.is_visible("Copy my result")
  write(tab, "mean beat boat")
  expect best(tab) == "3" and stamp(tab) == "All joined"
  tab.click("Recipes")
  expect listed_leaves(tab) == ["BOOT BEAN BEET"] and leaf_records(tab) == ["3 lost cards, unaided"]
}

test "another tab that has the leaf open gets a clean page too" {
  (first, second) = (open_tab("/?cousins=COLD-CORD-WARM"), open_tab("/"))
  write(first, "word")
  throw_away_leaf(second, "COLD CORD WARM")
  expect has_cards(first, "COLD-CORD-WARM") and first.is_disabled("Undo")
}

test "a page that was clean already has nothing to undo either, whichever tab threw it away" {
  tab = open_tab("/?cousins=COLD-CORD-WARM")
  write(tab, "word worm")
  tab.click("Start over")
  tab.click(show_tree)
  thrower = if each(true, false) { tab } else { open_tab("/") }
  throw_away_leaf(thrower, "COLD CORD WARM")
  thrower.click("Close")
  expect tab.is_disabled("Undo") and has_cards(tab, "COLD-CORD-WARM") and best(tab) == "–"
  expect notice(tab) == "Type a word that’s one letter away from any card."
}

test "a tab that missed the throwing away can't bring the cards back" {
  tab = open_tab("/?cousins=COLD-CORD-WARM")
  write(tab, "word worm")
  tab.click(each("Undo", "Start over"))
  theirs = `{"attempts":{}}`
  store_album(tab, theirs, is_heard: false)
  tab.type("Write a lost card", "bold")
  tab.click(each("Undo", "Back to my best", "Paste it in"))
  expect saved_text(tab) == theirs
  expect notice(tab) == "Another tab has changed these cards. Have a look, and try again."
  expect tab.is_disabled("Undo") and has_cards(tab, "COLD-CORD-WARM") and best(tab) == "–"
  tab.click("Paste it in")
  expect has_cards(tab, "COLD-CORD-WARM-BOLD")
}

test "a tab that finds out by asking for a hint shows the hint, with nothing to undo" {
  tab = open_tab("/?cousins=COLD-CORD-WARM")
  write(tab, "word")
  tab.click("Start over")
  store_album(tab, `{"attempts":{}}`, is_heard: false)
  tab.click("Hint")
  expect tab.is_disabled("Undo") and notice(tab).starts_with("Look again")
}

test "throwing a leaf away leaves the open puzzle's moves to be undone" {
  tab = open_blank_tab()
  play(tab, "COLD-CORD-WARM", "word")
  play(tab, "COLD-WARM-CORD", "word worm")
  throw_away_leaf(tab, "COLD CORD WARM")
  expect listed_leaves(tab) == ["COLD WARM CORD"]
  tab.click("Close")
  tab.click("Undo")
  expect has_cards(tab, "COLD-WARM-CORD-WORD") and best(tab) == "2"
}

test "a tab that missed another's moves doesn't write over them as it throws a leaf away" {
  tab = open_tab("/?cousins=COLD-CORD-WARM")
  write(tab, "word")
  theirs = `{"attempts":{"COLD-CORD-WARM":{"lost":["WORD"]},"FISH-CAKE-SOUP":{"lost":["DISH"]}}}`
  store_album(tab, theirs, is_heard: false)
  throw_away_leaf(tab, "COLD CORD WARM")
  tab.visit("/?cousins=FISH-CAKE-SOUP")
  tab.click("Recipes")
  expect listed_leaves(tab) == ["FISH CAKE SOUP"] and has_cards(tab, "FISH-CAKE-SOUP-DISH")
}

test "throwing away that can't be saved is warned of, and is saved with the next move" {
  tab = open_tab("/?cousins=COLD-CORD-WARM")
  write(tab, "word")
  tab.set_storage_full(true)
  throw_away_leaf(tab, "COLD CORD WARM")
  expect not tab.is_visible(heading) and alerts(tab) == [unsaved, unsaved]
  tab.set_storage_full(false)
  tab.click(css("dialog a", showing: "1. Sunday Loaf"))
  write(tab, "mink")
  expect not tab.is_visible(unsaved)
  tab.reload()
  tab.click("Recipes")
  expect not tab.is_visible(heading) and tally(tab) == "1 2 2"
}

test "throwing away doesn't take back an answer that was seen, so it can't win back a day" {
  tab = open_tab("/?cousins={march_2}")
  tab.click(show_tree)
  write(tab, "bars")
  throw_away_leaf(tab, "HARE SAWS PAYS OARS BATS")
  wait(24h)
  tab.visit("/?day=today")
  write(tab, "bars bays bare says")
  expect marked_best(tab) == "4 after seeing the answer" and streak(tab) == "Streak: 0 days"
}

test "a yes holds for the leaf that was asked about, whatever has changed since" {
  tab = open_tab("/?cousins={march_2}")
  write(tab, "bars")
  tab.click("Recipes")
  tab.click("Throw away HARE SAWS PAYS OARS BATS")
  other = open_blank_tab()
  play(other, "BOOT-BEAN-BEET", "beat")
  match each(0..3) {
    0 => play(other, march_2, "bays")
    1 => throw_away_leaf(other, "HARE SAWS PAYS OARS BATS")
    else => wait(24h)
  }

  tab.click("Throw it away")
  expect listed_leaves(tab) == ["BOOT BEAN BEET"] and has_cards(tab, march_2)
}

// Opens the tin on an album in which each of these puzzles has been begun.
fn tin_with(tab: BrowserTab, keys: [Text]) {
  album = Album { attempts: Map.of(keys, key => (key, Attempt {})) }
  tab.visit("/")
  store_album(tab, json.encode(album))
  tab.reload()
  tab.click("Recipes")
}

test "the keyboard opens leaves and throws them away, and the focus goes to a neighbor" {
  tab = open_blank_tab()
  tin_with(tab, ["BOOT-BEAN-BEET", "COLD-CORD-WARM", "FISH-CAKE-SOUP"])
  tab.focus("Surprise me")
  for _ in 0..4 { tab.press("tab") }
  expect tab.is_focused("Throw away COLD CORD WARM")
  tab.press(each("enter", "space"))
  expect tab.is_focused("Keep it")
  tab.press(each("enter", "escape"))
  expect tab.is_focused("Throw away COLD CORD WARM") and listed_leaves(tab).size == 3
  for next in ["Throw away FISH CAKE SOUP", "Throw away BOOT BEAN BEET", "Close"] {
    for key in ["enter", "tab", "enter"] { tab.press(key) }
    expect tab.is_focused(next)
  }

  expect not tab.is_visible(heading)
  tin_with(tab, ["COLD-CORD-WARM"])
  tab.focus("Surprise me")
  for key in ["tab", "enter"] { tab.press(key) }
  expect has_cards(tab, "COLD-CORD-WARM")
}

fn many_leaves() -> List<Text> {
  ["BOOT", "COLD", "FISH", "GOWN", "MOWN", "WARM", "WOMB", "WORM"].flat_map(
    first => ["MAMA", "MEMO", "MOOD"].map(last => "{first}-DUCK-CAKE-CORN-LOVE-{last}")
  )
}

test "leaves fit a phone, and the warning is in view without covering the focus" {
  tab = open_blank_tab()
  tab.resize(each(320, 390, 620), 700)
  tin_with(tab, many_leaves())
  tab.set_storage_full(true)
  tab.press_in("Throw away BOOT DUCK CAKE CORN LOVE MAMA", "enter")
  for key in ["tab", "enter"] { tab.press(key) }
  for _ in 0..12 {
    (focused, warning) = (tab.bounding_box(css(":focus")), tab.bounding_box(css("dialog .alert")))
    expect focused.y + focused.height <= warning.y and warning.y + warning.height <= 700.0
    tab.press("tab")
  }

  expect not tab.overflows_horizontally(css("dialog"))
  expect not tab.overflows_horizontally(css(".leaves li:first-child"))
}

test "a double click on Throw away isn't a yes, even where the yes comes up under it" {
  button = "Throw away FISH DUCK CAKE CORN LOVE MAMA"
  tab = open_blank_tab()
  tab.resize(360, 740)
  tin_with(tab, many_leaves())
  tab.click(button)
  wait(1s)
  yes = tab.bounding_box("Throw it away")
  tab.click("Keep it")
  tab.scroll_by(css(".tin"), 0.0, tab.bounding_box(button).y - yes.y)
  wait(1s)
  box = tab.bounding_box(button)
  expect yes.x < box.x + box.width / 2.0 < yes.x + yes.width
  expect yes.y < box.y + box.height / 2.0 < yes.y + yes.height
  tab.double_click(button)
  expect tab.is_visible("Keep it") and listed_leaves(tab).size == many_leaves().size
}

test "two hundred leaves are each listed once" {
  future = Date { year: 2028, month: 1, day: 1 }.through(Date { year: 2028, month: 12, day: 31 })
  keys = future[..200].map(date => daily.key_for(date))
  tab = open_blank_tab()
  tin_with(tab, keys)
  expect listed_leaves(tab) == keys.sorted().map(key => key.replace("-", " "))
}

// In alphabetical order. Both cards, written in turn, finish each. Winter Soup is the first.
const families: List<(Text, List<Text>)> = [
  ("BEET BEAN BOOT", ["BEAT", "BOAT"]),
  ("BOOT BEAN BEET", ["BEAT", "BOAT"]),
  ("COLD CORD WARM", ["WORD", "WORM"]),
]

data Leaf { cards: Int = 0, is_played: Bool = false, has_best: Bool = false }

// `earlier` has the numbers of cards that Undo would go back to.
data Player { open: Int, earlier: List<Int> = [] }
data Model { album: List<Leaf>, players: List<Player> }

fn Model.move(edit self, mover: Int, cards: Int) {
  at = @players[mover].open
  @album[at] = Leaf { cards, is_played: true, has_best: @album[at].has_best or cards == 2 }
  if @players[1 - mover].open == at { @players[1 - mover].earlier.clear() }
}

type Step = play | undo | start_over | open | throw_away | decline

const steps: List<Step> = Step.all + List.filled(3, Step.play)

fn Model.take_step(edit self, tab: BrowserTab, mover: Int, edit rng: random.Rng) {
  (open, chosen) = (@players[mover].open, rng.below(families.size))
  (cards, cousins) = (@album[open].cards, families[chosen].0)
  step = rng.choice(steps) else panic("there are steps")
  match step {
    :play => if cards < 2 {
      write(tab, families[open].1[cards])
      @players[mover].earlier.push(cards)
      @move(mover, cards + 1)
    }
    :undo => {
      @move(mover, @players[mover].earlier.pop() else return)
      tab.click("Undo")
    }
    :start_over => if cards > 0 {
      tab.click("Start over")
      @players[mover].earlier.push(cards)
      @move(mover, 0)
    }
    :open => {
      tab.visit("/?cousins={cousins.replace(" ", "-")}")
      @players[mover] = Player { open: chosen }
    }
    :throw_away | :decline => if chosen > 0 and @album[chosen].is_played {
      throw_away_leaf(
        tab,
        cousins,
        answer: if step is :decline { "Keep it" } else { "Throw it away" },
      )
      tab.click("Close")
      if step is :decline { return }
      @album[chosen] = Leaf {}
      for edit player in @players {
        if player.open == chosen { player.earlier.clear() }
      }
    }
  }
}

test "two tabs that play and throw away at random follow a plain model" {
  set_time_limit(120s)
  var rng = random.new(each(0..5))
  var model = Model { album: List.filled(3, Leaf {}), players: List.filled(2, Player { open: 1 }) }
  tabs = [open_tab("/?cousins=BOOT-BEAN-BEET"), open_tab("/?cousins=BOOT-BEAN-BEET")]
  watcher = open_tab("/")
  watcher.click("Recipes")
  for _ in 0..50 {
    mover = rng.below(2)
    model.take_step(tabs[mover], mover, edit rng)
    for at, player in model.players {
      leaf = model.album[player.open]
      expect tally(tabs[at]).starts_with("{leaf.cards} 2 ")
      expect best(tabs[at]) == if leaf.has_best { "2" } else { "–" }
      expect tabs[at].is_disabled("Undo") == player.earlier.is_empty()
    }

    played = [1, 2].filter(at => model.album[at].is_played)
    expect listed_leaves(watcher) == played.map(at => families[at].0)
    expect leaf_records(watcher) == played.map(
      at => Text(if model.album[at].has_best { "2 lost cards, unaided" } else { "Begun" })
    )
  }
}
