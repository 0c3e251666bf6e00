// Plays random sessions on the page, and after each step compares all that it shows with a plain
// list of words. No claim says what the page hands to the rules or draws, so this checks both.
import random
import test_tabs { BrowserTab, css, open_tab }
import ./playing { choose_recipe, is_drawn, marked_best, notice, show_tree, stamp, tally, write }
import ./rules/helpers { list }
import ./rules/model { are_neighbors, smallest_by_trying }
import ./rules/words { Word }

with test_tabs

const cousins: List<Word> = list("MALT SALT MILK MINT SILT")
const target = 2

// These make loops, detours and dead ends, and some can only be written after others.
const vocabulary: List<Word> = list("MINK SILK MILT MIST MAST SINK PINK PUNK MALT")

data Model {
  lost: List<Word> = [],
  earlier: List<List<Word>> = [],
  best: List<Word>? = none,
  hinted: List<Text> = [],
  has_seen_answer: Bool = false,
  mark: Text = "",
}

fn Model.cards(self) -> List<Word> { cousins + @lost }

fn Model.is_finished(self) -> Bool { count_groups(@cards(), are_neighbors) == 1 }

fn Model.play(edit self, take lost: List<Word>) {
  @earlier.push(@lost)
  @lost = lost
  if @is_finished() and @lost.size < (@best?.size else Int.max_value()) {
    @best = @lost
    @mark = @help()
  }
}

fn Model.help(self) -> Text {
  match Set.of(@hinted).size {
    _ if @has_seen_answer => "after seeing the answer"
    0 => "unaided"
    1 => "with 1 hint"
    count => "with {count} hints"
  }
}

fn Model.ask_for_word(edit self, tab: BrowserTab) {
  for _ in 0..2 { tab.click("Hint") }
  if notice(tab).strip_prefix("Try ") is some(advice) { @hinted.push(advice[..4]) }
}

// Returns false if the word is refused.
fn Model.write(edit self, word: Word) -> ignorable Bool {
  cards = @cards()
  if cards.has(word) or not cards.any(card => are_neighbors(card, word)) { return false }
  @play(@lost + [word])
  true
}

fn count_groups(cards: [Word], are_linked: fn(Word, Word) -> Bool) -> Int {
  var groups = List.filled_by(cards.size, at => at)
  for later, card in cards {
    for earlier in 0..later {
      if not are_linked(cards[earlier], card) { continue }
      (kept, merged) = (groups[earlier], groups[later])
      groups = groups.map(group => if group == merged { kept } else { group })
    }
  }

  Set.of(groups).size
}

type Step =
  | write
  | remove
  | undo
  | start_over
  | tidy_up
  | back_to_best
  | show_target
  | hint
  | hint_in_other_order
  | reload
  | go_to_same_puzzle
  | write_in_other_tab
  | play_other_puzzle

// Writing is the likeliest, so that trees get finished.
const steps: List<Step> = Step.all + List.filled(11, Step.write) + [Step.remove, :undo]

fn take_step(tab: BrowserTab, edit model: Model, edit rng: random.Rng) {
  match rng.choice(steps) else panic("there are steps") {
    :write => {
      word = rng.choice(vocabulary) else panic("there are words")
      write(tab, word.text)
      model.write(word)
    }
    :remove => {
      word = rng.choice(model.lost) else return

      // A pointer would move the test to Chromium, which is slow. tree_page.tests uses one.
      tab.press_in("Remove {word.text}", "enter")
      model.play(model.lost.filter(other => other != word))
    }
    :undo => {
      model.lost = model.earlier.pop() else return
      tab.click("Undo")
    }
    :start_over => if not model.lost.is_empty() {
      tab.click("Start over")
      model.play([])
    }
    :tidy_up => {
      fewest = smallest_by_trying(cousins, model.lost)?.cards else model.lost.size
      expect tab.is_visible("Tidy up") == (fewest < model.lost.size)
      if fewest == model.lost.size { return }

      // Any of the smallest sets of cards may be the one that stays.
      tab.click("Tidy up")
      model.play(model.lost.filter(word => is_drawn(tab, word.text)))
      expect model.lost.size == fewest and model.is_finished()
    }
    :back_to_best => {
      cards = copy model.best else return
      is_as_good = model.is_finished() and model.lost.size == cards.size
      expect tab.is_visible("Back to my best") == not is_as_good
      if is_as_good { return }
      tab.click("Back to my best")
      model.play(cards)
    }
    :show_target => {
      tab.click(show_tree)
      expect_drawn(tab, cousins + list("MINK SILK"))
      tab.click("Back to my tree")
      model.has_seen_answer = true
    }
    :hint => model.ask_for_word(tab)
    :hint_in_other_order => {
      other = open_tab("/?cousins=SILT-MINT-MILK-SALT-MALT")
      model.ask_for_word(other)
      other.close()
    }
    :reload => {
      tab.reload()
      model.earlier.clear()
    }
    :go_to_same_puzzle => choose_recipe(tab, 1)
    :write_in_other_tab => {
      word = rng.choice(vocabulary) else panic("there are words")
      other = open_tab("/")
      write(other, word.text)
      other.close()

      // An undo here would wipe out the other tab's card.
      if model.write(word) { model.earlier.clear() }
    }
    :play_other_puzzle => {
      other = open_tab("/?cousins=BEET-BEAN-BOOT")
      if other.is_enabled("Start over") { other.click("Start over") } else { write(other, "beat") }
      other.close()
    }
  }
}

fn has_line(tab: BrowserTab, a: Word, b: Word) -> Bool {
  tab.count(css("[data-link={a.text}-{b.text}], [data-link={b.text}-{a.text}]")) > 0
}

fn expect_drawn(tab: BrowserTab, cards: [Word]) {
  expect tab.count(css("[data-word]")) == cards.size and cards.all(card => is_drawn(tab, card.text))

  // It takes all of this many lines to join the groups, so none makes a loop or skips a slip.
  groups = count_groups(cards, are_neighbors)
  expect tab.count(css("[data-link]")) == cards.size - groups
  expect count_groups(cards, (a, b) => are_neighbors(a, b) and has_line(tab, a, b)) == groups
  expect tab.count(css(".story li")) == cards.size - groups
}

fn expect_shown(tab: BrowserTab, model: Model) {
  expect_drawn(tab, model.cards())
  expect tally(tab) == "{model.lost.size} {target} {count_groups(model.cards(), are_neighbors)}"
  expect marked_best(tab) == (model.best.map(cards => "{cards.size} {model.mark}") else "–")
  expect tab.is_disabled("Undo") == model.earlier.is_empty()
  standing = if not model.is_finished() {
    ""
  } else if model.lost.size == target {
    "On target"
  } else if model.lost.size < target {
    "Target beaten"
  } else {
    "All joined"
  }

  expect stamp(tab) == standing
}

test "the album, the tally, the stamp, the best and its mark follow a plain list of words" {
  set_time_limit(120s)
  var rng = random.new(each(0..10)), model = Model {}
  tab = open_tab("/")
  for _ in 0..50 {
    take_step(tab, edit model, edit rng)
    expect_shown(tab, model)
  }
}
