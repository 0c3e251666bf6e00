// What the page does when the saved album is damaged.
import random
import test_tabs { BrowserTab, open_tab }
import ../playing {
  alerts, best, choose_recipe, marked_best, saved_text, show_tree, store_album, store_old_album,
  streak, tally, throw_away_leaf, unreadable, unsaved, write,
}
import ../rules/recipes { recipes }
import ./helpers { shows_what_is_saved, stored_album, write_or_remove }

with test_tabs

fn cut_save_short(tab: BrowserTab, by: Int) {
  text = saved_text(tab) else panic("a move has been saved")
  store_album(tab, text[..text.size - by])
}

test "the game goes on when storage is damaged" {
  tab = open_tab("/")
  store_album(tab, "[not json")
  write(tab, "mink silk")
  expect tally(tab) == "2 2 1"
}

test "a damaged save is reported until a move is saved, and a first visit isn't" {
  tab = open_tab("/")
  expect not tab.is_visible(unreadable)
  write(tab, "mink")
  cut_save_short(tab, 3)
  tab.reload()
  expect tally(tab) == "0 2 3" and tab.is_visible(unreadable)
  write(tab, "hint")
  expect not tab.is_visible(unreadable)
  tab.reload()
  expect tally(tab) == "1 2 3" and not tab.is_visible(unreadable)
}

test "however a save is damaged, the message outlasts everything but a save that succeeds" {
  set_time_limit(120s)
  whole = `{"attempts":{"MALT-SALT-MILK-MINT-SILT":{"lost":["MINK"],"best":[]}}}`
  damaged = each(
    whole[..each(0, 1, 13, 40, 52, whole.size - 1)],
    whole[1..],
    whole + whole,
    whole.replace(`["MINK"]`, "7"),
    each("null", "[]", `{"attempts":[]}`),
  )
  tab = open_tab("/")
  if each(true, false) { store_album(tab, damaged) } else { store_old_album(tab, damaged) }
  tab.visit("/")
  expect tally(tab) == "0 2 3" and tab.is_visible(unreadable) and not tab.is_visible(unsaved)
  write(tab, "zzzz")
  tab.reload()
  choose_recipe(tab, 2)
  tab.set_storage_full(true)
  tab.click("Hint")
  write(tab, "beat")
  expect tab.is_visible(unreadable) and tab.is_visible(unsaved)
  tab.set_storage_full(false)
  write(tab, "boat")
  expect not tab.is_visible(unreadable) and not tab.is_visible(unsaved)
}

test "if the save is damaged while the page is open, its cards are unsaved until the next move" {
  tab = open_tab("/")
  store_album(tab, each(none, some("[not json")))
  tab.visit("/")
  write(tab, "mink")
  cut_save_short(tab, 3)
  expect tally(tab) == "1 2 2" and tab.is_visible(unsaved) and not tab.is_visible(unreadable)
  write(tab, "silk")
  expect not tab.is_visible(unsaved)
  tab.reload()
  expect tally(tab) == "2 2 1"
}

test "help takes a damaged save's place, as a move does" {
  tab = open_tab("/")
  store_album(tab, "[not json")
  tab.visit("/")
  tab.click("Hint")
  expect not tab.is_visible(unreadable) and not tab.is_visible(unsaved)
  tab.reload()
  write(tab, "milt")
  expect marked_best(tab) == "1 with 1 hint"
}

test "help that's taken after the save is damaged under an open page saves its cards too" {
  tab = open_tab("/")
  write(tab, "mink")
  cut_save_short(tab, 3)
  tab.click(each("Hint", show_tree))
  expect not tab.is_visible(unsaved)
  tab.reload()
  expect tally(tab) == "1 2 2"
}

test "after damage, another tab's move leaves this one's album and its warning, and isn't erased" {
  first = open_tab("/?day=today")
  write(first, "peat neat peal")
  cut_save_short(first, 3)
  second = open_tab("/?cousins=BEET-BEAN-BOOT")
  write(second, "beat")
  expect tally(first) == "3 3 1" and best(first) == "3" and streak(first) == "Streak: 1 day"
  expect first.is_visible(unsaved)
  first.press_in("Remove PEAL", "enter")
  expect tally(first) == "2 3 2" and first.is_visible(unsaved)
  second.reload()
  expect tally(second) == "1 2 2" and not second.is_visible(unsaved)
  first.reload()
  expect tally(first) == "0 3 3" and not first.is_visible(unsaved)
}

fn cards_and_best(tab: BrowserTab) -> Text { "{tally(tab)} {marked_best(tab)}" }

test "however a save is damaged, a move in one tab takes nothing from another tab's puzzle" {
  set_time_limit(120s)
  var rng = random.new(each(0..10))
  tabs = [0, 1].map(recipe => open_tab("/?cousins={recipes[recipe].key}"))
  for _ in 0..30 {
    mover = rng.below(2)
    (tab, other, key) = (tabs[mover], tabs[1 - mover], recipes[1 - mover].key)
    (shown, stored) = (cards_and_best(other), stored_album(tab))
    match rng.below(8) {
      0 | 1 => store_album(tab, "[not json", is_heard: rng.below(2) == 0)
      2 => tab.reload()
      3 => tab.click("Hint")
      else => {
        write_or_remove(tab, mover, edit rng)
        expect shows_what_is_saved(tab, mover) or tab.is_visible(unsaved)
        expect shows_what_is_saved(other, 1 - mover) or other.is_visible(unsaved)
      }
    }

    // A tab that opened on the damage has a clean page, until another puts its cards back.
    expect cards_and_best(other) == shown or shown == "0 2 3 –"
    if stored is some(before) and stored_album(tab) is some(after) {
      expect after.attempt(key) == before.attempt(key)
    }
  }
}

test "a tab that missed both the damage and the other's move keeps its album too" {
  tab = open_tab("/?day=today")
  write(tab, "peat neat")
  other = open_tab("/", browser: "other")
  store_album(other, "[not json")
  other.visit("/?cousins=PEAR-REAR-HEAR-NEWT-TEAL")
  other.click("Hint")
  store_album(tab, saved_text(other), is_heard: false)
  write(tab, "peal")
  expect marked_best(tab) == "3 with 1 hint" and tab.is_visible(unsaved)
  expect saved_text(tab) == saved_text(other)
}

test "a tab that's cut off by damage can throw a leaf away, and erases nothing" {
  first = open_tab("/?cousins=COLD-CORD-WARM")
  write(first, "word")
  cut_save_short(first, 3)
  write(open_tab("/"), "mink")
  theirs = saved_text(first)
  throw_away_leaf(first, "COLD CORD WARM")
  first.click("Close")
  expect tally(first) == "0 2 2" and first.is_visible(unsaved) and saved_text(first) == theirs
}

test "tabs go on sharing an album that one of them has saved again, whole" {
  (first, second) = (open_tab("/"), open_tab("/"))
  write(first, "mink")
  cut_save_short(first, 3)
  third = open_tab("/")
  write(second, "silk")
  for tab in [first, second, third] { expect tally(tab) == "2 2 1" and alerts(tab).is_empty() }

  first.click("Start over")
  expect tally(second) == "0 2 3" and tally(third) == "0 2 3"
}
