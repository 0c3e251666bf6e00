// What a best says about the help that was taken to reach it.
import test_tabs { BrowserTab, css, open_tab }
import ./playing {
  first_record, marked_best, notice, saved_text, show_tree, stamp, store_album, tally, write,
}

with test_tabs

test "a gap and its word are one hint, and a hint that points to no word is none" {
  tab = open_tab("/")
  for _ in 0..3 { tab.click("Hint") }
  tab.reload()
  expect first_record(tab) == "" and marked_best(tab) == "–"
  write(tab, "mink silk")
  expect marked_best(tab) == "2 with 1 hint"
  tab.click("Hint")
  expect notice(tab) == "No everyday word would make this tree any smaller."
  tab.click("Start over")
  write(tab, "milt")
  expect marked_best(tab) == "1 with 1 hint" and stamp(tab) == "Target beaten"
}

test "each word that's pointed to counts once, whatever is undone" {
  tab = open_tab("/")
  for word in ["mink", "silk", "mink"] {
    write(tab, word)
    tab.click("Hint")
    tab.click(each("Undo", "Start over"))
  }

  write(tab, "milt")
  expect marked_best(tab) == "1 with 2 hints"
}

test "later help leaves a mark alone, and a smaller tree gets a new one" {
  tab = open_tab("/")
  write(tab, "mink silk")
  expect marked_best(tab) == "2 unaided"
  tab.click(each(show_tree, "Show me"))
  tab.click("Start over")
  write(tab, "mink silk")
  expect marked_best(tab) == "2 unaided"
  tab.click("Start over")
  tab.click("Hint")
  write(tab, "milt")
  for _ in 0..2 {
    expect marked_best(tab) == "1 after seeing the answer"
    expect first_record(tab) == "1 lost card, after seeing the answer / Target beaten"
    tab.reload()
  }
}

test "tidying up isn't help, and nor is help on other cousins" {
  tab = open_tab("/?cousins=MALT-SALT-MILK-MINT")
  tab.click(show_tree)
  tab.visit("/")
  write(tab, "mink pink silk")
  tab.click("Hint")
  tab.click("Tidy up")
  expect marked_best(tab) == "2 unaided"
}

test "help in another tab counts, on the same cousins in any order" {
  first = open_tab("/?cousins=BEET-BEAN-BOOT")
  open_tab("/?cousins=BOOT-BEAN-BEET").click(show_tree)
  write(first, "beat boat")
  expect marked_best(first) == "2 after seeing the answer"
}

test "help in another tab leaves this one's Undo and hint alone" {
  (first, second) = (open_tab("/"), open_tab("/"))
  write(first, "silk")
  first.click("Hint")
  second.click(show_tree)
  first.click("Hint")
  expect notice(first) == "Try MINK, which is one slip from MILK." and first.is_enabled("Undo")
  expect second.is_visible("Back to my tree")
}

// Stores the album that these steps leave in another browser, without the tab hearing of it.
fn miss(tab: BrowserTab, play: fn(BrowserTab)) {
  other = open_tab("/", browser: "other")
  play(other)
  store_album(tab, saved_text(other), is_heard: false)
}

test "help counts even in a tab that was frozen while it was taken" {
  tab = open_tab("/")
  miss(tab, other => other.click(show_tree))
  write(tab, "milt")
  expect marked_best(tab) == "1 after seeing the answer"
}

test "a tab that missed another's moves gives help on the newer cards, and keeps them" {
  tab = open_tab("/")
  miss(tab, other => write(other, "silk"))
  if each(true, false) {
    tab.click("Hint")
    expect notice(tab) == "Look again at MILK. What about MI_K? Ask again for the word."
  } else {
    tab.click(show_tree)
    expect tab.is_visible("One way to do it with 2 lost cards")
  }

  tab.reload()
  expect tally(tab) == "1 2 2"
}
