import test_tabs { open_tab }
import ../playing { best, choose_recipe, has_links, notice, saved_text, store_album, tally, write }

with test_tabs

test "undo takes back cards, removals and starting over, one at a time" {
  tab = open_tab("/")
  expect tab.is_disabled("Undo") and tab.is_disabled("Start over")
  write(tab, "mink oops pink")
  tab.click("Remove MINK")
  tab.click("Start over")
  expect tally(tab) == "0 2 3"
  for expected in ["1 2 4", "2 2 2", "1 2 2", "0 2 3"] {
    tab.click("Undo")
    expect tally(tab) == expected
  }

  expect tab.is_disabled("Undo")
}

test "a card that joins nothing only names its neighbor, and Undo says that it's undone" {
  tab = open_tab("/")
  write(tab, "hint")
  expect notice(tab) == "HINT is one slip from MINT."
  tab.click("Undo")
  expect notice(tab) == "Undone." and tally(tab) == "0 2 3"
}

test "the cards and the best tree outlast a reload" {
  tab = open_tab("/")
  expect best(tab) == "–"
  write(tab, "mink silk")
  expect best(tab) == "2" and not tab.is_visible("Back to my best")
  tab.click("Start over")
  write(tab, "hint")
  tab.reload()
  expect has_links(tab, "SALT-MALT SALT-SILT HINT-MINT") and best(tab) == "2"
  tab.click("Back to my best")
  expect tally(tab) == "2 2 1" and notice(tab) == "Your best tree is back in the album."
}

test "two tabs share one album, and neither can undo the other's cards" {
  (first, second) = (open_tab("/"), open_tab("/"))
  write(first, "mink")
  write(second, "silk")
  expect tally(first) == "2 2 1" and tally(second) == "2 2 1"
  expect first.is_disabled("Undo") and not second.is_disabled("Undo")
}

test "two tabs on different puzzles take turns, and each keeps its own cards and best" {
  (first, second) = (open_tab("/"), open_tab("/?cousins=BEET-BEAN-BOOT"))
  for (mine, theirs) in [("mink", "beat"), ("silk", "boat"), ("hint", "")] {
    write(first, mine)
    write(second, theirs)
  }

  first.reload()
  second.reload()
  expect tally(first) == "3 2 1" and best(first) == "2"
  expect tally(second) == "2 2 1" and best(second) == "2"
}

test "undo still brings the cards back after another tab has played a different puzzle" {
  (first, second) = (open_tab("/"), open_tab("/?cousins=BEET-BEAN-BOOT"))
  write(first, "mink pink")
  first.click("Start over")
  write(second, "beat")
  expect notice(first) == "A clean page. Undo brings the cards back."
  first.click("Undo")
  expect tally(first) == "2 2 2" and tally(second) == "1 2 2"
}

test "undo still brings the cards back after the open recipe is chosen again" {
  tab = open_tab(each("/", "/?cousins=malt-salt-milk-mint-silt", "/?cousins=broken"))
  write(tab, "mink pink")
  tab.click("Start over")
  choose_recipe(tab, 1)
  tab.click("Undo")
  expect tally(tab) == "2 2 2"
}

test "a tab that missed another's moves catches up, and doesn't write over them" {
  tab = open_tab("/")
  write(tab, "mink")
  theirs = `{"attempts":{"MALT-SALT-MILK-MINT-SILT":{"lost":["MINK","PINK","PUNK"],"best":[]}}}`
  store_album(tab, theirs, is_heard: false)
  move = each("Paste it in", "Remove MINK", "Undo", "Start over")
  tab.type("Write a lost card", "hint")
  tab.press_in(move, "enter")
  expect saved_text(tab) == theirs
  expect notice(tab) == "Another tab has changed these cards. Have a look, and try again."
  expect tally(tab) == "3 2 2" and tab.is_disabled("Undo")
  tab.click("Paste it in")
  expect tally(tab) == "4 2 2"
}
