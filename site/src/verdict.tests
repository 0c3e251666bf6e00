import test_tabs { BrowserTab, css, open_tab }
import ./playing { best, follow_hints, is_drawn, marked_best, notice, stamp, tally, write }

with test_tabs

fn verdict(tab: BrowserTab) -> Text { tab.texts(css(".verdict p, .stamp")).join(" / ") }

test "a finished tree is stamped with how it compares to the target" {
  (cards, expected) = each(
    ("mink", ""),
    (
      "silk mist mast",
      "Joined with 3 lost cards, which is 1 over the target. Could more cousins share an ancestor? / All joined",
    ),
    (
      "mink silk",
      "Joined with 2 lost cards, right on target. Grandmother would be proud. / On target",
    ),
    (
      "milt",
      "Joined with 1 lost card, which is 1 under the target. That one goes on the fridge. / Target beaten",
    ),
  )
  tab = open_tab("/")
  write(tab, cards)
  expect verdict(tab) == expected
}

test "the top card of a finished tree is the original" {
  tab = open_tab("/")
  expect tab.count(css(".praise")) == 0
  write(tab, "milt")
  expect tab.count(css(".praise")) == 1
    and tab.texts(css("[data-word=MILT] .heading")) == ["Grandmother"]
}

test "a cousin's card at the top was right all along, and nobody is Grandmother" {
  tab = open_tab("/?cousins=COLD-CORD-WARM-BOLD-BOLT-BOAT")
  write(tab, "word worm")
  expect stamp(tab) == "On target" and tab.texts(css(".recipe strong")) == ["COLD"]
  expect tab.texts(css("[data-word=COLD] :is(.heading, .praise)"))
    == ["Cousin Ada", "right all along!"]
  expect tab.count(css("[data-link$=-COLD]")) == 0 and tab.count(css(".praise")) == 1
  expect not tab.texts(css(".heading")).has("Grandmother")
}

test "spare cards count until they're tidied away" {
  tab = open_tab("/")
  write(tab, "mink pink")
  expect not tab.is_visible("Tidy up")
  write(tab, "silk")
  expect tab.texts(css(".verdict p")) == ["The cousins are all joined. You don’t need PINK."]
  write(tab, "hint")
  expect tab.texts(css(".verdict p"))
    == ["The cousins are all joined. You don’t need PINK and HINT."]
  expect tally(tab) == "4 2 1" and best(tab) == "3"
  tab.click("Hint")
  expect notice(tab) == "You have every card that you need, and some to spare."
  tab.click("Tidy up")
  expect notice(tab) == "Tidied away: PINK and HINT."
  expect tally(tab) == "2 2 1" and best(tab) == "2" and not tab.is_visible("Tidy up")
}

test "a stray card leaves the tree unfinished, until it's tidied away" {
  tab = open_tab("/")
  write(tab, "hint hunt")
  tab.press_in("Remove HINT", "enter")
  write(tab, "mink silk")
  expect verdict(tab) == "The cousins are all joined. You don’t need HUNT."
  expect tally(tab) == "3 2 2" and marked_best(tab) == "–"
  tab.click("Tidy up")
  expect stamp(tab) == "On target" and marked_best(tab) == "2 unaided"
}

test "the story has a line for each link" {
  tab = open_tab("/")
  write(tab, "mink")
  expect tab.texts(css(".story li")) == [
    "A fleck of pesto on Bram’s SALT, and Ada wrote MALT.",
    "A squashed plum on Bram’s SALT, and Effie wrote SILT.",
    "A buttery thumb on MINK, and Cora wrote MILK.",
    "A splash of tea on MINK, and Dev wrote MINT.",
  ]
}

const stuffing = "/?cousins=SAGE-HARE-SAND-WINE"
const under_way = "A smaller tree is under way. Another hint goes on with it."
const long_way = "cage care cane lane land line"

test "a hinted word isn't called spare, and the hints and Tidy up lead to the target" {
  tab = open_tab(stuffing)
  write(tab, long_way)
  follow_hints(tab, 1)
  for _ in 0..2 {
    expect is_drawn(tab, "WANE") and verdict(tab) == "{under_way} / All joined"
    tab.reload()
  }

  for _ in 0..2 {
    if tab.is_visible("Tidy up") { tab.click("Tidy up") }
    follow_hints(tab, 1)
  }

  tab.click("Tidy up")
  expect tally(tab) == "3 3 1" and marked_best(tab) == "3 with 3 hints"
  expect not verdict(tab).contains(under_way)
}

test "the same word is spare if no hint gave it" {
  tab = open_tab(stuffing)
  write(tab, "{long_way} wane")
  expect verdict(tab) == "The cousins are all joined. You don’t need WANE. / All joined"
  tab.click("Tidy up")
  expect tally(tab) == "6 3 1" and marked_best(tab) == "6 unaided"
}

test "a gap is enough to put a smaller tree under way, on the same cousins in any order" {
  tab = open_tab(stuffing)
  write(tab, long_way)
  tab.click("Hint")
  expect notice(tab).contains("What about W_NE?")
  write(tab, "wane")
  expect verdict(tab) == "{under_way} / All joined" and marked_best(tab) == "6 unaided"
  tab.visit("/?cousins=WINE-SAGE-HARE-SAND")
  write(tab, "{long_way} wane")
  expect verdict(tab) == "{under_way} / All joined" and not tab.is_visible("Tidy up")
  expect marked_best(tab) == "6 with 1 hint"
}

test "while a smaller tree is under way, other cards are spare, and the × takes out any" {
  tab = open_tab(stuffing)
  write(tab, long_way)
  follow_hints(tab, 1)
  write(tab, "pine")
  expect verdict(tab) == "The cousins are all joined. You don’t need PINE. {under_way} / All joined"
  tab.click("Tidy up")
  expect tally(tab) == "7 3 1" and is_drawn(tab, "WANE")
  tab.press_in("Remove WANE", "enter")
  expect tally(tab) == "6 3 1" and not verdict(tab).contains(under_way)
}

test "a hinted word is spare once the hints have no more need of it" {
  tab = open_tab("/")
  follow_hints(tab, 1)
  expect verdict(tab) == ""
  write(tab, "milt")
  expect verdict(tab) == "The cousins are all joined. You don’t need SILK. / On target"
}
