import clock { FakeClock }
import test_tabs { css, open_blank_tab, open_tab, wait }
import ./playing {
  alerts, best, has_cards, march_2, notice, show_tree, tally, title, todays_recipe, write,
}

with test_tabs

test "each recipe keeps its own cards, and nothing carries over to the next" {
  tab = open_tab("/")
  write(tab, "mink silk")
  tab.type("Write a lost card", "mi")
  tab.click(show_tree)
  tab.click("Next recipe")
  expect tab.address() == "/?cousins=BEET-BEAN-BOOT" and tab.is_visible("2. Winter Soup")
  expect tally(tab) == "0 2 3" and best(tab) == "–" and tab.count(css("[data-word]")) == 3
  expect tab.is_disabled("Undo") and tab.value("Write a lost card") == ""
  expect notice(tab) == "Type a word that’s one letter away from any card."
  write(tab, "beat")
  tab.back()
  expect tally(tab) == "2 2 1" and tab.is_disabled("Undo")
}

test "the tin shows how each recipe has gone, and opens one" {
  tab = open_tab("/")
  write(tab, "milt")
  tab.click("Next recipe")
  write(tab, "beat")
  tab.click("Recipes")
  expect tab.count(css("dialog li")) == 12
  expect tab.texts(css("dialog li:nth-child(1) .record span"))
    == ["1 lost card, unaided", "Target beaten"]
  expect tab.texts(css("dialog li:nth-child(2) .record")) == ["Begun"]
  tab.click(css("dialog li:nth-child(12) a"))
  expect tab.count(css("dialog")) == 0 and tally(tab) == "0 10 6"
}

test "the tin stamps each puzzle against its own target" {
  (address, cards, place) = each(
    ("/?cousins=SAGE-HARE-SAND-WINE", "ware wane sane", "li:nth-child(3)"),
    ("/?day=2027-02-28", "mile meld mead male meat dead seat sent seam", "nav a:nth-child(2)"),
  )
  tab = open_tab(address)
  write(tab, cards)
  tab.click("Recipes")
  expect tab.texts(css("dialog {place} .stamp")) == ["On target"]
}

test "a broken link says so, and opens the first recipe" {
  tab = open_tab("/?cousins={each("", "MALT", "MALT-UGLY-MINT", "MALT-MINT-X")}")
  expect tab.count(css("[role=alert].warning")) == 1 and tally(tab) == "0 2 3"
  tab.visit("/?cousins=beet-bean-boot")
  expect tab.count(css("[role=alert].warning")) == 0 and tab.is_visible("2. Winter Soup")
}

const own_field = "Or start a family of your own"

test "a family of one's own gets a target, and an address that a friend can open" {
  tab = open_tab("/")
  tab.click("Recipes")
  tab.type(own_field, "bake, care, coke")
  tab.click("Open it")
  expect tab.is_visible("A Loose Leaf") and tally(tab) == "0 1 3" and tab.count(css("dialog")) == 0
  friend = open_tab(tab.address(), browser: "friend")
  write(friend, "cake")
  expect tally(friend) == "1 1 1" and not friend.is_visible("Next recipe") and tally(tab) == "0 1 3"
}

test "words that don't make a family are explained, and the game is left alone" {
  (typed, reason) = each(
    ("fish cake", "A family needs from 3 to 6 words."),
    ("fish cake bread", "BREAD doesn’t have four letters."),
    ("fish cake qqqq", "QQQQ isn’t in Grandmother’s dictionary."),
    ("fish cake fish", "Two cousins have FISH. Give each a different word."),
    ("fish cake ugly", "No chain of slips joins all of those words. Try changing the oddest one."),
    ("bake cake lake", "Those words are joined already, so there are no lost cards to find."),
  )
  tab = open_tab("/")
  tab.click("Recipes")
  tab.type(own_field, typed)
  tab.click("Open it")
  expect tab.texts(css("#problem")) == [reason] and tab.address() == "/"
}

test "a surprise deals five new cousins" {
  tab = open_tab("/")
  tab.click("Recipes")
  tab.click("Surprise me")
  expect tab.is_visible("A Loose Leaf") and tab.count(css("[data-word]")) == 5
}

test "the tin begins with today's recipe and the six days before it, each with its record" {
  tab = open_tab("/")
  tab.click("Recipes")
  expect tab.texts(css("dialog a strong"))[..8] == [
    "Today’s recipe",
    "28 February 2027",
    "27 February 2027",
    "26 February 2027",
    "25 February 2027",
    "24 February 2027",
    "23 February 2027",
    "1. Sunday Loaf",
  ]
  tab.click(todays_recipe)
  expect title(tab) == "1 March 2027" and tally(tab) == "0 3 3" and tab.count(css("dialog")) == 0
  write(tab, "peat neat peal")
  tab.click("Recipes")
  tab.click(css("dialog a", showing: "28 February 2027"))
  expect title(tab) == "28 February 2027" and tab.address() == "/?day=2027-02-28"
  write(tab, "mile")
  tab.click("Recipes")
  expect tab.texts(css("nav a:nth-child(1) .record span")) == ["3 lost cards, unaided", "On target"]
  expect tab.texts(css("nav a:nth-child(2)[aria-current] .record")) == ["Begun"]
  expect tab.texts(css("nav a:nth-child(n + 3) .record")).join("") == ""
}

test "the tin has no day before 1 January 2027" {
  (ms, days) = each(
    (0, "Today’s recipe"),
    (1_798_970_400_000, "Today’s recipe, 2 January 2027, 1 January 2027"),
  )
  with Clock = FakeClock { ms } {
    tab = open_tab("/")
    tab.click("Recipes")
    expect tab.texts(css("nav strong")).join(", ") == days
  }
}

test "after midnight, today's recipe is the new day's with no reload, even in a tin left open" {
  tab = open_blank_tab()
  wait(14h + 59m)
  tab.visit("/?day={each("today", "2027-03-01", "2027-03-02")}")
  is_left_open = each(true, false)
  if is_left_open { tab.click("Recipes") }
  wait(2m)
  if not is_left_open { tab.click("Recipes") }
  expect tab.texts(css("nav [aria-current] strong")) == ["1 March 2027"]
  tab.click(todays_recipe)
  expect title(tab) == "2 March 2027" and tally(tab) == "0 4 5"
  expect alerts(tab).is_empty()
}

test "undo still works after the open daily is chosen again, before midnight or after" {
  tab = open_tab("/?day=today")
  write(tab, "peat neat")
  wait(each(0s, 24h))
  tab.click("Recipes")
  tab.click(css("nav [aria-current]"))
  tab.click("Undo")
  expect title(tab) == "1 March 2027" and tally(tab) == "1 3 3"
}

test "Back from a daily returns to the recipe and its cards, with nothing to undo" {
  tab = open_tab("/")
  write(tab, "mink")
  tab.click("Recipes")
  tab.click(css("dialog a", showing: "28 February 2027"))
  tab.back()
  expect title(tab) == "1. Sunday Loaf" and has_cards(tab, "MALT-SALT-MILK-MINT-SILT-MINK")
  expect tab.is_disabled("Undo")
}

test "the longest records fit their cards on a phone, and the tally's mark fits beside the best" {
  tab = open_blank_tab()
  tab.resize(each(320, 390, 620), 700)
  wait(72h)
  tab.visit("/?day=2027-03-03")
  tab.click(show_tree)
  write(tab, "lats laps lams")
  (score, mark) = (tab.bounding_boxes(css(".tally dd"))[3], tab.bounding_box(css(".tally .mark")))
  expect mark.x >= score.x + score.width and not tab.overflows_horizontally(css("html"))
  tab.click("Recipes")
  expect tab.texts(css("nav a:nth-child(2) .record span"))
    == ["3 lost cards, after seeing the answer", "Target beaten"]
  expect not tab.overflows_horizontally(css("dialog"))
  expect not tab.overflows_horizontally(css("nav a:nth-child(2)"))
}

test "a past day opens, even if the address named it before it had come" {
  tab = open_tab("/?day=2027-03-02")
  wait(48h)
  expect title(tab) == "1 March 2027" and alerts(tab).size == 1
  tab.click("Recipes")
  tab.click(css("dialog a", showing: "2 March 2027"))
  expect title(tab) == "2 March 2027" and has_cards(tab, march_2)
  expect tally(tab) == "0 4 5" and alerts(tab).is_empty()
}
