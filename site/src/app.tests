import test_tabs { css, open_tab }
import ./playing { has_links, notice, saved_text, show_tree, stamp, tally, title, write }

with test_tabs

test "the page opens on the five cousins, three of them already joined" {
  tab = open_tab("/")
  expect tab.count(css("[data-word]")) == 5 and has_links(tab, "SALT-MALT SALT-SILT")
  expect tab.attribute(css("[data-word=MINT] [role=img]"), "aria-label") == "Dev's card, MINT"
  expect tally(tab) == "0 2 3"
}

test "two cards join the cousins, and the top one fills the gap in the recipe" {
  tab = open_tab("/")
  write(tab, "mink")
  expect notice(tab) == "MINK is one slip from MILK and MINT. That joins 2 branches!"
  expect tally(tab) == "1 2 2" and tab.value("Write a lost card") == ""
  expect tab.count(css(".recipe strong")) == 0
  write(tab, "Silk")
  expect has_links(tab, "SILK-MILK MILK-MINK MINK-MINT SILK-SILT SILT-SALT SALT-MALT")
  expect tally(tab) == "2 2 1" and tab.texts(css(".recipe strong")) == ["SILK"]
}

test "the README's example goes as it says" {
  tab = open_tab("/")
  expect title(tab) == "1. Sunday Loaf" and tally(tab) == "0 2 3"
  write(tab, "MINK")
  expect notice(tab) == "MINK is one slip from MILK and MINT. That joins 2 branches!"
  write(tab, "SILK")
  expect notice(tab) == "SILK is one slip from MILK and SILT. The family is whole!"
  expect stamp(tab) == "On target"
  tab.click("Start over")
  write(tab, "MILT")
  expect stamp(tab) == "Target beaten"
}

test "a shared card counts once, and makes no loop" {
  tab = open_tab("/")
  write(tab, "milt")
  expect notice(tab) == "MILT is one slip from MALT, MILK, MINT and SILT. The family is whole!"
  expect tally(tab) == "1 2 1"
  expect has_links(tab, "MILT-MALT MILT-MILK MILT-MINT MILT-SILT MALT-SALT")
}

test "a card that joins all but one of the branches says how many" {
  tab = open_tab("/?cousins=BAKE-CARE-COKE-SOUP")
  write(tab, "cake")
  expect notice(tab) == "CAKE is one slip from BAKE, CARE and COKE. That joins 3 branches!"
  expect tally(tab) == "1 6 2"
}

test "a card that's refused says why, and stays in the field" {
  (typed, reason) = each(
    ("cat", "Every card has a word of four letters."),
    ("malts", "Every card has a word of four letters."),
    ("mxlt", "MXLT isn’t in Grandmother’s dictionary."),
    ("salt", "SALT is in the album already. One card can serve many cousins."),
    ("pink", "PINK isn’t one slip from any card. It’s 2 letters from MILK."),
  )
  tab = open_tab("/")
  tab.type("Write a lost card", typed)
  tab.click("Paste it in")
  expect notice(tab) == reason and tally(tab) == "0 2 3"
  expect tab.value("Write a lost card") == typed and tab.is_focused("Write a lost card")
}

test "a double click on Paste it in adds the card, and leaves the news of it" {
  tab = open_tab("/")
  write(tab, "mink")
  tab.type("Write a lost card", "silk")
  tab.double_click("Paste it in")
  news = "SILK is one slip from MILK and SILT. The family is whole!"
  expect tally(tab) == "2 2 1" and notice(tab) == news
  tab.type("Write a lost card", "  ")
  tab.press("enter")
  expect notice(tab) == news
  write(tab, "cat")
  expect notice(tab) == "Every card has a word of four letters."
}

test "whatever is on show, a blank field only takes the cursor when it's submitted" {
  tab = open_tab("/")
  write(tab, "silk")
  tab.type("Write a lost card", "cat")
  tab.click(each("Paste it in", "Hint", "Undo", show_tree))
  tab.type("Write a lost card", each("", "    ", "\u{3000}"))
  (shown, saved) = (tab.screen(), saved_text(tab))
  tab.click("Paste it in")
  expect tab.screen() == shown and saved_text(tab) == saved
  expect tab.is_focused("Write a lost card")
}

test "the cards that a word would link to light up as it's typed" {
  tab = open_tab("/")
  tab.type("Write a lost card", "mink")
  expect tab.count(css(".lit")) == 2
  expect tab.count(css(".lit[data-word=MILK], .lit[data-word=MINT]")) == 2
  tab.type("Write a lost card", each("min", "salt"))
  expect tab.count(css(".lit")) == 0
}

test "a lost card can be taken out by the mouse or the keyboard, but a cousin's can't" {
  tab = open_tab("/")
  write(tab, "mink silk")
  expect tab.count(css(".remove")) == 2
  tab.click("Remove MINK")
  expect tally(tab) == "1 2 2" and notice(tab) == "MINK is back in the tin."
  tab.press_in("Remove SILK", each("enter", "space"))
  expect tally(tab) == "0 2 3" and has_links(tab, "SALT-MALT SALT-SILT")
}

test "each link is annotated with its slip, which is stained on one card and ringed on the other" {
  tab = open_tab("/")
  write(tab, "mink silk")
  expect tab.texts(css("[data-link=MILK-MINK] .change")) == ["L to N"]
  expect tab.texts(css("[data-link=SILT-SALT] .change")) == ["I to A"]
  expect tab.attribute(css("[data-word=MILK] [data-stain]"), "data-stain") == "2"
  expect tab.attribute(css("[data-word=MINK] [data-ring]"), "data-ring") == "2"
  expect tab.count(css("[data-word=SILK] [data-stain]")) == 2
  expect tab.count(css("[data-ring]")) == 6 and tab.count(css("[data-word=SILK] [data-ring]")) == 0
}

const style: Str = embed "../style.css"

// Stet draws its own notices outside the album, such as the one for a panic, and their
// text is light. A tab can't be asked for a color, so this reads the one style sheet that's global.
test "the album's paper colors stay off the controls that are outside it" {
  for line in style.lines() {
    (before, some(_)) = line.cut('{') else continue
    for selector in before.split(',') {
      expect not ["a", "button", "dialog", "input"].has(selector.trim().cut(':').0.cut('.').0)
    }
  }
}
