import test_tabs { css, open_tab }
import ./playing { best, notice, tally, write }

with test_tabs

test "each recipe keeps its own cards, and nothing carries over to the next" {
  tab = open_tab("/")
  write(tab, "mink silk")
  tab.type("Write a lost card", "mi")
  tab.click("Show the target’s tree")
  tab.click("Next recipe")
  expect tab.address() == "/?cousins=BEET-BEAN-BOOT" and tab.is_visible("2. Winter Soup")
  expect tally(tab) == "0 2 3" and best(tab) == "–" and tab.count(css("[data-word]")) == 3
  expect tab.is_disabled("Undo") and tab.value("Write a lost card") == ""
  expect notice(tab) == "Type a word that’s one letter away from any card."
  write(tab, "beat")
  tab.back()
  expect tally(tab) == "2 2 1" and tab.is_disabled("Undo")
}

test "the tin shows how each recipe has gone, and opens one" {
  tab = open_tab("/")
  write(tab, "milt")
  tab.click("Next recipe")
  write(tab, "beat")
  tab.click("Recipes")
  expect tab.count(css("dialog li")) == 12
  expect tab.texts(css("dialog li:nth-child(1) .record span")) == ["1 lost card", "Beat the target"]
  expect tab.texts(css("dialog li:nth-child(2) .record")) == ["Begun"]
  tab.click(css("dialog li:nth-child(12) a"))
  expect tab.count(css("dialog")) == 0 and tally(tab) == "0 10 6"
}

test "a broken link says so, and opens the first recipe" {
  tab = open_tab("/?cousins={each("", "MALT", "MALT-UGLY-MINT", "MALT-MINT-X")}")
  expect tab.count(css("[role=alert].warning")) == 1 and tally(tab) == "0 2 3"
  tab.visit("/?cousins=beet-bean-boot")
  expect tab.count(css("[role=alert].warning")) == 0 and tab.is_visible("2. Winter Soup")
}
