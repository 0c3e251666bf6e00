import test_tabs { css, open_tab }

test "the album draws a card for each word, and a link for each slip" with test_tabs {
  tab = open_tab("/")
  expect tab.count(css("[data-word]")) == 7 and tab.count(css("[data-link]")) == 6
  expect tab.attribute(css("[data-word=MINT] [role=img]"), "aria-label") == "Dev's card, MINT"
}
