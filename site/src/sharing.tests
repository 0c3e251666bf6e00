import test_tabs { css, open_tab, wait }
import ./playing { copy_from, show_tree, write }

with test_tabs

test "a daily's result has its own date in the address, even after midnight" {
  tab = open_tab(each("/?day=today", "/?day=soon"))
  write(tab, "peat neat")
  expect not tab.is_visible("Copy my result")
  write(tab, "peal")
  wait(each(0s, 24h))
  expect copy_from(tab) == [
    "Grandmother’s Recipe Card, 1 March 2027: 3 lost cards, target 3, unaided.",
    "https://page.test/?day=2027-03-01",
  ]
}

test "a family of one's own is copied with its cousins, and nothing else from the address" {
  tab = open_tab("/?from=ada&cousins=bake,care,coke#top")
  tab.click(show_tree)
  write(tab, "cake")
  expect copy_from(tab) == [
    "Grandmother’s Recipe Card, A Loose Leaf: 1 lost card, target 1, after seeing the answer.",
    "https://page.test/?cousins=BAKE-CARE-COKE",
  ]
}

data RefusingCopier {}

RefusingCopier is Copier {
  fn put(self, _text: Str) -> Copier.put { :refused }
}

test "if the browser refuses, the page shows the text" with Copier = RefusingCopier {} {
  tab = open_tab("/?day=today")
  write(tab, "peat neat peal")
  tab.click("Copy my result")
  expect not tab.is_visible("Copied.")
  expect tab.texts(css(".sharing blockquote")) == [
    "Grandmother’s Recipe Card, 1 March 2027: 3 lost cards, target 3, unaided. https://page.test/?day=2027-03-01",
  ]
}
