// What the page says when the browser's storage lets it down.
import test_tabs { BrowserTab, css, open_tab }
import ./playing { best, tally, write }

with test_tabs

const unsaved = "Your latest cards aren’t saved, and will be lost when you leave."

fn choose_recipe(tab: BrowserTab, number: Int) {
  tab.click("Recipes")
  tab.click(css("dialog li:nth-child({number}) a"))
}

test "a failed save is warned of on every puzzle, until a save succeeds" {
  tab = open_tab("/")
  tab.set_storage_full(true)
  expect not tab.is_visible(unsaved)
  for word in ["mink", "silk"] {
    write(tab, word)
    expect tab.is_visible(unsaved) and not tab.is_visible("Dismiss")
  }

  choose_recipe(tab, 2)
  expect tab.is_visible("2. Winter Soup") and tab.is_visible(unsaved)
  choose_recipe(tab, 1)
  tab.set_storage_full(false)
  expect tab.is_visible(unsaved)
  write(tab, "hint")
  expect not tab.is_visible(unsaved)
  tab.reload()
  expect tally(tab) == "3 2 1" and best(tab) == "2"
}

test "a tab that can't save because another has keeps the warning, and spares the other's cards" {
  first = open_tab("/")
  first.set_storage_full(true)
  write(first, "mink")
  first.set_storage_full(false)
  second = open_tab("/?cousins=BEET-BEAN-BOOT")
  write(second, "beat")
  write(first, "silk")
  expect tally(first) == "2 2 1" and first.is_visible(unsaved) and not second.is_visible(unsaved)
  second.reload()
  expect tally(second) == "1 2 2"
}
