import test_tabs { css, open_tab }
import ../playing { best, follow_hints, has_links, notice, show_tree, stamp, tally, write }
import ../rules/recipes { recipes }

with test_tabs

test "a hint gives a gap first and then the word, and starts afresh after a move" {
  tab = open_tab("/")
  write(tab, "silk")
  tab.click("Hint")
  expect notice(tab) == "Look again at MILK. What about MI_K? Ask again for the word."
  tab.click("Hint")
  expect notice(tab) == "Try MINK, which is one slip from MILK."
  write(tab, "mink")
  tab.click("Hint")
  expect notice(tab) == "No everyday word would make this tree any smaller."
  tab.click("Undo")
  tab.click("Hint")
  expect notice(tab).contains("MI_K")
}

test "every recipe's target is the size of the tree on show, and its hints lead there" {
  set_time_limit(120s)
  tab = open_tab("/?cousins={recipes[each(0..recipes.size)].key}")
  cousins = tab.count(css("[data-word]"))
  tab.click(show_tree)
  lost = tab.count(css("[data-word]")) - cousins
  expect tab.texts(css(".tally dd"))[1] == "{lost}"
  expect tab.count(css("[data-link]")) == cousins + lost - 1
  follow_hints(tab, lost)
  expect tally(tab) == "{lost} {lost} 1" and stamp(tab) == "On target"
}

test "the target's tree can be shown, and leaves the player's cards alone" {
  tab = open_tab("/")
  write(tab, "hint")
  tab.click(show_tree)
  expect tab.is_visible("One way to do it with 2 lost cards")
  expect has_links(tab, "SILK-MILK MILK-MINK MINK-MINT SILK-SILT SILT-SALT SALT-MALT")
  expect tab.count(css(".remove, .stamp")) == 0 and tally(tab) == "1 2 3" and best(tab) == "–"
  if each(true, false) { tab.click("Back to my tree") } else { write(tab, "zzzz") }
  expect has_links(tab, "SALT-MALT SALT-SILT HINT-MINT")
}

test "a rarer tree is offered between meeting the target and beating it" {
  tab = open_tab("/")
  expect not tab.is_visible("Show me")
  write(tab, "mink silk")
  expect tab.is_visible("With rarer words, 1 lost card would do.")
  tab.click("Show me")
  expect has_links(tab, "MILT-MALT MILT-MILK MILT-MINT MILT-SILT MALT-SALT")
  write(tab, "milt")
  tab.click("Tidy up")
  expect best(tab) == "1" and not tab.is_visible("Show me")
}
