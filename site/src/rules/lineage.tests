import ./helpers { list, word }
import ./words

fn top(cousins: Str, lost: Str) -> Text {
  tree_around(list(cousins)[0], list(cousins), list("{cousins} {lost}")).root().text
}

test "a lone cousin's furthest ancestor is at the top" {
  expect top("MINT", "MIST MOST POST") == "POST"
}

test "where cousins meet, the middle card is at the top" {
  expect top("MINT POST", "MIST MOST") == "MIST"
  expect top("MALT SALT SILT", "") == "SALT"
  expect top("MALT SALT SILK", "SILT") == "SILT"
}

// Stet fails a test that runs for too long, which is all the clock that this needs.
test "a top card is found even for a tree of all the everyday words" {
  expect tree_around(word("MALT"), list("MALT BALL PALE"), words.everyday()).cards.size > 1700
}
