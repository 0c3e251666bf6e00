import ./helpers { list, word }

fn top(cousins: Str, lost: Str) -> Text {
  tree_around(list(cousins)[0], list(cousins), list("{cousins} {lost}")).root().text
}

test "a lone cousin's furthest ancestor is at the top" {
  expect top("MINT", "MIST MOST POST") == "POST"
}

test "where cousins meet, the middle card is at the top" {
  expect top("MINT POST", "MIST MOST") == "MIST"
  expect top("MALT SALT SILT", "") == "SALT"
  expect top("MALT SALT SILK", "SILT") == "SILT"
}
