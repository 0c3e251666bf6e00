import ./helpers { word }

test "the lists hold four capital letters to a word, and no word twice" {
  expect all_spellings.all(text => text.size == 4 and text.bytes.all(c => c is 'A'..='Z'))
  expect Set.of(all_spellings).size == all_spellings.size
  expect all().size == all_spellings.size and everyday().size == everyday_spellings.size
}

test "a word is found however it's typed" {
  expect find(" malt ")?.text == "MALT"
  expect find(each("", "MAL", "MALTS", "MXLT", "MÄL", "M LT")) is none
}

test "rare words are built in, but aren't everyday" {
  expect word("MILK").is_everyday() and word("ABLE").is_everyday() and word("ZOOS").is_everyday()
  expect not word("MILT").is_everyday() and not word("ZYME").is_everyday()
}

test "a slip changes one letter where it stands" {
  expect changed_place(word("MALT"), word("SALT")) == 0
  expect changed_place(word("SILK"), word("SILT")) == 3
  expect not is_slip(word("SALT"), word(each("SALT", "SLAT", "SILK", "MILK")))
}

expect word("MINK").with_gap(2) == "MI_K"
