import ./helpers { spelled, word }

test "cousins can be written in several ways" {
  puzzle = Puzzle.read(each("beet bean boot", " BEET, Bean,boot ", "BEET-BEAN-BOOT"))
  expect puzzle.key() == "BEET-BEAN-BOOT" and puzzle.target() == 2
}

test "cousins who don't make a puzzle are refused" {
  expect Puzzle.read(
    each("", "MALT MINT", "MALT MINT MILK SALT SILT SILK CAKE")
  ) fails Problem.wrong_count
  expect Puzzle.read("malt mint mxlk") fails Problem.unknown("MXLK")
  expect Puzzle.read("malt mint MALT") fails Problem.repeated(_)
  expect Puzzle.read("malt mint ugly") fails Problem.unjoinable
  expect Puzzle.read("malt salt silt") fails Problem.nothing_lost
}

test "the target uses rare words only where everyday ones can't join the cousins" {
  expect Puzzle.read("MALT SALT MILK MINT SILT").solution.lost_cards().all(it => it.is_everyday())
  expect spelled(Puzzle.read("FERN TORN TEEN").solution.lost_cards()) == "TERN"
}

test "a rare solution is only offered if it's smaller" {
  rare = Puzzle.read("MALT SALT MILK MINT SILT").rare_solution()
  expect rare?.lost_cards() == [word("MILT")]
  expect Puzzle.read("BAKE CARE COKE").rare_solution() is none
}
