import ./puzzle { Puzzle }

// The targets were worked out by a separate program, which shares only the word list.
test "every recipe is a puzzle, and they get harder" {
  puzzles = recipes.map(recipe => Puzzle.read(recipe.key))
  expect puzzles.map(puzzle => puzzle.key()) == recipes.map(recipe => recipe.key)
  expect puzzles.map(puzzle => puzzle.target()) == [2, 2, 3, 4, 4, 4, 5, 5, 6, 7, 8, 10]
  expect puzzles.map(puzzle => some(puzzle.target())) == recipes.map(recipe => recipe.target)
  expect puzzles.all(puzzle => puzzle.solution.lost_cards().all(word => word.is_everyday()))
}

test "the last recipe and a loose leaf have no next" {
  expect next_after("MALT-SALT-MILK-MINT-SILT")?.title == "Winter Soup"
  expect next_after(each("PLUM-CRAB-FOAM-PEEL-SEED-SLUG", "BAKE-CARE-COKE")) is none
}

test "a loose leaf has its own key, and no listed target" {
  leaf = recipe_for("BAKE-CARE-COKE")
  expect leaf.title == "A Loose Leaf" and leaf.key == "BAKE-CARE-COKE" and leaf.target is none
}
