test "a surprise has five everyday cousins, and the same seed gives the same ones" {
  seed = each(0..12)
  puzzle = surprise(seed)
  expect puzzle.cousins().size == 5 and puzzle.target() >= 4
  expect puzzle.solution.tree.words().all(word => word.is_everyday())
  expect puzzle.key() == surprise(seed).key() and puzzle.key() != surprise(seed + 1).key()
}
