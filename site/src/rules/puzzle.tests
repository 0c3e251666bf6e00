import random
import ./helpers { spelled, word }
import ./model { smallest_for_three }

test "cousins can be written in several ways" {
  puzzle = Puzzle.read(each("beet bean boot", " BEET, Bean,boot ", "BEET-BEAN-BOOT"))
  expect puzzle.key() == "BEET-BEAN-BOOT" and puzzle.target() == 2
}

test "cousins who don't make a puzzle are refused" {
  expect Puzzle.read(
    each("", "MALT MINT", "MALT MINT MILK SALT SILT SILK CAKE")
  ) fails Problem.wrong_count
  expect Puzzle.read("malt mint mxlk") fails Problem.unknown("MXLK")
  expect Puzzle.read("malt mint MALT") fails Problem.repeated(_)
  expect Puzzle.read("malt mint ugly") fails Problem.unjoinable
  expect Puzzle.read("malt salt silt") fails Problem.nothing_lost
}

test "the target uses rare words only where everyday ones can't join the cousins" {
  expect Puzzle.read("MALT SALT MILK MINT SILT").solution.lost_cards().all(it => it.is_everyday())
  expect spelled(Puzzle.read("FERN TORN TEEN").solution.lost_cards()) == "TERN"
}

test "a rare solution is only offered if it's smaller" {
  rare = Puzzle.read("MALT SALT MILK MINT SILT").rare_solution()
  expect rare?.lost_cards() == [word("MILT")]
  expect Puzzle.read("BAKE CARE COKE").rare_solution() is none
}

// How many lost cards there are, and how many of them are rare.
fn size_of(family: Family) -> (Int, Int) {
  (family.score(), family.lost_cards().count(it => not it.is_everyday()))
}

test "a target's tree has no more rare words than it needs" {
  (cousins, size) = each(
    ("PUNY FUZZ GULP TOTE", (10, 2)),
    ("DOUR WISH CAKE TUFT PEAR", (12, 1)),
    ("SNOB NODE SHOP LION", (8, 1)),
    ("JUDO TALK PEWS", (9, 2)),
  )
  expect size_of(Puzzle.read(cousins).solution) == size
}

test "nor has the tree that beats the last recipe's target" {
  puzzle = Puzzle.read("PLUM CRAB FOAM PEEL SEED SLUG")
  expect size_of(puzzle.solution) == (10, 0) and puzzle.rare_solution().map(size_of) == (8, 2)
}

test "any three words get the smallest answers, with the fewest rare words, or are refused" {
  var rng = random.new(each(0..40)), all = words.all()
  rng.shuffle(edit all)
  cousins = all[..3]
  of_all = smallest_for_three(cousins, all) else {
    expect Puzzle.read(spelled(cousins)) fails Problem.unjoinable
    return
  }

  puzzle = Puzzle.read(spelled(cousins))
  target = smallest_for_three(cousins, words.everyday()) else of_all
  expect puzzle.target() == target.cards and size_of(puzzle.solution) == (target.cards, target.rare)
  expect puzzle.rare_solution().map(size_of)
    == if of_all.cards < target.cards { some((of_all.cards, of_all.rare)) } else { none }

  // Its key is its address, and names its saved cards.
  expect Puzzle.read(puzzle.key()) == puzzle
}
