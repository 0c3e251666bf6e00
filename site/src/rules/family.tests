import ./helpers { list, spelled, word }
import ./tree { grow }

test "a card that four cousins share counts once" {
  cousins = list("MALT MILK MINT SILT")
  family = Family.of(cousins, grow(word("MILT"), cousins)) else panic("they're all joined")
  expect spelled(family.lost_cards()) == "MILT" and family.score() == 1
}

test "a tree that leaves out a cousin isn't a family" {
  cousins = list("MALT SALT MINT")
  expect Family.of(cousins, grow(word("MALT"), cousins)) is none
}
