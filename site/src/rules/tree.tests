import ./helpers { list, spelled, word }

fn described(tree: Tree) -> Text {
  tree.links().map(((from, to)) => "{from.text}>{to.text}").join(" ")
}

test "a tree takes in the words that it can reach, and no others" {
  tree = grow(word("MALT"), list("MILK SILK SILT MINT SALT MALT"))
  expect described(tree) == "MALT>SALT SALT>SILT SILT>SILK SILK>MILK"
  expect tree.generations() == 5 and not tree.has(word("MINT"))
}

test "words that could form a loop get one link each" {
  tree = grow(word("MILT"), list("MALT SALT SILT MILT"))
  expect described(tree) == "MILT>MALT MILT>SILT MALT>SALT"
  expect tree.copies_of(0) == [1, 2] and tree.generation(3) == 2
}

test "a word that's in the pool twice gets one card" {
  expect spelled(grow(word("CAKE"), list("BAKE BAKE CAKE")).words()) == "CAKE BAKE"
}

test "a card on its own is a tree" {
  tree = grow(word("CAKE"), [])
  expect tree.links().is_empty() and tree.generations() == 1
}
