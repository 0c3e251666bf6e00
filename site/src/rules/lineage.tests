import random
import ./helpers { list, word }
import ./words

fn top(cousins: Str, lost: Str) -> Text {
  tree_around(list(cousins)[0], list(cousins), list("{cousins} {lost}")).root().text
}

test "a lone cousin's furthest ancestor is at the top" {
  expect top("MINT", "MIST MOST POST") == "POST"
}

test "where cousins meet, the middle card is at the top" {
  expect top("MINT POST", "MIST MOST") == "MIST"
  expect top("MALT SALT SILT", "") == "SALT"
  expect top("MALT SALT SILK", "SILT") == "SILT"
}

test "the top card is the one that growing a tree from every card would pick" (seed: u32) {
  var rng = random.new(seed), near = words.all().filter(it => words.distance(it, word("MILT")) < 3)
  rng.shuffle(edit near)
  pool = near[..20 + rng.below(30)]
  cousins = pool[rng.below(2)..1 + rng.below(6)]
  cards = grow(pool[0], pool).words()
  joined = cousins.filter(cousin => cards.has(cousin))
  expected = cards.min_by(card => {
    tree = grow(card, cards)
    rank = match joined {
      [lone] => -tree.generation(tree.words().find(lone) else panic("it's joined"))
      else => tree.generations()
    }

    (rank, cousins.has(card))
  })

  expect tree_around(pool[0], cousins, pool).root() == expected
}

// Stet fails a test that runs for too long, which is all the clock that this needs.
test "a top card is found even for a tree of all the everyday words" {
  expect tree_around(word("MALT"), list("MALT BALL PALE"), words.everyday()).cards.size == 1695
}
