import random
import ./helpers { list, spelled, word }
import ./model { are_neighbors, measure, smallest_by_trying, smallest_for_three }
import ./words

fn lost(cousins: Str, pool: [Word], favorites: Str = "") -> Text? {
  family = try smallest_family(list(cousins), pool, favorites: list(favorites))
  spelled(family.lost_cards().sorted_by(it => it.text[..]))
}

test "the brief's cousins need two everyday cards, or one rare one" {
  expect lost("MALT SALT MILK MINT SILT", words.everyday()) == "MINK SILK"
  expect lost("MALT SALT MILK MINT SILT", words.all()) == "MILT"
}

test "one shared ancestor beats separate chains" {
  expect lost("BAKE CARE CAFE COKE", list("BARE BIKE BORE CAKE CORE")) == "CAKE"
}

test "cousins who are already joined need no cards" {
  expect lost(each("MALT", "MALT SALT SILT"), words.everyday()) == ""
}

test "cousins who can't be joined have no family" {
  expect lost("MALT UGLY", words.all()) is none
  expect lost("MALT MILK MINT", list("MILL MALL")) is none
}

test "a favorite breaks a tie, but never costs a card" {
  expect lost("MALT MILL", words.everyday(), favorites: "MILT") == "MILT"
  expect lost("MALT MILL", list("MALL MILT"), favorites: "MALL") == "MALL"
  expect lost("MALT MILL", words.everyday(), favorites: "SALT SILT SILL") == "MALL"
}

test "the search matches trying every set of cards" (seed: u32, extra_cousins: u8) {
  var rng = random.new(seed)
  var cards =
    list("MALT SALT SILT SILK MILK MINK MINT MIST MAST MALL MILL SILL SINK MILT MASK MELT")
  rng.shuffle(edit cards)
  count = 2 + Int(extra_cousins) % 5
  (cousins, pool) = (cards[..count], cards[count..count + 7])
  expect smallest_family(cousins, pool)?.score() == smallest_by_trying(cousins, pool)?.cards
}

// These have so few letters between them that there are many loops and ties.
const crowded_words: List<Word> = words.all().filter(it => {
  [0, 1, 2, 3].all(place => ["MPS", "AI", "LNR", "EKLT"][place].has(it.text[place]))
})

// Some favorites are in the pool, some are outside it, and some are cousins.
test "on larger pools, it has the most favorites and then the fewest rare words" (
  seed: u32,
  extra_cousins: u8,
) {
  var rng = random.new(seed)
  count = 2 + Int(extra_cousins) % 5
  var crowd = copy crowded_words
  rng.shuffle(edit crowd)

  // Cousins who aren't neighbors need more lost cards, so their trees have more forks.
  var cousins = List<Word>()
  for card in crowd {
    if cousins.size < count and not cousins.any(it => are_neighbors(it, card)) {
      cousins.push(card)
    }
  }

  others = crowd.filter(card => not cousins.has(card))[..15]
  pool = others[..13]
  favorites = (cousins + others).filter(_ => rng.below(2) == 0)
  found = smallest_family(cousins, pool, favorites: favorites)
    .map(family => measure(family.lost_cards(), favorites: favorites))
  expect found == smallest_by_trying(cousins, pool, favorites: favorites)
}

test "for three cousins, it matches the best meeting place among all the everyday words" {
  var rng = random.new(each(0..40))
  everyday = words.everyday()
  var shuffled = copy everyday
  rng.shuffle(edit shuffled)
  cousins = shuffled[..3]
  expect smallest_family(cousins, everyday)?.score() == smallest_for_three(cousins, everyday)?.cards
}

test "an everyday word breaks a tie, but never costs a card or a favorite" {
  expect lost("MALT MINT", list("MILT MAST MIST")) == "MILT"
  expect lost("MALT MINT", list("MILT"), favorites: "MAST MIST") == "MILT"
  expect lost("MALT MILL", list("MALL"), favorites: "MILT") == "MILT"
  expect lost("MALT MILL", list(each("MALL MILT", "MILT MALL"))) == "MALL"
}
