import random
import ./helpers { list, spelled, word }
import ./words

fn lost(cousins: Str, pool: [Word], favorites: Str = "") -> Text? {
  family = try smallest_family(list(cousins), pool, favorites: list(favorites))
  spelled(family.lost_cards().sorted_by(it => it.text[..]))
}

test "the brief's cousins need two everyday cards, or one rare one" {
  expect lost("MALT SALT MILK MINT SILT", words.everyday()) == "MINK SILK"
  expect lost("MALT SALT MILK MINT SILT", words.all()) == "MILT"
}

test "one shared ancestor beats separate chains" {
  expect lost("BAKE CARE CAFE COKE", list("BARE BIKE BORE CAKE CORE")) == "CAKE"
}

test "cousins who are already joined need no cards" {
  expect lost(each("MALT", "MALT SALT SILT"), words.everyday()) == ""
}

test "cousins who can't be joined have no family" {
  expect lost("MALT UGLY", words.all()) is none
  expect lost("MALT MILK MINT", list("MILL MALL")) is none
}

test "a favorite breaks a tie, but never costs a card" {
  expect lost("MALT MILL", words.everyday(), favorites: "MILT") == "MILT"
  expect lost("MALT MILL", list("MALL MILT"), favorites: "MALL") == "MALL"
  expect lost("MALT MILL", words.everyday(), favorites: "SALT SILT SILL") == "MALL"
}

// The model tries every subset of the pool, and shares no code with the search.
fn fewest_by_trying(cousins: [Word], pool: [Word]) -> Int? {
  var counts = List<Int>()
  for subset in 0..1 << pool.size {
    var cards = List<Text>()
    for cousin in cousins { cards.push(cousin.text) }
    for at, card in pool {
      if (subset >> at) & 1 == 1 { cards.push(card.text) }
    }

    if all_joined(cards) { counts.push(cards.size - cousins.size) }
  }

  counts.min()
}

fn all_joined(cards: [Text]) -> Bool {
  var reached: List<Int> = [0], next = 0
  while next < reached.size {
    for at, card in cards {
      changes = [0, 1, 2, 3].count(place => card[place] != cards[reached[next]][place])
      if changes == 1 and not reached.has(at) { reached.push(at) }
    }

    next += 1
  }

  reached.size == cards.size
}

test "the search matches trying every set of cards" (seed: u32, extra_cousins: u8) {
  var rng = random.new(seed)
  var cards =
    list("MALT SALT SILT SILK MILK MINK MINT MIST MAST MALL MILL SILL SINK MILT MASK MELT")
  rng.shuffle(edit cards)
  count = 2 + Int(extra_cousins) % 5
  (cousins, pool) = (cards[..count], cards[count..count + 7])
  expect smallest_family(cousins, pool).map(it => it.score()) == fewest_by_trying(cousins, pool)
}
