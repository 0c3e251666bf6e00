// Slow, plain answers to compare the game with. They share no code with the search or the trees.
import ./words { Word }

pub fn are_neighbors(a: Word, b: Word) -> Bool {
  [0, 1, 2, 3].count(place => a.text[place] != b.text[place]) == 1
}

// The fewest lost cards that join the cousins, the most favorites that so few can include, and then
// the fewest rare words among the rest.
pub data Smallest { cards: Int, favorites: Int = 0, rare: Int }

pub fn measure(lost: [Word], favorites: [Word] = []) -> Smallest {
  others = lost.filter(card => not favorites.has(card))
  Smallest {
    cards: lost.size,
    favorites: lost.size - others.size,
    rare: others.count(card => not card.is_everyday()),
  }
}

// Tries every set of cards. A set is a number, with a bit for each card.
pub fn smallest_by_trying(cousins: [Word], pool: [Word], favorites: [Word] = []) -> Smallest? {
  var cards = List<Word>()
  for word in cousins + pool + favorites {
    if not cards.has(word) { cards.push(word) }
  }

  neighbors = cards.map(card => set_of(cards, other => are_neighbors(card, other)))
  favored = set_of(cards, card => favorites.has(card))
  rare = set_of(cards, card => not card.is_everyday() and not favorites.has(card))
  all_cousins = (1 << cousins.size) - 1
  var found = List<Smallest>()
  for subset in 0..1 << (cards.size - cousins.size) {
    lost = subset << cousins.size
    if is_joined(all_cousins | lost, neighbors) {
      found.push(Smallest {
        cards: size_of(lost),
        favorites: size_of(lost & favored),
        rare: size_of(lost & rare),
      })
    }
  }

  found.min_by(it => (it.cards, -it.favorites, it.rare))
}

fn set_of(cards: [Word], is_in: fn(Word) -> Bool) -> Int {
  var set = 0
  for at, card in cards {
    if is_in(card) { set |= 1 << at }
  }

  set
}

fn size_of(set: Int) -> Int { Int(u64(set).count_ones()) }

fn is_joined(set: Int, neighbors: [Int]) -> Bool {
  var reached = 1, before = 0
  while reached != before {
    before = reached
    for at, around in neighbors {
      if (reached >> at) & 1 == 1 { reached |= around & set }
    }
  }

  reached == set
}

// A shortest chain from one card to another, and how many rare words it has between the two.
data Chain { slips: Int, rare: Int }

// The chain to each card that has the fewest rare words, or none if the card is out of reach.
fn chains_from(start: Int, cards: [Word], rarities: [Int]) -> List<Chain?> {
  var chains: List<Chain?> = List.filled(cards.size, none)
  chains[start] = Chain { slips: 0, rare: 0 }
  var latest: List<(Word, Int)> = [(cards[start], 0)], slips = 0
  while not latest.is_empty() {
    slips += 1
    var next = List<(Word, Int)>()
    for at, card in cards {
      if chains[at] is not none { continue }
      rare = latest.filter(it => are_neighbors(card, it.0)).map(it => it.1).min() else continue
      chains[at] = Chain { slips, rare }
      next.push((card, rare + rarities[at]))
    }

    latest = next
  }

  chains
}

// Three cousins' tree is three shortest chains that meet at one card, so this tries every card.
pub fn smallest_for_three(cousins: [Word], pool: [Word]) -> Smallest? {
  cards = cousins + pool.filter(word => not cousins.has(word))
  rarities = cards.map(card => if card.is_everyday() or cousins.has(card) { 0 } else { 1 })
  chains = List.filled_by(cousins.size, cousin => chains_from(cousin, cards, rarities))
  var found = List<Smallest>()
  for at, rarity in rarities {
    [a, b, c] = chains.filter_map(it => it[at]) else continue
    found.push(Smallest {
      cards: a.slips + b.slips + c.slips + 1 - cousins.size,
      rare: a.rare + b.rare + c.rare + rarity,
    })
  }

  found.min_by(it => (it.cards, it.rare))
}
