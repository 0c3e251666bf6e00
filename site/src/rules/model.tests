// Slow, plain answers to compare the game with. They share no code with the search or the trees.
import ./words { Word }

pub fn are_neighbors(a: Word, b: Word) -> Bool {
  [0, 1, 2, 3].count(place => a.text[place] != b.text[place]) == 1
}

// The fewest lost cards that join the cousins, and the most favorites that so few can include.
pub data Smallest { cards: Int, favorites: Int }

// Tries every set of cards. A set is a number, with a bit for each card.
pub fn smallest_by_trying(cousins: [Word], pool: [Word], favorites: [Word] = []) -> Smallest? {
  var cards = List<Word>()
  for word in cousins + pool + favorites {
    if not cards.has(word) { cards.push(word) }
  }

  neighbors = cards.map(card => set_of(cards, other => are_neighbors(card, other)))
  favored = set_of(cards, card => favorites.has(card))
  all_cousins = (1 << cousins.size) - 1
  var found = List<Smallest>()
  for subset in 0..1 << (cards.size - cousins.size) {
    lost = subset << cousins.size
    if is_joined(all_cousins | lost, neighbors) {
      found.push(Smallest { cards: size_of(lost), favorites: size_of(lost & favored) })
    }
  }

  found.min_by(it => (it.cards, -it.favorites))
}

fn set_of(cards: [Word], is_in: fn(Word) -> Bool) -> Int {
  var set = 0
  for at, card in cards {
    if is_in(card) { set |= 1 << at }
  }

  set
}

fn size_of(set: Int) -> Int { Int(u64(set).count_ones()) }

fn is_joined(set: Int, neighbors: [Int]) -> Bool {
  var reached = 1, before = 0
  while reached != before {
    before = reached
    for at, around in neighbors {
      if (reached >> at) & 1 == 1 { reached |= around & set }
    }
  }

  reached == set
}

// The number of slips from the first word to each word of the pool, or none if it's out of reach.
fn steps_from(start: Word, pool: [Word]) -> List<Int?> {
  var steps: List<Int?> = pool.map(word => if word == start { some(0) } else { none })
  var latest: List<Word> = [start], count = 0
  while not latest.is_empty() {
    count += 1
    var next = List<Word>()
    for at, word in pool {
      if steps[at] is none and latest.any(other => are_neighbors(word, other)) {
        steps[at] = count
        next.push(word)
      }
    }

    latest = next
  }

  steps
}

// Three cousins' tree is three shortest chains that meet at one card, so this tries every card.
pub fn fewest_for_three(cousins: [Word], pool: [Word]) -> Int? {
  cards = cousins + pool.filter(word => not cousins.has(word))
  [a, b, c] = cousins.map(cousin => steps_from(cousin, cards)) else panic("there are three")
  links = List
    .filled_by(cards.size, at => at)
    .filter_map(at => some((try a[at]) + (try b[at]) + (try c[at])))
  (try links.min()) + 1 - cousins.size
}
