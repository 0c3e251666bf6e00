// A tree of cards, in which each card was copied from an earlier one with a single slip.
import ./words { Word, differs_by_one_letter, is_slip }

// `source` is the position of the card that this one was copied from. The root has none.
pub data Card { word: Word, source: Int? }

pub type Tree { pub readonly cards: List<Card> }
  // Each card but the root has one link, and it leads to an earlier card. So every card leads back
  // to the root, and there can't be a loop.
  claim @cards.size > 0 and @cards[0].source is none
  claim every at in 1..@cards.size { is_copied(@cards, at) }
  claim is_distinct(@cards)

spec fn is_copied(cards: [Card], at: Int) -> Bool {
  0 <= at < cards.size
    and cards[at].source is some(source)
    and 0 <= source < at
    and differs_by_one_letter(cards[source].word, cards[at].word)
}

spec fn is_distinct(cards: [Card]) -> Bool {
  every later in 0..cards.size {
    every earlier in 0..later { cards[earlier].word != cards[later].word }
  }
}

pub fn Tree.has(self, word: Word) -> Bool { @cards.any(card => card.word == word) }

pub fn Tree.root(self) -> Word { @cards[0].word }

pub fn Tree.words(self) -> List<Word> { @cards.map(card => card.word) }

// Links up every word of the pool that a chain of slips can reach from the root. It goes breadth
// first, so each card is as few generations from the root as it can be.
pub fn grow(root: Word, pool: [Word]) -> Tree {
  claim result.root() == root
  claim every card in result.cards { card.word == root or pool.has(card.word) }

  // No word that could be linked is left out.
  claim every card in result.cards {
    every word in pool {
      if differs_by_one_letter(card.word, word) { result.has(word) }
    }
  }

  var tree = Tree { cards: [Card { word: root, source: none }] }
  var next = 0
  while next < tree.cards.size {
    tree.add_copies(next, pool)
    next += 1
  }

  tree
}

fn Tree.add_copies(edit self, source: Int, pool: [Word]) {
  require 0 <= source < @cards.size

  for word in pool {
    if is_slip(@cards[source].word, word) and not @has(word) { @cards.push(Card { word, source }) }
  }
}

// The positions of the cards that were copied from this one.
pub fn Tree.copies_of(self, source: Int) -> List<Int> {
  claim result == range_list(0, @cards.size).filter(at => @cards[at].source == source)

  var copies = List<Int>()
  for at, card in @cards {
    if card.source == source { copies.push(at) }
  }

  copies
}

// The number of links between the root and this card.
pub fn Tree.generation(self, at: Int) -> Int {
  require 0 <= at < @cards.size
  claim terminates
  claim 0 <= result <= at
  decreases at

  source = @cards[at].source else return 0
  @generation(source) + 1
}

// The cards are in breadth-first order, so the last one is of the latest generation.
pub fn Tree.generations(self) -> Int { @generation(@cards.size - 1) + 1 }

// Each link, as the word that was copied and the word that it became.
pub fn Tree.links(self) -> List<(Word, Word)> {
  // Every card but the root has just one, which comes from its source.
  claim result.size == @cards.size - 1
  claim every at in 1..@cards.size {
    @cards[at].source is some(source) and result[at - 1] == (@cards[source].word, @cards[at].word)
  }

  claim every link in result { differs_by_one_letter(link.0, link.1) }

  @cards.filter_map(card => some((@cards[try card.source].word, card.word)))
}
