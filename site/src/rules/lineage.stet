// Decides which card goes at the top of a tree. A link has no direction as far as the rules go, so
// this only changes how the tree is drawn and how its story is told.
import ./tree { Tree, grow }
import ./words { Word, differs_by_one_letter, is_slip }

// True if no word of the pool could be linked to the tree, but isn't.
pub spec fn is_complete(tree: Tree, pool: [Word]) -> Bool {
  every card in tree.cards {
    every word in pool {
      if differs_by_one_letter(card.word, word) { tree.has(word) }
    }
  }
}

// The tree of all the cards that are joined to this one.
pub fn tree_around(word: Word, cousins: [Word], pool: [Word]) -> Tree {
  require pool.has(word)
  claim result.has(word) and is_complete(result, pool)
  claim every card in result.cards { pool.has(card.word) }

  group = grow(word, pool)
  top = founder(group, cousins)
  tree = grow(group.cards[top].word, pool)
  proof stays_together(group, top, tree, pool)
  tree
}

// A lone cousin's ancestors pile up above them. Where cousins meet, the top card is the one that's
// the fewest generations from the rest, and a lost card wins a tie.
fn founder(group: Tree, cousins: [Word]) -> Int {
  claim 0 <= result < group.cards.size

  words = group.words()
  neighbors = words.map(word => positions_where(words, other => is_slip(word, other)))
  held = positions_where(words, word => cousins.has(word))
  var best = 0, best_rank = (Int.max_value(), true)
  for at, word in words {
    generations = generations_from(at, neighbors)
    latest = generations.max() else panic("a tree has a card")
    height = if held is [lone] { -generations[lone] } else { latest }
    rank = (height, cousins.has(word))
    if rank < best_rank { (best, best_rank) = (at, rank) }
  }

  best
}

fn positions_where(words: [Word], is_wanted: fn(Word) -> Bool) -> List<Int> {
  claim every at in result { 0 <= at < words.size }

  var positions = List<Int>()
  for at, word in words {
    if is_wanted(word) { positions.push(at) }
  }

  positions
}

// Each card's generation, counting from 1, if this one were at the top. It's much quicker than
// growing that tree, since it compares no words.
fn generations_from(top: Int, neighbors: [List<Int>]) -> List<Size> {
  proved require 0 <= top < neighbors.size
  proved require every around in neighbors {
    every at in around { 0 <= at < neighbors.size }
  }

  claim result.size == neighbors.size

  var generations: List<Size> = List.filled(neighbors.size, 0)
  var reached: List<Int> = [top]
  for generation in 1..=neighbors.size {
    var next = List<Int>()
    for at in reached {
      if generations[at] == 0 {
        generations[at] = generation
        next.extend(neighbors[at])
      }
    }

    if next.is_empty() { break }
    reached = next
  }

  generations
}

// A complete tree holds either all of another tree's cards or none of them.
pub proof fn stays_together(other: Tree, at: Int, tree: Tree, pool: [Word]) {
  require 0 <= at < other.cards.size and is_complete(tree, pool)
  require every card in other.cards { pool.has(card.word) }
  claim tree.has(other.cards[at].word) == tree.has(other.root())
  decreases at

  if other.cards[at].source is some(source) { stays_together(other, source, tree, pool) }
}
