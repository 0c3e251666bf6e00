// Decides which card goes at the top of a tree. A link has no direction as far as the rules go, so
// this only changes how the tree is drawn and how its story is told.
import ./tree { Tree, grow }
import ./words { Word, differs_by_one_letter }

// True if no word of the pool could be linked to the tree, but isn't.
pub spec fn is_complete(tree: Tree, pool: [Word]) -> Bool {
  every card in tree.cards {
    every word in pool {
      if differs_by_one_letter(card.word, word) { tree.has(word) }
    }
  }
}

// The tree of all the cards that are joined to this one.
pub fn tree_around(word: Word, cousins: [Word], pool: [Word]) -> Tree {
  require pool.has(word)
  claim result.has(word) and is_complete(result, pool)
  claim every card in result.cards { pool.has(card.word) }

  group = grow(word, pool)
  top = founder(group, cousins)
  tree = grow(group.cards[top].word, pool)
  proof stays_together(group, top, tree, pool)
  tree
}

// A lone cousin's ancestors pile up above them. Where cousins meet, the top card is the one that's
// the fewest generations from the rest, and a lost card wins a tie.
fn founder(group: Tree, cousins: [Word]) -> Int {
  claim 0 <= result < group.cards.size

  words = group.words()
  is_lone = words.count(word => cousins.has(word)) == 1
  var best = 0, best_rank = (Int.max_value(), true)
  for at, card in group.cards {
    tree = grow(card.word, words)
    reach = furthest_cousin(tree, cousins)
    rank = (if is_lone { -reach } else { tree.generations() }, cousins.has(card.word))
    if rank < best_rank { (best, best_rank) = (at, rank) }
  }

  best
}

fn furthest_cousin(tree: Tree, cousins: [Word]) -> Int {
  at = tree.cards.find_last_where(card => cousins.has(card.word)) else return 0
  tree.generation(at)
}

// A complete tree holds either all of another tree's cards or none of them.
pub proof fn stays_together(other: Tree, at: Int, tree: Tree, pool: [Word]) {
  require 0 <= at < other.cards.size and is_complete(tree, pool)
  require every card in other.cards { pool.has(card.word) }
  claim tree.has(other.cards[at].word) == tree.has(other.root())
  decreases at

  if other.cards[at].source is some(source) { stays_together(other, source, tree, pool) }
}
