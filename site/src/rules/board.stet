// The cards on the album's page: the cousins' own, and the lost ones that the player has written.
// Links aren't stored. They're worked out from the words, so they can't go stale.
import ./family { Family }
import ./lineage { is_complete, stays_together, tree_around }
import ./tree { Tree }
import ./words { Word, differs_by_one_letter, has_no_repeats, is_slip, same_words_same_size }

pub type Refusal = already_here | no_neighbor

pub type Board { pub readonly cousins: List<Word>, pub readonly lost: List<Word> }
  claim @cousins.size > 0
  // No word is on two cards.
  claim has_no_repeats(@cousins) and has_no_repeats(@lost)
  claim every word in @lost { not @cousins.has(word) }

// Lays out the given lost cards, whether or not they link up, and skips any repeats.
pub fn Board.new(cousins: [Word], lost: [Word] = []) -> Board {
  proved require cousins.size > 0 and has_no_repeats(cousins)
  claim result.cousins == cousins
  claim every word in lost { result.has(word) }
  claim every word in result.lost { lost.has(word) }

  // With nothing to skip, the cards keep their order too.
  claim if has_no_repeats(lost) and (every word in lost { not cousins.has(word) }) {
    result.lost == lost
  }

  var board = Board { cousins, lost: [] }
  for word in lost {
    if not board.has(word) { board.lost.push(word) }
  }

  board
}

// Lays out a finished tree's cards again.
pub fn Board.of(family: Family) -> Board {
  claim result.cousins == family.cousins and result.lost == family.lost_cards()
  claim result.family() is some(again) and again.score() == family.score()

  board = Board(family.cousins, lost: family.lost_cards())
  prove uses_every_card(family.tree, board)
  board
}

pub fn Board.has(self, word: Word) -> Bool { @cousins.has(word) or @lost.has(word) }

pub fn Board.cards(self) -> List<Word> { @cousins + @lost }

pub fn Board.refusal(self, word: Word) -> Refusal? {
  if @has(word) { return :already_here }
  if not @cards().any(card => is_slip(card, word)) { return :no_neighbor }
  none
}

pub fn Board.add(edit self, word: Word) {
  spec has_neighbor = any card in old @cards() { differs_by_one_letter(card, word) }
  claim succeeds == (has_neighbor and not old @has(word))
  claim if fails { identical(self, old self) } else { @lost == old @lost + [word] }
  claim @cousins == old @cousins

  if @refusal(word) is some(refusal) { fail refusal }
  @lost.push(word)
}

// A cousin's card can't be taken away.
pub fn Board.remove(edit self, word: Word) {
  claim @cousins == old @cousins
  claim @lost == (old @lost).filter(other => other != word)

  at = @lost.find(word) else return
  _ = @lost.remove(at)
}

// One tree for each group of cards that are joined, in the order of their first cousins.
pub fn Board.trees(self) -> List<Tree> {
  // Each card is drawn once, and nothing else is.
  claim every word in @cards() {
    any tree in result { tree.has(word) }
  }

  claim every later in 0..result.size {
    every earlier in 0..later { are_apart(result[earlier], result[later]) }
  }

  claim every tree in result {
    every card in tree.cards { @has(card.word) }
  }

  // Two cards that are a slip apart are never drawn in different trees.
  claim every tree in result { is_complete(tree, @cards()) }

  // A board is drawn as one tree just when it's finished, and that's the tree that is scored.
  claim if @family() is some(family) { result == [family.tree] } else { result.size > 1 }

  cards = @cards()
  var trees = List<Tree>()
  for at, word in cards {
    invariant if at == 0 {
      trees.is_empty()
    } else {
      trees.size > 0 and trees[0] == tree_around(@cousins[0], @cousins, cards)
    }

    invariant every tree in trees { is_complete(tree, cards) }
    invariant if trees.size > 1 {
      any card in cards { not trees[0].has(card) }
    }

    if trees.any(tree => tree.has(word)) { continue }
    next = tree_around(word, @cousins, cards)
    prove every tree in trees { are_apart(tree, next) } by { stays_apart(tree, next, word, cards) }
    trees.push(next)
  }

  trees
}

// The finished tree, once every card is a part of it.
pub fn Board.family(self) -> Family? {
  // The claims that mention this call rely on it, and a panic here would blank the album.
  claim never panics

  claim if result is some(family) {
    family.cousins == @cousins and uses_every_card(family.tree, self)
  }

  // The tally counts the board's lost cards, and the stamp and the best count the tree's.
  claim if result is some(family) { family.score() == @lost.size }

  // If there's any way at all to make the cards into one tree, they count as finished.
  claim every solution: Tree {
    if uses_every_card(solution, self) { result is not none }
  }

  cards = @cards()
  tree = tree_around(@cousins[0], @cousins, cards)
  prove every solution: Tree {
    if uses_every_card(solution, self) {
      every word in cards { tree.has(word) }
    }
  } by {
    reaches_every_card(self, solution, tree)
  }

  if not cards.all(word => tree.has(word)) { return none }
  family = try Family.of(@cousins, tree)
  proof same_words_same_size(family.lost_cards(), @lost)
  family
}

spec fn are_apart(tree: Tree, other: Tree) -> Bool {
  every card in tree.cards { not other.has(card.word) }
}

pub spec fn uses_every_card(tree: Tree, board: Board) -> Bool {
  (every word in board.cards() { tree.has(word) })
    and (every card in tree.cards { board.has(card.word) })
}

proof fn reaches_every_card(board: Board, solution: Tree, tree: Tree) {
  require uses_every_card(solution, board)
  require tree.has(board.cousins[0]) and is_complete(tree, board.cards())
  claim every word in board.cards() { tree.has(word) }

  prove every at in 0..solution.cards.size {
    tree.has(solution.cards[at].word) == tree.has(solution.root())
  } by {
    stays_together(solution, at, tree, board.cards())
  }
}

// A tree that's grown from a card outside a complete tree can't reach into it.
proof fn stays_apart(tree: Tree, next: Tree, outside: Word, pool: [Word]) {
  require is_complete(tree, pool) and every card in next.cards { pool.has(card.word) }
  require next.has(outside) and not tree.has(outside)
  claim are_apart(tree, next)

  prove every at in 0..next.cards.size {
    tree.has(next.cards[at].word) == tree.has(next.root())
  } by {
    stays_together(next, at, tree, pool)
  }
}
