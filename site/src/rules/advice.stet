// Help for a player who is stuck, or who has more cards than they need.
import ./board { Board, uses_every_card }
import ./family { Family }
import ./puzzle { Puzzle }
import ./solver { smallest_family }
import ./tree { Tree }
import ./words { Word, changed_place, differs_by_one_letter, word_size }

// The card to write next is `answer`, which is `from` with the letter at `place` changed.
pub data Clue { from: Word, place: Int, answer: Word }
pub type Hint = write(Clue) | tidy_up | nothing_better

// Leads toward a tree that meets the target, and keeps as many of the player's cards as it can.
pub fn hint_for(puzzle: Puzzle, board: Board) -> Hint {
  // A hinted word is never refused, and the gap is where it differs from the card that's named.
  claim if result is :write(next) {
    board.has(next.from)
      and not board.has(next.answer)
      and differs_by_one_letter(next.from, next.answer)
      and 0 <= next.place < word_size
      and next.from.text[next.place] != next.answer.text[next.place]
  }

  claim if result is :write(next) {
    next.answer.is_everyday() or puzzle.solution.tree.has(next.answer)
  }

  // The hints never run out while the cousins are apart.
  claim if result is :nothing_better {
    if board.family() returns finished { finished is not none }
  }

  claim if result is :tidy_up {
    any smaller: Family {
      smaller.cousins == board.cousins
        and smaller.score() < board.lost.size
        and is_on(board, smaller.tree)
    }
  }

  plan = plan_for(puzzle, board)
  for (a, b) in plan.tree.links() {
    if board.has(a) and not board.has(b) { return :write(clue(a, b)) }
    if board.has(b) and not board.has(a) { return :write(clue(b, a)) }
  }

  // No link leaves the board and a cousin is on it, so the whole plan is.
  prove every at in 0..plan.tree.cards.size {
    board.has(plan.tree.cards[at].word) == board.has(plan.tree.root())
  } by {
    no_link_leaves(board, plan.tree, at)
  }

  prove plan.tree.has(board.cousins[0])

  // If the plan isn't smaller than the board, it has every card.
  proof pigeonhole(plan.lost_cards(), word => word, board.lost)
  prove if plan.score() >= board.lost.size { uses_every_card(plan.tree, board) }
  if plan.score() < board.lost.size { :tidy_up } else { :nothing_better }
}

// The tree that the hints lead to from these cards.
fn plan_for(puzzle: Puzzle, board: Board) -> Family {
  pool = words.everyday() + puzzle.solution.lost_cards()
  smallest_family(board.cousins, pool, favorites: board.lost)
    else panic("the pool holds the puzzle's own solution")
}

spec fn is_on(board: Board, tree: Tree) -> Bool {
  every card in tree.cards { board.has(card.word) }
}

// If no link leads off the board, either all of a tree's cards are on it or none are.
proof fn no_link_leaves(board: Board, tree: Tree, at: Int) {
  require 0 <= at < tree.cards.size
  require every link in tree.links() { board.has(link.0) == board.has(link.1) }
  claim board.has(tree.cards[at].word) == board.has(tree.root())
  decreases at

  if tree.cards[at].source is some(source) { no_link_leaves(board, tree, source) }
}

fn clue(from: Word, answer: Word) -> Clue {
  Clue { from, place: changed_place(from, answer) else panic("a link is a slip"), answer }
}

// What Tidy up would do: it takes out the `spare` cards, and leaves `board`. `under_way` is the
// hints' tree, if that's being kept.
pub data Tidying { board: Board, spare: List<Word>, under_way: Family? }

// `hinted` has the words that the hints have given. Tidying one away while they still need it would
// send the player round in a circle.
pub fn tidying_for(puzzle: Puzzle, board: Board, hinted: Set<Text>) -> Tidying {
  claim result.under_way == tree_under_way(puzzle, board, hinted)
  claim result.board == tidied(board, result.under_way)
  claim result.spare == board.lost.filter(word => not result.board.has(word))

  under_way = tree_under_way(puzzle, board, hinted)
  tidy = tidied(board, under_way)
  Tidying { spare: board.lost.filter(word => not tidy.has(word)), board: tidy, under_way }
}

// The board without the most cards that could go while leaving the cousins joined. Until they're
// joined, there's no telling which cards are spare, so none are. Nor are those of a tree that's
// under way.
fn tidied(board: Board, under_way: Family?) -> Board {
  claim result.cousins == board.cousins
  claim every word in result.lost { board.lost.has(word) }

  // If any card goes, those that are left make a finished tree.
  claim if result.family() returns finished { result == board or finished is not none }

  claim every word in board.lost {
    if under_way is some(goal) and goal.tree.has(word) { result.has(word) }
  }

  needed = needed_family(board) else return board
  tidy = Board(board.cousins, lost: board.lost.filter(word => needed.tree.has(word)))
  goal = under_way else return tidy
  kept =
    Board(board.cousins, lost: board.lost.filter(word => tidy.has(word) or goal.tree.has(word)))

  // A card of the tree that's under way may only be linked to the rest by a spare one.
  if kept.family() is none { board } else { kept }
}

// If the cousins are joined, this is the smaller tree that the hints have begun and not finished.
fn tree_under_way(puzzle: Puzzle, board: Board, hinted: Set<Text>) -> Family? {
  claim if result is some(goal) { uses_hint(goal, board, hinted) }

  // While the hints still need a word that they gave, it's their own tree that's under way.
  claim if needed_family(board) returns some(needed) and plan_for(puzzle, board) returns plan {
    if plan.score() < needed.score() and uses_hint(plan, board, hinted) { result == plan }
  }

  if not board.lost.any(word => hinted.has(word.text)) { return none }
  needed = try needed_family(board)
  plan = try smaller_plan(puzzle, board, needed)
  if uses_hint(plan, board, hinted) { return plan }

  // The hints may only be doing without a word thanks to spare cards, and need it once those go.
  unspared = board.lost.filter(word => needed.tree.has(word) or hinted.has(word.text))
  later_plan = try smaller_plan(puzzle, Board(board.cousins, lost: unspared), needed)
  if uses_hint(later_plan, board, hinted) { later_plan } else { none }
}

// The tree that the hints lead to from these cards, if it's smaller than the player's.
fn smaller_plan(puzzle: Puzzle, board: Board, needed: Family) -> Family? {
  plan = plan_for(puzzle, board)
  if plan.score() < needed.score() { plan } else { none }
}

fn uses_hint(plan: Family, board: Board, hinted: Set<Text>) -> Bool {
  board.lost.any(word => hinted.has(word.text) and plan.tree.has(word))
}

// The smallest tree that the board's own cards make.
fn needed_family(board: Board) -> Family? {
  // The player knows these words, so as favorites the rare ones are as good as any.
  smallest_family(board.cousins, [], favorites: board.lost)
}
