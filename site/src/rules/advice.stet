// Help for a player who is stuck, or who has more cards than they need.
import ./board { Board }
import ./puzzle { Puzzle }
import ./solver { smallest_family }
import ./words { Word, changed_place }

// The card to write next is `answer`, which is `from` with the letter at `place` changed.
pub data Clue { from: Word, place: Int, answer: Word }
pub type Hint = write(Clue) | tidy_up | nothing_better

// Leads toward a tree that meets the target, and keeps as many of the player's cards as it can.
pub fn hint_for(puzzle: Puzzle, board: Board) -> Hint {
  pool = words.everyday() + puzzle.solution.lost_cards()
  plan = smallest_family(board.cousins, pool, favorites: board.lost)
    else panic("the pool holds the puzzle's own solution")

  for (a, b) in plan.tree.links() {
    if board.has(a) and not board.has(b) { return :write(clue(a, b)) }
    if board.has(b) and not board.has(a) { return :write(clue(b, a)) }
  }

  if plan.score() < board.lost.size { :tidy_up } else { :nothing_better }
}

fn clue(from: Word, answer: Word) -> Clue {
  Clue { from, place: changed_place(from, answer) else panic("a link is a slip"), answer }
}

// The board without the most cards that could go while leaving the cousins joined. Until they're
// joined, there's no telling which cards are spare, so none are.
pub fn tidied(board: Board) -> Board {
  claim result.cousins == board.cousins
  claim every word in result.lost { board.lost.has(word) }

  // If any card goes, those that are left make a finished tree.
  claim result == board or result.family() is not none

  needed = smallest_family(board.cousins, board.lost) else return board
  Board(board.cousins, lost: board.lost.filter(word => needed.tree.has(word)))
}

// The cards that tidying would take out.
pub fn spare_cards(board: Board) -> List<Word> {
  claim result == board.lost.filter(word => not tidied(board).has(word))

  tidy = tidied(board)
  board.lost.filter(word => not tidy.has(word))
}
