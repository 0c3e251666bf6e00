// The moves that change the player's cards, and Undo.
import extra/undo
import ../calendar
import ../rules/album { Snapshot }
import ../rules/board { Board }
import ../rules/words { Word }
import ../saving/saving
import ../wording
import ./feedback
import ./game

var history = undo.History<Board>.new()
pub live can_undo = @history.can_undo()

// Where this tab's own moves have left the puzzle. The history and the feedback are about that.
var history_end: Snapshot? = none

task follow_board {
  restart on game.snapshot

  forget_if_changed()
}

// The board also changes when a new puzzle opens, or when another tab plays this one. An undo would
// then wipe out cards that it knows nothing about, or bring back ones that were thrown away.
pub fn forget_if_changed() {
  if @history_end != game.snapshot { forget() }
}

// Returns false if the card was refused, so that the player can correct what they typed.
pub fn write_card(typed: Str) -> Bool {
  word = words.find(typed) else return refuse(wording.not_a_word(typed))
  var next = copy game.board
  next.add(word) catch refusal { return refuse(wording.refused(word, refusal, game.board)) }
  move_with_undo(next, wording.added(word, game.board))
}

pub fn remove_card(word: Word) {
  var next = copy game.board
  next.remove(word)
  move_with_undo(next, wording.removed(word))
}

pub fn tidy_up() {
  move_with_undo(game.tidying.board, wording.tidied(game.tidying.spare))
}

pub fn start_over() {
  move_with_undo(Board(game.board.cousins), wording.started_over)
}

pub fn restore_best() {
  best = game.best else return
  move_with_undo(Board.of(best), wording.best_restored)
}

pub fn undo_move() {
  var earlier = copy game.board
  if @history.undo(edit earlier) { move_to(earlier, wording.undone) }
}

fn move_with_undo(next: Board, report: Str) -> ignorable Bool {
  if next == game.board { return true }
  @history.record(game.board)
  move_to(next, report)
}

// A tab that the browser had frozen may have missed another's moves, and only finds out here.
fn move_to(next: Board, report: Str) -> ignorable Bool {
  calendar.look_at_clock()
  if not saving.save(:move(game.puzzle, game.snapshot, next, calendar.today)) {
    forget()
    return refuse(wording.changed_elsewhere)
  }

  @history_end = Snapshot { board: next, is_played: true }
  feedback.tell(report)
  true
}

fn forget() {
  @history.clear()
  @history_end = game.snapshot
  feedback.clear()
}

fn refuse(reason: Str) -> Bool {
  feedback.refuse(reason)
  false
}
