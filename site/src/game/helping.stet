// The hints and answers that the player can ask for, which the album remembers as help.
import widgets/dialog
import ../calendar
import ../rules/advice { hint_for }
import ../rules/family { Family }
import ../rules/help { Help }
import ../saving/saving
import ../wording
import ./feedback
import ./game
import ./moves

pub fn give_hint() {
  catch_up()
  hint = hint_for(game.puzzle, game.board)
  if hint is :write(clue) {
    saving.save(:help(game.board.cousins, Help { hinted: Set.of([clue.answer.text]) }))
  }

  feedback.tell_hint(hint)
}

pub action give_answer(answer: Family) {
  skip if running

  saving.read_again()
  calendar.look_at_clock()
  if saving.album.is_day_at_stake(answer.cousins, calendar.today) {
    if not await dialog.confirm(
      wording.give_up_today,
      accept: "Look anyway",
      decline: "Keep trying",
      is_destructive: true,
    ) {
      return
    }
  }

  catch_up()
  saving.save(:help(answer.cousins, Help { has_seen_answer: true }))
  feedback.show_answer(answer)
}

// Saving help brings in any moves that this tab has missed, which would clear it off the page. So
// they're brought in first.
fn catch_up() {
  saving.read_again()
  moves.forget_if_changed()
}
