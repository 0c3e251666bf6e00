// The page's reply to what the player last did: a notice under the field, or an answer on show.
import ../rules/advice { Hint }
import ../rules/family { Family }
import ../rules/tree { Tree }
import ../wording
import ./game

pub data Notice { text: Text = "", is_mistake: Bool = false }

pub var notice = Notice {}
var last_hint: Hint? = none

// One of the program's trees, while it's on show in place of the player's.
pub var answer: Family? = none
pub live shown_trees: List<Tree> = if @answer is some(shown) { [shown.tree] } else { game.trees }

// A notice is about the player's own tree, so that comes back into view.
pub fn tell(text: Str) {
  @notice = Notice { text }
  @last_hint = none
  @answer = none
}

pub fn clear() { tell("") }

// A hint leaves a letter to guess, until it's asked for a second time.
pub fn tell_hint(hint: Hint) {
  tell(wording.hinted(hint, @last_hint == hint))
  @last_hint = hint
}

pub fn refuse(reason: Str) {
  @notice = Notice { text: reason, is_mistake: true }
  @answer = none
}

pub fn show_answer(shown: Family) { @answer = shown }

pub fn hide_answer() { @answer = none }
