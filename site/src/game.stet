// The game in progress, and everything that the player can do to it.
import ./rules/board { Board }
import ./rules/puzzle { Puzzle }
import ./rules/recipes { recipe_for, recipes }
import ./rules/words { Word }
import ./wording

pub data Notice { text: Text = "", is_mistake: Bool = false }

pub var puzzle = Puzzle.read(recipes[0].key) catch _ { panic("the first recipe is a puzzle") }
pub var board = Board(@puzzle.cousins())
pub var notice = Notice {}

pub live recipe = recipe_for(@puzzle.key())
pub live trees = @board.trees()
pub live family = @board.family()

// The word that's being typed, if it could become a card.
pub fn candidate(typed: Str) -> Word? {
  word = try words.find(typed)
  if @board.refusal(word) is none { word } else { none }
}

// Returns false if the card was refused, so that the player can correct what they typed.
pub fn write_card(typed: Str) -> Bool {
  word = words.find(typed) else return refuse(wording.not_a_word(typed))
  var next = copy @board
  next.add(word) catch refusal { return refuse(wording.refused(word, refusal, @board)) }
  play(next, wording.added(word, @board))
  true
}

pub fn remove_card(word: Word) {
  var next = copy @board
  next.remove(word)
  play(next, "{word.text} is back in the tin.")
}

fn play(next: Board, report: Str) {
  @notice = Notice { text: report }
  @board = next
}

fn refuse(reason: Str) -> Bool {
  @notice = Notice { text: reason, is_mistake: true }
  false
}
