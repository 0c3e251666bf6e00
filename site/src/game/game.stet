// The puzzle that's open, and what the album has on it. It's all worked out from the address and
// the album, so nothing here changes anything.
import router
import ../calendar
import ../rules/advice { tidying_for }
import ../rules/album { Snapshot }
import ../rules/daily
import ../rules/family { Family }
import ../rules/puzzle { Puzzle }
import ../rules/recipes { recipe_for, recipes }
import ../rules/words { Word }
import ../saving/saving

// The address names the cousins or the day, so any puzzle can be bookmarked or sent to a friend.
live daily_recipe = calendar.day.map(date => daily.recipe_on(date))
live requested = @daily_recipe?.key else router.query("cousins") else recipes[0].key
live linked_puzzle = Puzzle.try_read(@requested)
pub live is_link_broken = @linked_puzzle is none

pub live puzzle =
  @linked_puzzle else Puzzle.try_read(recipes[0].key) else panic("the first recipe is a puzzle")

pub live recipe = @daily_recipe else recipe_for(@puzzle.key())
pub live is_daily = calendar.day is not none or @puzzle.key() == daily.key_for(calendar.today)

pub live link: Href = if calendar.day is some(date) {
  calendar.link_to(date)
} else {
  link_to(@puzzle.key())
}

live attempt = saving.album.attempt(@puzzle.key())
pub live board = @attempt.board(@puzzle.cousins())
pub live snapshot = Snapshot { board: @board, is_played: saving.album.attempts.has(@puzzle.key()) }
pub live best = @attempt.best_family(@puzzle.cousins())
pub live mark = @attempt.mark
pub live trees = @board.trees()
pub live family = @board.family()
live hinted = saving.album.help_on(@puzzle.cousins()).hinted
pub live tidying = tidying_for(@puzzle, @board, @hinted)

// Rare words are only mentioned to a player who has met the target, and could still do better.
live rare_solution = @puzzle.rare_solution()

pub live rare_answer: Family? = match @best {
  some(mine)
    if mine.score() <= @puzzle.target()
      and @rare_solution is some(rare)
      and rare.score() < mine.score() => rare
  else => none
}

pub fn link_to(key: Str) -> Href { "?cousins={key}" }

// The word that's being typed, if it could become a card.
pub fn candidate(typed: Str) -> Word? {
  word = try words.find(typed)
  if @board.refusal(word) is none { word } else { none }
}
