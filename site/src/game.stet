// The game in progress, and everything that the player can do to it.
import router
import extra/undo
import widgets/dialog
import ./calendar
import ./rules/advice { Hint, hint_for, tidying_for }
import ./rules/album { Seen }
import ./rules/board { Board }
import ./rules/daily
import ./rules/family { Family }
import ./rules/help { Help }
import ./rules/keys
import ./rules/leaves { leaves_in }
import ./rules/puzzle { Puzzle }
import ./rules/recipes { recipe_for, recipes }
import ./rules/streak { streak_on }
import ./rules/tree { Tree }
import ./rules/words { Word }
import ./saving/saving
import ./wording

pub data Notice { text: Text = "", is_mistake: Bool = false }

// The address names the cousins or the day, so any puzzle can be bookmarked or sent to a friend.
live daily_recipe = calendar.day.map(date => daily.recipe_on(date))
live requested = @daily_recipe?.key else router.query("cousins") else recipes[0].key
live linked_puzzle = Puzzle.try_read(@requested)
pub live is_link_broken = @linked_puzzle is none

pub live puzzle =
  @linked_puzzle else Puzzle.try_read(recipes[0].key) else panic("the first recipe is a puzzle")

pub var notice = Notice {}

// One of the program's trees, while it's on show in place of the player's.
pub var answer: Family? = none
var last_hint: Hint? = none
var history = undo.History<Board>.new()

// The board that the history, the notice and the hint are about.
var known: Seen? = none

pub live recipe = @daily_recipe else recipe_for(@puzzle.key())

pub live link: Href = if calendar.day is some(date) {
  calendar.link_to(date)
} else {
  link_to(@puzzle.key())
}

live attempt = saving.album.attempt(@puzzle.key())
pub live board = @attempt.board(@puzzle.cousins())
live seen = Seen { board: @board, is_played: saving.album.attempts.has(@puzzle.key()) }
pub live best = @attempt.best_family(@puzzle.cousins())
pub live mark = @attempt.mark
pub live streak = streak_on(calendar.today, saving.album.kept_days)
pub live is_daily = calendar.day is not none or @puzzle.key() == daily.key_for(calendar.today)
pub live can_undo = @history.can_undo()
pub live trees = @board.trees()
pub live family = @board.family()
live hinted = saving.album.help_on(@puzzle.cousins()).hinted
pub live tidying = tidying_for(@puzzle, @board, @hinted)
pub live shown_trees: List<Tree> = if @answer is some(shown) { [shown.tree] } else { @trees }

// Rare words are only mentioned to a player who has met the target, and could still do better.
live rare_solution = @puzzle.rare_solution()

pub live rare_answer: Family? = match @best {
  some(mine)
    if mine.score() <= @puzzle.target()
      and @rare_solution is some(rare)
      and rare.score() < mine.score() => rare
  else => none
}

// The board also changes when a new puzzle opens, or when another tab plays this one. An undo would
// then wipe out cards that it knows nothing about, or bring back ones that were thrown away.
task follow_board {
  restart on @seen

  if @known != @seen { forget_moves() }
}

pub fn link_to(key: Str) -> Href { "?cousins={key}" }

pub fn leaves() -> List<Text> { leaves_in(saving.album, calendar.today) }

// The word that's being typed, if it could become a card.
pub fn candidate(typed: Str) -> Word? {
  word = try words.find(typed)
  if @board.refusal(word) is none { word } else { none }
}

// Returns false if the card was refused, so that the player can correct what they typed.
pub fn write_card(typed: Str) -> Bool {
  word = words.find(typed) else return refuse(wording.not_a_word(typed))
  var next = copy @board
  next.add(word) catch refusal { return refuse(wording.refused(word, refusal, @board)) }
  play(next, wording.added(word, @board))
}

pub fn remove_card(word: Word) {
  var next = copy @board
  next.remove(word)
  play(next, "{word.text} is back in the tin.")
}

pub fn tidy_up() {
  play(@tidying.board, "Tidied away: {wording.listed(@tidying.spare)}.")
}

// A hint leaves a letter to guess, until it's asked for a second time.
pub fn give_hint() {
  catch_up()
  hint = hint_for(@puzzle, @board)
  if hint is :write(clue) {
    saving.save(:help(@board.cousins, Help { hinted: Set.of([clue.answer.text]) }))
  }

  tell(Notice { text: wording.hinted(hint, @last_hint == hint) })
  @last_hint = hint
}

pub action show_answer(shown: Family) {
  skip if running

  saving.read_again()
  calendar.look_at_clock()
  if saving.album.is_day_at_stake(shown.cousins, calendar.today) {
    question = "This gives up today’s streak. Look anyway?"
    if not await dialog.confirm(
      question,
      accept: "Look anyway",
      decline: "Keep trying",
      is_destructive: true,
    ) {
      return
    }
  }

  catch_up()
  saving.save(:help(shown.cousins, Help { has_seen_answer: true }))
  @answer = shown
}

pub fn hide_answer() { @answer = none }

pub fn start_over() {
  play(Board(@board.cousins), "A clean page. Undo brings the cards back.")
}

pub fn restore_best() {
  best_family = @best else return
  play(Board.of(best_family), "Your best tree is back in the album.")
}

pub fn undo_move() {
  var earlier = copy @board
  if @history.undo(edit earlier) { save(earlier, "Undone.") }
}

// Returns false if the player would rather keep the leaf.
pub fn throw_away(leaf: Text) -> ignorable Bool {
  if not await dialog.confirm(
    "Throw away {keys.spaced(leaf)}?",
    accept: "Throw it away",
    decline: "Keep it",
    is_destructive: true,
  ) {
    return false
  }

  await saving.throw_away(leaf)
  true
}

fn play(next: Board, report: Str) -> ignorable Bool {
  if next == @board { return true }
  @history.record(@board)
  save(next, report)
}

// A tab that the browser had frozen may have missed another's moves, and only finds out here.
fn save(next: Board, report: Str) -> ignorable Bool {
  calendar.look_at_clock()
  if not saving.save(:move(@puzzle, @seen, next, calendar.today)) {
    forget_moves()
    return refuse("Another tab has changed these cards. Have a look, and try again.")
  }

  @known = Seen { board: next, is_played: true }
  tell(Notice { text: report })
  true
}

// Saving help brings in any moves that this tab has missed, which would clear it off the page.
fn catch_up() {
  saving.read_again()
  if @known != @seen { forget_moves() }
}

fn forget_moves() {
  @history.clear()
  @known = @seen
  tell(Notice {})
}

fn refuse(reason: Str) -> Bool {
  @notice = Notice { text: reason, is_mistake: true }
  @answer = none
  false
}

// A notice is about the player's own tree, so that comes back into view.
fn tell(take news: Notice) {
  @notice = news
  @last_hint = none
  @answer = none
}
