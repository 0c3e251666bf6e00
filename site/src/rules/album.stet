// What's kept between visits. Only words are saved, and no scores, so whatever is read back has to
// pass the same rules as the cards that are typed.
import json { Json }
import time { Date }
import ./board { Board }
import ./daily
import ./family { Family }
import ./help { Help, is_sum }
import ./keys { set_key }
import ./puzzle { Puzzle }
import ./words { Word, has_no_repeats }

// `mark` is the help that had been taken when the best's score was first reached. A best that was
// saved before help was remembered has none.
pub data Attempt { lost: List<Text> = [], best: List<Text> = [], mark: Help? = none }
Attempt is Json

// There's an attempt for each puzzle that has been played, under the puzzle's key. Help is under
// its cousins' `set_key`, since the same words in another order have the same answers. An album
// gets a new `edition` when it's saved in place of damaged text, or of an earlier release's album.
pub data Album {
  attempts: Map<Text, Attempt> = Map(),
  help: Map<Text, Help> = Map(),
  kept_days: Set<Date> = Set(),
  edition: Text = "",
}

Album is Json

// What a tab shows of its puzzle. The board alone won't do, since one that has no lost cards looks
// the same after it has been thrown away.
pub data Snapshot { board: Board, is_played: Bool }

pub fn Attempt.board(self, cousins: [Word]) -> Board {
  proved require cousins.size > 0 and has_no_repeats(cousins)
  claim result.cousins == cousins

  Board(cousins, lost: known_words(@lost))
}

// The smallest tree that the player has finished.
pub fn Attempt.best_family(self, cousins: [Word]) -> Family? {
  proved require cousins.size > 0 and has_no_repeats(cousins)

  Board(cousins, lost: known_words(@best)).family()
}

fn Attempt.record(edit self, board: Board, help: Help) {
  claim is_recorded(board, old self, self) and is_marked(board, help, old self, self)

  @lost = spellings_of(board.lost)
  family = board.family() else return
  if @best_family(board.cousins) is some(best) and best.score() <= family.score() { return }
  @best = @lost
  @mark = help
}

// True if this has all of the other's cards, and its best or a smaller one.
fn Attempt.has_all_of(self, other: Attempt) -> Bool {
  other.lost.all(word => @lost.has(word))
    and (other.best.is_empty()
      or (@best == other.best and @mark == other.mark)
      or 0 < @best.size < other.best.size)
}

pub fn Album.attempt(self, key: Str) -> Attempt { @attempts.get(key) else Attempt {} }

pub fn Album.help_on(self, cousins: [Word]) -> Help { @help.get(set_key(cousins)) else Help {} }

pub fn Album.take_help(edit self, cousins: [Word], more: Help) {
  // Nothing is taken back, on these cousins or any others, and nothing else is counted.
  claim every others: List<Word> { @help_on(others).includes(old @help_on(others)) }
  claim every others: List<Word> {
    if set_key(others) != set_key(cousins) { @help_on(others) == old @help_on(others) }
  }

  claim is_sum(@help_on(cousins), old @help_on(cousins), more)

  // Later help leaves every mark alone, and a kept day stays kept.
  claim identical(@attempts, old @attempts) and identical(@kept_days, old @kept_days)

  @help.get_or_insert(set_key(cousins), Help {}).add(more)
}

// Records a move that's made on this date, from the board that the player could see to this one,
// and keeps the day if the move has earned it. Returns false if that's no longer the board that's
// saved, which means that another tab has played or thrown it away.
pub fn Album.play(
  edit self,
  puzzle: Puzzle,
  snapshot: Snapshot,
  board: Board,
  today: Date,
) -> Bool {
  require today >= daily.first_day
  spec key = puzzle.key()
  spec help = old @help_on(board.cousins)

  // A move is only recorded if the player had all of the saved cards in front of them.
  claim result == is_latest(snapshot, old self, key, board.cousins)
  claim if result { is_recorded(board, old @attempt(key), @attempt(key)) }
  claim if result { is_marked(board, help, old @attempt(key), @attempt(key)) }
  claim if not result { identical(self, old self) }
  claim identical(@help, old @help)

  // A move puts its puzzle in the album, and neither adds another nor takes one out.
  claim every other: Text {
    @attempts.has(other) == (old @attempts.has(other) or (result and other == key))
  }

  // It never takes away another puzzle's cards, best or mark.
  claim every other: Text {
    if other != key { @attempt(other) == old @attempt(other) }
  }

  spec meets_target = board.family() is not none and board.lost.size <= puzzle.target()
  spec is_earned =
    result and key == daily.key_for(today) and meets_target and not help.has_seen_answer
  claim @kept_days.has(today) == (old @kept_days.has(today) or is_earned)

  // No other day is kept, or stops being kept.
  claim every date: Date {
    if date != today { @kept_days.has(date) == old @kept_days.has(date) }
  }

  played = puzzle.key()
  if @attempt(played).board(board.cousins) != snapshot.board { return false }
  if snapshot.is_played and not @attempts.has(played) { return false }
  taken = @help_on(board.cousins)
  @attempts.get_or_insert(played, Attempt {}).record(board, taken)
  if played == daily.key_for(today)
      and board.family() is some(family)
      and family.score() <= puzzle.target()
      and not taken.has_seen_answer {
    @kept_days.add(today)
  }

  true
}

// Forgets a puzzle's cards, its best and that best's mark.
pub fn Album.throw_away(edit self, key: Str) {
  claim not @attempts.has(key) and @attempt(key) == Attempt {}

  // No other puzzle changes, and it's no way to take back help or to lose a kept day.
  claim every other: Text {
    if other != key { @attempts.get(other) == (old @attempts).get(other) }
  }

  claim identical(@help, old @help) and identical(@kept_days, old @kept_days)

  @attempts.swap_remove(key)
}

// True if a tab that shows this album can show the saved one instead. Whoever saved another edition
// couldn't read the last, so what's missing from it was lost, and not taken out by the player.
pub fn Album.gives_way_to(self, saved: Album) -> Bool {
  claim if saved.edition == @edition { result }

  // Another edition never costs a puzzle, a card or a kept day, and a best only goes for a smaller.
  spec is_replaced = result and saved.edition != @edition
  claim every key, mine in @attempts {
    if is_replaced {
      saved.attempts.get(key) is some(theirs)
        and (every word in mine.lost { theirs.lost.has(word) })
        and if theirs.best != mine.best and not mine.best.is_empty() {
          0 < theirs.best.size < mine.best.size
        }
    }
  }

  claim every date in @kept_days {
    if is_replaced { saved.kept_days.has(date) }
  }

  if saved.edition == @edition { return true }
  @attempts.all((key, mine) => saved.attempts.get(key)?.has_all_of(mine) == true)
    and @help.all((key, mine) => saved.help.get(key)?.has_all_of(mine) == true)
    and @kept_days.all(date => saved.kept_days.has(date))
}

// True if today isn't kept but still could be, and seeing an answer for these cousins would end
// that.
pub fn Album.is_day_at_stake(self, cousins: [Word], today: Date) -> Bool {
  require today >= daily.first_day

  daily.has_cousins(today, cousins)
    and not @kept_days.has(today)
    and not @help_on(cousins).has_seen_answer
}

// The tab has the cards that are saved, and hasn't missed their being thrown away.
spec fn is_latest(snapshot: Snapshot, album: Album, key: Str, cousins: [Word]) -> Bool {
  require cousins.size > 0 and has_no_repeats(cousins)

  album.attempt(key).board(cousins) == snapshot.board
    and (album.attempts.has(key) or not snapshot.is_played)
}

// The board in play is read back after every move, so it has to come back the same. The best is the
// smaller of the earlier best and this board's finished tree.
spec fn is_recorded(board: Board, before: Attempt, after: Attempt) -> Bool {
  earlier_best = before.best_family(board.cousins)
  best = after.best_family(board.cousins)
  after.board(board.cousins) == board
    and is_no_worse(best, earlier_best)
    and is_no_worse(best, board.family())
    and (best == earlier_best or best == board.family())
}

// A score that's new is marked with all the help so far. One that isn't keeps its mark.
spec fn is_marked(board: Board, help: Help, before: Attempt, after: Attempt) -> Bool {
  is_new = after.best_family(board.cousins)?.score() != before.best_family(board.cousins)?.score()
  after.mark == if is_new { some(help) } else { before.mark }
}

spec fn is_no_worse(best: Family?, other: Family?) -> Bool {
  rival = other else return true
  best is some(family) and family.score() <= rival.score()
}

fn spellings_of(cards: [Word]) -> List<Text> {
  claim known_words(result) == cards

  prove every word in cards { words.find(word.text) == word }

  cards.map(word => word.text)
}

fn known_words(spellings: [Text]) -> List<Word> { spellings.filter_map(text => words.find(text)) }
