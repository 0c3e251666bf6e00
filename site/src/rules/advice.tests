import random
import ./helpers { list, meddle, spelled, word }
import ./model { smallest_by_trying }
import ./recipes { recipes }
import ./surprise { surprise }

const brief = "MALT SALT MILK MINT SILT"

fn board_of(lost: Str) -> Board { Board(list(brief), lost: list(lost)) }

// Takes hints and tidies as the page does.
data Player { puzzle: Puzzle, board: Board, hinted: Set<Text> = Set() }

fn Player.new(take puzzle: Puzzle, lost: [Word] = []) -> Player {
  Player { board: Board(puzzle.cousins(), lost: lost), puzzle }
}

fn Player.hint(self) -> Hint { hint_for(@puzzle, @board) }

fn Player.tidying(self) -> Tidying { tidying_for(@puzzle, @board, @hinted) }

fn Player.write_hint(edit self) -> Word? {
  :write(next) = @hint() else return none
  expect @board.has(next.from)
  @hinted.add(next.answer.text)
  @board.add(next.answer)
  next.answer
}

// Presses Tidy up, and returns false if it wasn't offered.
fn Player.tidy_up(edit self) -> Bool {
  tidying = @tidying()
  if tidying.spare.is_empty() { return false }
  @board = tidying.board
  true
}

fn Player.tidy_fully(edit self) {
  while @tidy_up() {}
}

// Writes each hinted word, tidies up once, and returns the words that were hinted.
fn Player.follow_hints(edit self) -> ignorable List<Word> {
  var written = List<Word>()
  while @write_hint() is some(word) {
    written.push(word)
    expect written.size <= @puzzle.target()
  }

  // The last hint only mentions spare cards if there's a button to tidy them.
  mentions_spare = @hint() == :tidy_up
  expect @tidy_up() == mentions_spare
  expect @hint() == :nothing_better
  written
}

fn Player.score(self) -> Int? { @board.family()?.score() }

test "following the hints meets the target, even after a false start" {
  puzzle = Puzzle.read(recipes[each(0..recipes.size)].key)
  var player = Player(puzzle)
  for cousin in puzzle.cousins() {
    player.board.add(
      words.everyday().last_where(it => words.is_slip(it, cousin) and not player.board.has(it))
        else continue
    )
  }

  player.follow_hints()
  expect player.score() == puzzle.target()
}

test "a hint builds on the player's cards" {
  puzzle = Puzzle.read("BEET BEAN BOOT")
  hint = hint_for(puzzle, Board(puzzle.cousins(), lost: list("BEAT")))
  expect hint is :write(next) and next.answer == word("BOAT")
}

test "a tree that beats the target needs no hint" {
  expect hint_for(Puzzle.read(brief), board_of("MILT")) == :nothing_better
  expect hint_for(Puzzle.read(brief), board_of("MILT HINT")) == :tidy_up
}

// The spare cards of a player who has had no hints.
fn spare_among(lost: Str) -> Text {
  spelled(Player(Puzzle.read(brief), list(lost)).tidying().spare)
}

test "dead ends, strays and detours are spare" {
  expect spare_among("MINK PINK SILK CAKE") == "PINK CAKE"
  expect spare_among("MINK SILK MILT") == "MINK SILK"
  expect spare_among(each("MINK SILK", "MINK PINK", "")) == ""
}

test "on a dealt puzzle, hints meet the target with everyday words, after any start" {
  seed = each(0..30)
  puzzle = surprise(seed)
  var rng = random.new(seed), player = Player(puzzle)
  meddle(edit player.board, words.everyday(), seed, edit rng)
  expect player.follow_hints().all(it => it.is_everyday())
  expect player.score() == puzzle.target()
}

test "a player's rare cards can beat the target, but don't make the hints rare" {
  seed = each(0..15)
  puzzle = surprise(seed)
  rare = puzzle.rare_solution() else puzzle.solution
  var player = Player(puzzle, rare.lost_cards().filter(it => not it.is_everyday()))
  expect player.follow_hints().all(it => it.is_everyday())
  expect player.score() == rare.score()
}

test "hints ask for no more cards than are missing from some other tree that meets the target" {
  seed = each(0..15)
  puzzle = surprise(seed)
  unused = words.everyday().filter(it => not puzzle.solution.tree.has(it))
  other = smallest_family(puzzle.cousins(), words.everyday(), favorites: unused)
    else panic("it's a puzzle")
  var rng = random.new(seed)
  kept = other.lost_cards().filter(_ => rng.below(3) > 0)
  var player = Player(puzzle, kept)
  expect player.follow_hints().size == puzzle.target() - kept.size
}

test "a hint gives the rare word that a target needs" {
  var player = Player(Puzzle.read("FERN TORN TEEN"))
  expect spelled(player.follow_hints()) == "TERN"
}

// Picks cousins until there are some that only rare words can join.
fn rare_puzzle(edit rng: random.Rng) -> Puzzle {
  var all = words.all()
  loop {
    rng.shuffle(edit all)
    puzzle = Puzzle.try_read(spelled(all[..3 + rng.below(3)])) else continue
    if puzzle.solution.lost_cards().any(it => not it.is_everyday()) { return puzzle }
  }
}

test "where the target needs rare words, hints meet it after any start" {
  seed = each(0..15)
  var rng = random.new(seed)
  puzzle = rare_puzzle(edit rng)
  expect smallest_family(puzzle.cousins(), words.everyday()) is none
  var player = Player(puzzle)
  meddle(edit player.board, words.all(), seed, edit rng)
  player.follow_hints()
  expect player.score() == puzzle.target()
}

test "tidying leaves as few cards as could join the cousins, or all if they're apart" (seed: u32) {
  var rng = random.new(seed), board = board_of("")
  meddle(
    edit board,
    list("MINK SILK MILT MIST MAST MALL MILL SILL SINK MASK MELT HINT PINK"),
    1 + rng.below(20),
    edit rng,
  )
  match smallest_by_trying(board.cousins, board.lost) {
    some(smallest) => expect tidied(board, none).family()?.score() == smallest.cards
    none => expect tidied(board, none) == board
  }
}

// Has joined the cousins without some of the target's words, which is usually the long way round.
fn roundabout_player(seed: Int, edit rng: random.Rng) -> Player {
  puzzle = if seed % 5 == 0 { rare_puzzle(edit rng) } else { surprise(seed) }
  pool = words.all().filter(it => not puzzle.solution.tree.has(it) and rng.below(2) == 0)
  var board =
    smallest_family(puzzle.cousins(), pool).map(it => Board.of(it)) else Board(puzzle.cousins())
  meddle(edit board, words.all(), rng.below(6), edit rng)
  Player { puzzle, board }
}

test "from any cards, writing each hint and tidying whenever it's offered meets the target" {
  seed = each(0..40)
  var rng = random.new(seed), player = roundabout_player(seed, edit rng)
  player.tidy_fully()
  var written = copy player.board.lost
  while player.write_hint() is some(word) {
    expect not written.has(word)
    written.push(word)
    player.tidy_fully()
  }

  expect player.score() is some(score) and score <= player.puzzle.target()
}

test "whatever else is written, a hinted word that's tidied away isn't hinted again" {
  seed = each(0..40)
  var rng = random.new(seed), player = roundabout_player(seed, edit rng)
  given = player.write_hint() else return

  // The player tries cards from a tree that does without the hint.
  others = words.everyday().filter(it => it != given)
  rival = smallest_family(player.puzzle.cousins(), others) else return
  tried = rival.lost_cards().filter(_ => rng.below(3) > 0)
  player.board = Board(player.board.cousins, lost: player.board.lost + tried)
  player.tidy_fully()
  while player.write_hint() is some(word) { expect word != given }
}

test "tidying keeps a spare card that's the only link to a tree that's under way" {
  puzzle = Puzzle.read("SAGE HARE SAND WINE")
  board = Board(puzzle.cousins(), lost: list("CAGE CARE CANE LANE LAND LINE PINE PINT"))
  goal = smallest_family(list("PINT HINT"), [])
  expect spelled(tidying_for(puzzle, board, Set()).spare) == "PINE PINT"
  expect tidied(board, goal) == board
}
