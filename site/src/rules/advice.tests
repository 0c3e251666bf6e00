import random
import ./helpers { list, meddle, spelled, word }
import ./model { smallest_by_trying }
import ./recipes { recipes }
import ./surprise { surprise }

const brief = "MALT SALT MILK MINT SILT"

fn board_of(lost: Str) -> Board { Board(list(brief), lost: list(lost)) }

test "following the hints meets the target, even after a false start" {
  puzzle = Puzzle.read(recipes[each(0..recipes.size)].key)
  var board = Board(puzzle.cousins())
  for cousin in puzzle.cousins() {
    board.add(
      words.everyday().last_where(it => words.is_slip(it, cousin) and not board.has(it))
        else continue
    )
  }

  while hint_for(puzzle, board) is :write(next) {
    expect board.has(next.from)
    board.add(next.answer)
  }

  for spare in spare_cards(board) { board.remove(spare) }
  expect board.family()?.score() == puzzle.target()
  expect hint_for(puzzle, board) == :nothing_better
}

test "a hint builds on the player's cards" {
  puzzle = Puzzle.read("BEET BEAN BOOT")
  hint = hint_for(puzzle, Board(puzzle.cousins(), lost: list("BEAT")))
  expect hint is :write(next) and next.answer == word("BOAT")
}

test "a tree that beats the target needs no hint" {
  expect hint_for(Puzzle.read(brief), board_of("MILT")) == :nothing_better
  expect hint_for(Puzzle.read(brief), board_of("MILT HINT")) == :tidy_up
}

test "dead ends, strays and detours are spare" {
  expect spelled(spare_cards(board_of("MINK PINK SILK CAKE"))) == "PINK CAKE"
  expect spelled(spare_cards(board_of("MINK SILK MILT"))) == "MINK SILK"
  expect spare_cards(board_of(each("MINK SILK", "MINK PINK", ""))).is_empty()
}

// Writes each hinted word, tidies up, and returns the words that were hinted.
fn follow_hints(puzzle: Puzzle, edit board: Board) -> List<Word> {
  var hinted = List<Word>()
  while hint_for(puzzle, board) is :write(next) {
    board.add(next.answer)
    hinted.push(next.answer)
    expect hinted.size <= puzzle.target()
  }

  // The last hint only mentions spare cards if there's a button to tidy them.
  expect (hint_for(puzzle, board) == :tidy_up) == not spare_cards(board).is_empty()
  board = tidied(board)
  expect hint_for(puzzle, board) == :nothing_better
  hinted
}

test "on a dealt puzzle, hints meet the target with everyday words, after any start" {
  seed = each(0..30)
  puzzle = surprise(seed)
  var rng = random.new(seed), board = Board(puzzle.cousins())
  meddle(edit board, words.everyday(), seed, edit rng)
  expect follow_hints(puzzle, edit board).all(it => it.is_everyday())
  expect board.family()?.score() == puzzle.target()
}

test "a player's rare cards can beat the target, but don't make the hints rare" {
  seed = each(0..15)
  puzzle = surprise(seed)
  rare = puzzle.rare_solution() else puzzle.solution
  var board = Board.of(rare)
  for card in rare.lost_cards() {
    if card.is_everyday() { board.remove(card) }
  }

  expect follow_hints(puzzle, edit board).all(it => it.is_everyday())
  expect board.family()?.score() == rare.score()
}

test "hints ask for no more cards than are missing from some other tree that meets the target" {
  seed = each(0..15)
  puzzle = surprise(seed)
  unused = words.everyday().filter(it => not puzzle.solution.tree.has(it))
  other = smallest_family(puzzle.cousins(), words.everyday(), favorites: unused)
    else panic("it's a puzzle")
  var rng = random.new(seed)
  kept = other.lost_cards().filter(_ => rng.below(3) > 0)
  var board = Board(puzzle.cousins(), lost: kept)
  expect follow_hints(puzzle, edit board).size == puzzle.target() - kept.size
}

test "a hint gives the rare word that a target needs" {
  puzzle = Puzzle.read("FERN TORN TEEN")
  var board = Board(puzzle.cousins())
  expect spelled(follow_hints(puzzle, edit board)) == "TERN"
}

// Picks cousins until there are some that only rare words can join.
fn rare_puzzle(edit rng: random.Rng) -> Puzzle {
  var all = words.all()
  loop {
    rng.shuffle(edit all)
    puzzle = Puzzle.try_read(spelled(all[..3 + rng.below(3)])) else continue
    if puzzle.solution.lost_cards().any(it => not it.is_everyday()) { return puzzle }
  }
}

test "where the target needs rare words, hints meet it after any start" {
  seed = each(0..15)
  var rng = random.new(seed)
  puzzle = rare_puzzle(edit rng)
  expect smallest_family(puzzle.cousins(), words.everyday()) is none
  var board = Board(puzzle.cousins())
  meddle(edit board, words.all(), seed, edit rng)
  _ = follow_hints(puzzle, edit board)
  expect board.family()?.score() == puzzle.target()
}

test "tidying leaves as few cards as could join the cousins, or all if they're apart" (seed: u32) {
  var rng = random.new(seed), board = board_of("")
  meddle(
    edit board,
    list("MINK SILK MILT MIST MAST MALL MILL SILL SINK MASK MELT HINT PINK"),
    1 + rng.below(20),
    edit rng,
  )
  match smallest_by_trying(board.cousins, board.lost) {
    some(smallest) => expect tidied(board).family()?.score() == smallest.cards
    none => expect tidied(board) == board
  }
}

data Player { puzzle: Puzzle, board: Board, hinted: Set<Text> = Set() }

// Has joined the cousins without some of the target's words, which is usually the long way round.
fn Player.new(seed: Int, edit rng: random.Rng) -> Player {
  puzzle = if seed % 5 == 0 { rare_puzzle(edit rng) } else { surprise(seed) }
  pool = words.all().filter(it => not puzzle.solution.tree.has(it) and rng.below(2) == 0)
  var board =
    smallest_family(puzzle.cousins(), pool).map(it => Board.of(it)) else Board(puzzle.cousins())
  meddle(edit board, words.all(), rng.below(6), edit rng)
  Player { puzzle, board }
}

// Presses Tidy up for as long as it's offered, and returns the cards that went.
fn Player.tidy(edit self) -> List<Word> {
  under_way = tree_under_way(@puzzle, @board, @hinted)
  spare = spare_cards(@board, under_way)
  if spare.is_empty() { return [] }
  @board = tidied(@board, under_way)
  spare + @tidy()
}

fn Player.write_hint(edit self) -> Word? {
  :write(next) = hint_for(@puzzle, @board) else return none
  @hinted.add(next.answer.text)
  @board.add(next.answer)
  next.answer
}

test "from any cards, writing each hint and tidying whenever it's offered meets the target" {
  seed = each(0..40)
  var rng = random.new(seed), player = Player(seed, edit rng)
  _ = player.tidy()
  var written = copy player.board.lost
  while player.write_hint() is some(word) {
    expect not written.has(word)
    written.push(word)
    _ = player.tidy()
  }

  expect player.board.family() is some(family) and family.score() <= player.puzzle.target()
}

test "whatever else is written, a hinted word that's tidied away isn't hinted again" {
  seed = each(0..40)
  var rng = random.new(seed), player = Player(seed, edit rng)
  given = player.write_hint() else return

  // The player tries cards from a tree that does without the hint.
  others = words.everyday().filter(it => it != given)
  rival = smallest_family(player.puzzle.cousins(), others) else return
  tried = rival.lost_cards().filter(_ => rng.below(3) > 0)
  player.board = Board(player.board.cousins, lost: player.board.lost + tried)
  _ = player.tidy()
  while player.write_hint() is some(word) { expect word != given }
}

test "tidying keeps a spare card that's the only link to a tree that's under way" {
  puzzle = Puzzle.read("SAGE HARE SAND WINE")
  board = Board(puzzle.cousins(), lost: list("CAGE CARE CANE LANE LAND LINE PINE PINT"))
  goal = smallest_family(list("PINT HINT"), [])
  expect spelled(spare_cards(board)) == "PINE PINT" and spare_cards(board, goal).is_empty()
}
