import ./helpers { list, spelled, word }
import ./recipes { recipes }

const brief = "MALT SALT MILK MINT SILT"

fn board_of(lost: Str) -> Board { Board(list(brief), lost: list(lost)) }

test "following the hints meets the target, even after a false start" {
  puzzle = Puzzle.read(recipes[each(0..recipes.size)].key)
  var board = Board(puzzle.cousins())
  for cousin in puzzle.cousins() {
    board.add(
      words.everyday().last_where(it => words.is_slip(it, cousin) and not board.has(it))
        else continue
    )
  }

  while hint_for(puzzle, board) is :write(next) {
    expect board.has(next.from)
    board.add(next.answer)
  }

  for spare in spare_cards(board) { board.remove(spare) }
  expect board.family()?.score() == puzzle.target()
  expect hint_for(puzzle, board) == :nothing_better
}

test "a hint builds on the player's cards" {
  puzzle = Puzzle.read("BEET BEAN BOOT")
  hint = hint_for(puzzle, Board(puzzle.cousins(), lost: list("BEAT")))
  expect hint is :write(next) and next.answer == word("BOAT")
}

test "a tree that beats the target needs no hint" {
  expect hint_for(Puzzle.read(brief), board_of("MILT")) == :nothing_better
  expect hint_for(Puzzle.read(brief), board_of("MILT HINT")) == :tidy_up
}

test "dead ends, strays and detours are spare" {
  expect spelled(spare_cards(board_of("MINK PINK SILK CAKE"))) == "PINK CAKE"
  expect spelled(spare_cards(board_of("MINK SILK MILT"))) == "MINK SILK"
  expect spare_cards(board_of(each("MINK SILK", "MINK PINK", ""))).is_empty()
}
