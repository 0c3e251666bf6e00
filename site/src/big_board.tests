import ./drawing/layout { lay_out }
import ./rules/advice { tidying_for }
import ./rules/album { Album, Snapshot }
import ./rules/board { Board }
import ./rules/daily { first_day }
import ./rules/helpers { list, word }
import ./rules/puzzle { Puzzle }
import ./rules/words

// Nothing limits a player's cards. Stet fails the test if this takes too many steps.
test "all that a move works out is done in time, with every everyday word on the board" {
  cousins = list(each("MALT BALL PALE", "MALT UGLY ENVY"))
  board = Board(cousins, lost: words.everyday())
  clean = Snapshot { board: Board(cousins), is_played: false }

  // MALT UGLY ENVY makes no puzzle, so this one stands in for it.
  puzzle = Puzzle.read("MALT BALL PALE")
  var album = Album {}
  expect album.play(puzzle, clean, board, first_day)
  expect tidying_for(puzzle, board, Set()).spare.is_empty() == cousins.has(word("UGLY"))
  expect lay_out(board.trees(), :wide).spots.size == words.everyday().size
}
