import ./album/layout { lay_out }
import ./rules/advice { spare_cards }
import ./rules/board { Board }
import ./rules/helpers { list, word }
import ./rules/progress { Progress, Seen }
import ./rules/words

// Nothing limits a player's cards. Stet fails the test if this takes too many steps.
test "all that a move works out is done in time, with every everyday word on the board" {
  cousins = list(each("MALT BALL PALE", "MALT UGLY ENVY"))
  board = Board(cousins, lost: words.everyday())
  var progress = Progress {}
  expect progress.record("all", Seen { board: Board(cousins), is_played: false }, board)
  expect spare_cards(board).is_empty() == cousins.has(word("UGLY"))
  expect lay_out(board.trees(), :wide).spots.size == words.everyday().size
}
