import ./helpers { list, spelled, word }

fn board_of(lost: Str) -> Board { Board(list("MALT SALT MILK MINT SILT"), lost: list(lost)) }

fn groups(board: Board) -> List<Text> {
  board.trees().map(tree => spelled(tree.words().sorted_by(it => it.text[..])))
}

test "each card joins the groups that it's a slip from" {
  var board = board_of("")
  expect groups(board) == ["MALT SALT SILT", "MILK", "MINT"]
  board.add(word("MINK"))
  expect groups(board) == ["MALT SALT SILT", "MILK MINK MINT"] and board.family() is none
  board.add(word("SILK"))
  expect board.family()?.score() == 2 and board.trees() == [(board.family() else return).tree]
}

test "a card has to be new, and one slip from another" {
  var board = board_of("MINK")
  expect board.add(word(each("MINK", "MALT"))) fails Refusal.already_here
  expect board.add(word("CAKE")) fails Refusal.no_neighbor
}

test "taking a card away splits its tree, and cousins stay put" {
  var board = board_of("MINK SILK")
  board.remove(word("SILK"))
  board.remove(word("MALT"))
  expect groups(board) == ["MALT SALT SILT", "MILK MINK MINT"]
}

test "a dead end counts, and a stray card leaves the tree unfinished" {
  expect board_of("MILT HINT").family()?.score() == 2
  expect board_of("MILT HUNT").family() is none
}

expect spelled(board_of("MINK MALT MINK SILK").lost) == "MINK SILK"
