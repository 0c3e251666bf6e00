// A move or some help, as a value that can be shown now and saved later.
import time { Date }
import ../rules/album { Album, Snapshot }
import ../rules/board { Board }
import ../rules/help { Help }
import ../rules/puzzle { Puzzle }
import ../rules/words { Word }

pub type Change = move(Puzzle, Snapshot, Board, Date) | help(List<Word>, Help)

// Returns false if the album refuses the move.
pub fn Change.apply(self, edit album: Album) -> Bool {
  match self {
    :move(puzzle, snapshot, board, today) => album.play(puzzle, snapshot, board, today)
    :help(cousins, help) => {
      album.take_help(cousins, help)
      true
    }
  }
}
