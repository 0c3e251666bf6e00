import random
import ./board { Board }
import ./model { are_neighbors }
import ./words { Word }

pub fn word(text: Str) -> Word { words.find(text) else panic("{text} isn't a built-in word") }

pub fn list(text: Str) -> List<Word> { text.words().list().map(spelling => word(spelling)) }

pub fn spelled(found: [Word]) -> Text { found.map(it => it.text).join(" ") }

// Writes cards as an aimless player would, and takes one out now and then.
pub fn meddle(edit board: Board, pool: [Word], moves: Int, edit rng: random.Rng) {
  for _ in 0..moves {
    card = rng.choice(board.cards()) else panic("there are cousins")
    if rng.below(5) == 0 {
      board.remove(card)
    } else if rng.choice(pool.filter(it => are_neighbors(card, it) and not board.has(it)))
        is some(next) {
      board.add(next)
    }
  }
}
