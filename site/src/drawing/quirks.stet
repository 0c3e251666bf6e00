// The small irregularities that make the album look handmade. Each comes from a card's word, so a
// card keeps its tilt and its stains wherever it moves.
import random
import ../rules/words { Word }

// A number from -1 to 1. Different `which` numbers give unrelated answers.
pub fn wobble(word: Word, which: Int) -> F64 {
  var rng = generator(word, which)
  rng.float() * 2.0 - 1.0
}

// A number from 0 up to, but not including, `count`.
pub fn pick(word: Word, which: Int, count: Int) -> Int {
  var rng = generator(word, which)
  rng.below(count)
}

fn generator(word: Word, which: Int) -> random.Rng {
  random.stream(word.text.bytes.be32(0) else panic("a word has four letters"), which)
}
