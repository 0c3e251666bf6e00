// Makes up a puzzle by playing the story forward: one card is miscopied down to each cousin.
import random
import ./puzzle { Puzzle }
import ./words { Word, is_slip }

const cousin_count = 5
const generations = 4
const least_target = 4

pub fn surprise(seed: Int) -> Puzzle {
  everyday = words.everyday()
  var rng = random.new(seed)
  loop {
    original = everyday[rng.below(everyday.size)]
    var cousins = List<Text>()
    for _ in 0..cousin_count {
      cousins.push(miscopied(original, generations, everyday, edit rng).text)
    }

    // Two cousins may have ended up with the same word, or too close to be a challenge.
    puzzle = Puzzle.try_read(cousins.join(" ")) else continue
    if puzzle.target() >= least_target { return puzzle }
  }
}

// Copies a card this many times over, with a slip each time.
pub fn miscopied(original: Word, slips: Int, pool: [Word], edit rng: random.Rng) -> Word {
  var card = original
  for _ in 0..slips {
    card = rng.choice(pool.filter(word => is_slip(card, word))) else break
  }

  card
}
