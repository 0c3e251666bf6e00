// A set of cousins that can be joined, along with the tree that sets their target.
import ./family { Family }
import ./keys { key_of }
import ./solver { smallest_family }
import ./words { Word, has_no_repeats }

pub const fewest_cousins = 3

// The search takes three times as long for each cousin, and the album has six portraits.
pub const most_cousins = 6

pub type Problem = wrong_count | unknown(Text) | repeated(Word) | unjoinable | nothing_lost

// The target isn't kept as a number. It's counted from this tree each time that it's shown.
pub type Puzzle { pub readonly solution: Family }
  claim fewest_cousins <= @solution.cousins.size <= most_cousins
  // There's something to find.
  claim any card in @solution.tree.cards { not @solution.cousins.has(card.word) }

pub fn Puzzle.cousins(self) -> read List<Word> { @solution.cousins }

pub fn Puzzle.target(self) -> Int {
  claim result == @solution.tree.cards.count(card => not @cousins().has(card.word))
  claim result > 0

  @solution.score()
}

pub fn Puzzle.key(self) -> Text { key_of(@cousins()) }

// The cousins' words may have spaces, commas or hyphens between them.
pub fn Puzzle.read(text: Str) -> Puzzle {
  claim if succeeds { spells(text, result.cousins()) }

  cousins = read_cousins(text)
  if not fewest_cousins <= cousins.size <= most_cousins { fail Problem.wrong_count }

  // Cousins with rare words of their own may be out of reach of the everyday ones.
  solution = smallest_family(cousins, words.everyday())
    else smallest_family(cousins, words.all())
    else fail Problem.unjoinable
  if solution.score() == 0 { fail Problem.nothing_lost }
  Puzzle { solution }
}

pub fn Puzzle.try_read(text: Str) -> Puzzle? {
  claim if result is some(puzzle) { spells(text, puzzle.cousins()) }

  Puzzle.read(text) catch _ { return none }
}

// True if the text has just these words, in this order.
spec fn spells(text: Str, cousins: [Word]) -> Bool {
  spellings = text.replace("-", " ").replace(",", " ").word_list()
  cousins.size == spellings.size
    and every at, cousin in cousins { cousin.text == spellings[at].trim().upper_ascii() }
}

pub fn read_cousins(text: Str) -> List<Word> {
  claim if succeeds { spells(text, result) and has_no_repeats(result) }
  claim every asked: List<Word> {
    if spells(text, asked) and has_no_repeats(asked) { succeeds }
  }

  var cousins = List<Word>()
  spaced = text.replace("-", " ").replace(",", " ")
  for spelling in spaced.words() {
    word = words.find(spelling) else fail Problem.unknown(spelling.upper_ascii())
    if cousins.has(word) { fail Problem.repeated(word) }
    cousins.push(word)
  }

  cousins
}

// A tree that beats the target with the help of rare words, if there is one.
pub fn Puzzle.rare_solution(self) -> Family? {
  claim if result is some(family) { family.cousins == @cousins() and family.score() < @target() }

  family = try smallest_family(@cousins(), words.all())
  if family.score() < @target() { family } else { none }
}

pub table Standing | label: Str {
  over_target      | "All joined"
  on_target        | "On target"
  under_target     | "Target beaten"
}

pub fn Puzzle.standing(self, family: Family) -> Standing { standing_of(family, @target()) }

pub fn standing_of(family: Family, target: Int) -> Standing {
  if family.score() > target { return :over_target }
  if family.score() == target { :on_target } else { :under_target }
}
