// The built-in words, and what it means for one to be a slip of another.

pub const word_size = 4

const everyday_text: Str = embed "everyday.txt"
const rare_text: Str = embed "rare.txt"
const everyday_spellings: List<Text> = sorted_words(everyday_text)
const all_spellings: List<Text> = sorted_words("{everyday_text} {rare_text}")

fn sorted_words(text: Str) -> List<Text> { text.words().list().map(word => Text(word)).sorted() }

// The only way to get a Word is to find it in the built-in lists.
pub type Word { pub readonly text: Text }
  claim is_four_capitals(@text) and all_spellings.has(@text)

fn is_four_capitals(text: Str) -> Bool {
  text.size == word_size and text.bytes.all(letter => letter is 'A'..='Z')
}

// Capitals and the spaces around the word don't matter.
pub fn find(typed: Str) -> Word? {
  claim if result is some(word) { word.text == typed.trim().upper_ascii() }
  claim every word: Word {
    if word.text == typed.trim().upper_ascii() { result == word }
  }

  text = typed.trim().upper_ascii()
  if not is_four_capitals(text) or not all_spellings.has(text) { return none }
  Word { text }
}

// Targets and hints keep to these, so that nobody needs a crossword habit to meet them.
pub fn everyday() -> List<Word> { all().filter(word => word.is_everyday()) }

pub fn all() -> List<Word> {
  var found = List<Word>()
  for text in all_spellings {
    if is_four_capitals(text) { found.push(Word { text }) }
  }

  found
}

pub fn Word.is_everyday(self) -> Bool {
  at = everyday_spellings.partition_point(spelling => spelling < @text)
  everyday_spellings.get(at) == @text
}

pub spec fn has_no_repeats(words: [Word]) -> Bool {
  every later in 0..words.size {
    every earlier in 0..later { words[earlier] != words[later] }
  }
}

pub proof fn same_words_same_size(a: [Word], b: [Word]) {
  require has_no_repeats(a) and has_no_repeats(b)
  require every word in a { b.has(word) }
  require every word in b { a.has(word) }
  claim a.size == b.size

  pigeonhole(a, word => word, b)
  pigeonhole(b, word => word, a)
}

// The rule for a link, as the brief gives it: exactly one letter differs.
pub spec fn differs_by_one_letter(a: Word, b: Word) -> Bool {
  any changed in 0..word_size {
    every at in 0..word_size { (a.text[at] != b.text[at]) == (at == changed) }
  }
}

pub fn is_slip(a: Word, b: Word) -> Bool {
  claim result == differs_by_one_letter(a, b)

  distance(a, b) == 1
}

// The number of places where the two words have different letters.
pub fn distance(a: Word, b: Word) -> Int {
  differs(a, b, 0) + differs(a, b, 1) + differs(a, b, 2) + differs(a, b, 3)
}

fn differs(a: Word, b: Word, at: Int) -> Int {
  if a.text[at] == b.text[at] { 0 } else { 1 }
}

// Returns the place of the one letter that changed, or none if the words aren't a slip apart.
pub fn changed_place(a: Word, b: Word) -> Int? {
  claim (result is not none) == differs_by_one_letter(a, b)
  claim if result is some(at) { 0 <= at < word_size and a.text[at] != b.text[at] }

  if not is_slip(a, b) { return none }
  for at in 0..word_size {
    if a.text[at] != b.text[at] { return at }
  }

  none
}

pub fn Word.letter(self, at: Int) -> Text { "{Char(@text[at])}" }

// The word with a gap for one letter, such as MI_K.
pub fn Word.with_gap(self, at: Int) -> Text { "{@text[..at]}_{@text[at + 1..]}" }
