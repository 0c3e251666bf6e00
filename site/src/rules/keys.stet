// A puzzle's key is its cousins in order, such as "COLD-CORD-WARM". It names the puzzle in the
// album and in links. Keys stay as text, since the tin goes through a thousand dailies' at a time.
import ./puzzle { fewest_cousins, most_cousins, read_cousins }
import ./words { Word, has_no_repeats }

pub fn key_of(cousins: [Word]) -> Text { cousins.map(word => word.text).join("-") }

// Returns none unless the text is a family's key, written just as `key_of` writes it. Whether the
// cousins can be joined would take a search.
pub fn cousins_in(text: Str) -> List<Word>? {
  claim if result is some(cousins) { cousins.size >= fewest_cousins and has_no_repeats(cousins) }

  cousins = read_cousins(text) catch _ { return none }
  if not fewest_cousins <= cousins.size <= most_cousins { return none }
  if key_of(cousins) == text { cousins } else { none }
}

pub fn is_key(text: Str) -> Bool { cousins_in(text) is not none }

// Names a set of cousins, whatever order they come in.
pub fn set_key(cousins: [Word]) -> Text { cousins.map(word => word.text).sorted().join("-") }

pub proof fn order_does_not_matter(cousins: [Word], reordered: [Word]) {
  require is_permutation(cousins, reordered)
  claim set_key(cousins) == set_key(reordered)
}

// The `set_key` of this key's cousins.
pub fn sorted_key(key: Str) -> Text { spellings_in(key).sorted().join("-") }

// The key of the same cousins, with this many moved from the front to the back.
pub fn rotated(key: Str, places: Int) -> Text {
  spellings = spellings_in(key)
  (spellings[places..] + spellings[..places]).join("-")
}

// The key as it's shown, such as "COLD CORD WARM".
pub fn spaced(key: Str) -> Text { key.replace("-", " ") }

pub fn spellings_in(key: Str) -> List<Str> { key.split('-').list() }
