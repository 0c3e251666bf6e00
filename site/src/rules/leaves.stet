// The puzzles that have been played, and have no other place in the tin.
import time { Date }
import ./album { Album }
import ./daily
import ./keys { is_key }
import ./recipes { number_of, recipes }

// The leaves' keys. Words are all of one length, so this is the order of their cousins too.
pub fn leaves_in(album: Album, today: Date) -> List<Text> {
  require today >= daily.first_day
  claim every key: Text {
    result.has(key) == (album.attempts.has(key) and is_key(key) and not has_own_place(key, today))
  }

  // They're in alphabetical order, and none is listed twice.
  claim every later in 0..result.size {
    every earlier in 0..later { result[earlier] < result[later] }
  }

  // Only leaves can be thrown away, so no date's daily may ever pass for one once it has come.
  claim every date: Date {
    if daily.first_day <= date <= today { not result.has(daily.key_for(date)) }
  }

  dailies = daily.keys_through(today)
  album.attempts.keys()
    .filter(key => not dailies.has(key) and number_of(key) is none and is_key(key))
    .sorted()
}

spec fn has_own_place(key: Str, today: Date) -> Bool {
  (any recipe in recipes { recipe.key == key }) or daily.has_come(key, today)
}
