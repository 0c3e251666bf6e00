// The puzzles that have been played, and have no other place in the tin.
import time { Date }
import ./daily
import ./progress { Progress }
import ./puzzle { is_key }
import ./recipes { number_of }

// The leaves' keys. Words are all of one length, so this is the order of their cousins too.
pub fn leaves_in(album: Progress, today: Date) -> List<Text> {
  require today >= daily.first_day

  dailies = daily.keys_through(today)
  album.attempts.keys()
    .filter(key => not dailies.has(key) and number_of(key) is none and is_key(key))
    .sorted()
}
