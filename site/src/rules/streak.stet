// How many days in a row the player has kept.
import time { Date }

// The number of kept days in a row that end today, or yesterday if today isn't kept.
pub fn streak_on(today: Date, kept: Set<Date>) -> Int {
  spec last = if kept.has(today) { 0 } else { 1 }
  claim result >= 0
  claim every days_ago in last..last + result { was_kept(kept, today, days_ago) }
  claim not was_kept(kept, today, last + result)

  latest = if kept.has(today) { 0 } else { 1 }
  var days_ago = latest
  while was_kept(kept, today, days_ago) { days_ago += 1 }
  days_ago - latest
}

fn was_kept(kept: Set<Date>, today: Date, days_ago: Int) -> Bool {
  today.plus_days(-days_ago) is some(date) and kept.has(date)
}
