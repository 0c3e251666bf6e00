// The puzzle that each date has.
import time { Date }

pub const first_day = Date { year: 2027, month: 1, day: 1 }

// A line for each date from the first. They're listed, and not dealt by the page, so that none has
// to be searched for, and so that a new word in the dictionary can't change a date's cousins.
const dailies_text: Str = embed "dailies.txt"
const dailies: List<Text> = dailies_text.lines().map(line => Text(line))

// The key of the date's puzzle. The list is a whole number of weeks, so it can start again when it
// runs out. The cousins then move up a place, which gives the player a clean page.
pub fn key_for(date: Date) -> Text {
  require date >= first_day

  days = time.days_between(first_day, date)
  cousins = dailies[days % dailies.size].split('-').list()
  first = days / dailies.size % cousins.size
  (cousins[first..] + cousins[..first]).join("-")
}
