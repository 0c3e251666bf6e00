// The puzzle that each date has.
import time { Date }
import ./keys { rotated, set_key, sorted_key }
import ./recipes { Recipe }
import ./words { Word }

pub const first_day = Date { year: 2027, month: 1, day: 1 }

// A line for each date from the first. They're listed, and not dealt by the page, so that none has
// to be searched for, and so that a new word in the dictionary can't change a date's cousins.
const dailies_text: Str = embed "dailies.txt"
const dailies: List<Text> = dailies_text.lines().map(line => Text(line))
const cousin_count = 5
const cycle_days = dailies.size * cousin_count

// The key of the date's puzzle. The list is a whole number of weeks, so it can start again when it
// runs out. The cousins then move up a place, which gives the player a clean page.
pub fn key_for(date: Date) -> Text {
  require date >= first_day

  key_after(time.days_between(first_day, date))
}

// The keys of every daily up to today's.
pub fn keys_through(today: Date) -> Set<Text> {
  require today >= first_day
  claim every key: Text { result.has(key) == has_come(key, today) }

  // Once each cousin has come first, the dailies only repeat.
  count = min(time.days_between(first_day, today) + 1, cycle_days)
  keys = List.filled_by(count, days => key_after(days))
  prove every days in 0..=time.days_between(first_day, today) { keys.has(key_after(days)) } by {
    repeats(days)
  }

  Set.of(keys)
}

// True if this is the key of today's daily, or of an earlier one.
pub spec fn has_come(key: Str, today: Date) -> Bool {
  any days in 0..=time.days_between(first_day, today) { key_after(days) == key }
}

proof fn repeats(days: Int) {
  require 0 <= days <= 7_000_000
  claim key_after(days) == key_after(days % cycle_days)
}

fn key_after(days: Int) -> Text {
  rotated(dailies[days % dailies.size], days / dailies.size % cousin_count)
}

// What the date's target comes to, without a search: 3 on Mondays, up to 9 on Sundays.
pub fn target_for(date: Date) -> Int { date.weekday() + 2 }

// True if these are the date's cousins, in any order.
pub fn has_cousins(date: Date, cousins: [Word]) -> Bool {
  require date >= first_day

  sorted_key(key_for(date)) == set_key(cousins)
}

pub fn recipe_on(date: Date) -> Recipe {
  require date >= first_day

  Recipe {
    title: "{date.day} {time.month_names[date.month - 1]} {date.year}",
    key: key_for(date),
    target: target_for(date),
    before: "The kitchen calendar says to use up the",
    after: "before the day is out.",
  }
}

// The date that an address asks for, or none if that has no recipe yet, or isn't a date.
pub fn date_asked(asked: Str, today: Date) -> Date? {
  require today >= first_day
  claim if result is some(date) { first_day <= date <= today }
  claim if asked == "today" { result == today }
  claim if Date.parse(asked) is some(date) and first_day <= date <= today { result == date }
  claim if result is some(date) { asked == "today" or Date.parse(asked) == date }

  if asked == "today" { return today }
  date = try Date.parse(asked)
  if first_day <= date <= today { date } else { none }
}

// Up to six days before today, the latest first.
pub fn days_before(today: Date) -> List<Date> {
  claim every date in result { first_day <= date < today }

  [1, 2, 3, 4, 5, 6].filter_map(days => today.plus_days(-days)).filter(date => date >= first_day)
}
