import ./puzzle { Puzzle }
import ./recipes { recipes }

fn day(days_from_first: Int) -> Date {
  first_day.plus_days(days_from_first) else panic("the calendar is long enough")
}

fn set_of(key: Str) -> List<Text> { key.split('-').list().map(it => Text(it)).sorted() }

// 1 January 2027 is a Friday.
fn expect_fair(days_from_first: Int) {
  key = key_for(day(days_from_first))
  puzzle = Puzzle.read(key)
  expect puzzle.key() == key and puzzle.cousins().size == 5
  expect puzzle.target() == [7, 8, 9, 3, 4, 5, 6][days_from_first % 7]
  expect puzzle.target() == recipe_on(day(days_from_first)).target
  expect puzzle.solution.tree.words().all(word => word.is_everyday())
}

test "every listed daily has five cousins, a tree of everyday words and its weekday's target" {
  set_time_limit(120s)
  weekday = each(0..7)
  for week in 0..dailies.size / 7 { expect_fair(week * 7 + weekday) }
}

test "so do the dates after the list has run out, up to the end of the calendar" {
  expect dailies.size % 7 == 0
  expect_fair(each(1001, 1002, 2001, 2002, 3500, 4321, 5005, 2_912_077))
}

test "no set of cousins comes twice in the first 1,000 days, or is a recipe's" {
  var sets = Set.of(recipes.map(recipe => set_of(recipe.key)))
  for days in 0..1000 { expect sets.add(set_of(key_for(day(days)))) }
}

test "cousins who come round again are in another order, so their cards start afresh" {
  expect Set.of(List.filled_by(5005, days => key_for(day(days)))).size == 5005
}

// Saved cards are filed under a daily's cousins, so changing a date's would strand them.
test "the dates keep the puzzles that they were first given" {
  var checksum = 0
  for days in 0..1001 {
    for byte in key_for(day(days)).bytes { checksum = (checksum * 31 + byte) % 1_000_000_007 }
  }

  expect key_for(day(59)) == "REAR-HEAR-NEWT-TEAL-PEAR" and checksum == 930_283_128
}
