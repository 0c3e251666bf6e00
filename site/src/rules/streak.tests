fn date(text: Str) -> Date { Date.parse(text) else panic("{text} isn't a date") }

fn streak(today: Str, kept: Str) -> Int {
  streak_on(date(today), Set.of(kept.words().list().map(text => date(text))))
}

test streak {
  "2027-03-01", ""                                 => 0
  "2027-03-01", "2027-03-01"                       => 1
  "2027-03-02", "2027-03-01"                       => 1
  "2027-03-03", "2027-03-01"                       => 0
  "2027-03-01", "2027-02-28 2027-03-01 2027-02-26" => 2
  "2028-03-01", "2028-02-28 2028-03-01"            => 1
  "2028-01-02", "2028-01-01 2027-12-30 2027-12-31" => 3
  "2027-03-01", "2027-03-02 2027-03-01 2027-03-03" => 1
}
