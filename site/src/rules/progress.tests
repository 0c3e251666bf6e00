import ./helpers { list, spelled }

const brief = "MALT SALT MILK MINT SILT"

fn best_after(boards: [Str]) -> Text? {
  var attempt = Attempt {}
  for lost in boards {
    attempt.record(Board(list(brief), lost: list(lost)), Help {})
  }

  spelled((try attempt.best_family(list(brief))).lost_cards())
}

test "the best tree is the smallest that was ever finished" {
  expect best_after(["MINK"]) is none
  expect best_after(["MINK SILK", "MINK SILK PINK", "MINK", ""]) == "SILK MINK"
  expect best_after(["MINK SILK", "MILT", "MINK SILK"]) == "MILT"
}

test "saved words that break the rules aren't believed" {
  attempt = Attempt { lost: ["MINK", "XXXX", "MINK", "MALT", ""], best: ["MINK"] }
  expect spelled(attempt.board(list(brief)).lost) == "MINK"
  expect attempt.best_family(list(brief)) is none
}
