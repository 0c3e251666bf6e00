import ./helpers { list, spelled }

const brief = "MALT SALT MILK MINT SILT"

fn best_after(boards: [Str]) -> Text? {
  var attempt = Attempt {}
  for lost in boards {
    attempt.record(Board(list(brief), lost: list(lost)), Help {})
  }

  spelled((try attempt.best_family(list(brief))).lost_cards())
}

test "the best tree is the smallest that was ever finished" {
  expect best_after(["MINK"]) is none
  expect best_after(["MINK SILK", "MINK SILK PINK", "MINK", ""]) == "SILK MINK"
  expect best_after(["MINK SILK", "MILT", "MINK SILK"]) == "MILT"
}

test "saved words that break the rules aren't believed" {
  attempt = Attempt { lost: ["MINK", "XXXX", "MINK", "MALT", ""], best: ["MINK"] }
  expect spelled(attempt.board(list(brief)).lost) == "MINK"
  expect attempt.best_family(list(brief)) is none
}

fn album_of(edition: Str, lost: [Text], best: [Text], help: Help) -> Album {
  Album {
    attempts: Map.of([brief], key => (Text(key), Attempt { lost, best, mark: help })),
    help: Map.of([brief], key => (Text(key), help)),
    edition,
  }
}

test "an album only gives way to another edition that has all that it has" {
  (hinted, looked) =
    (Help { hinted: Set.of(["SILK"]) }, Help { hinted: Set.of(["SILK"]), has_seen_answer: true })
  mine = album_of("", ["MINK"], ["MINK", "SILK"], hinted)
  expect mine.gives_way_to(Album {}) and not mine.gives_way_to(Album { edition: "new" })
  expect mine.gives_way_to(album_of("new", ["MINK", "PINK"], ["MINK", "SILK"], hinted))
  expect mine.gives_way_to(album_of("new", ["MINK"], ["MILT"], looked))
  expect not mine.gives_way_to(album_of("new", ["PINK"], ["MINK", "SILK"], hinted))
  expect not mine.gives_way_to(album_of("new", ["MINK"], [], hinted))
  expect not mine.gives_way_to(album_of("new", ["MINK"], ["MINK", "SILK"], looked))
  expect not mine.gives_way_to(album_of("new", ["MINK"], ["MILT"], Help {}))
}
