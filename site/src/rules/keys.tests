import ./helpers { list }

test "a key is read back as its cousins, and shown with spaces" {
  cousins = list("WARM COLD CORD")
  expect key_of(cousins) == "WARM-COLD-CORD" and cousins_in("WARM-COLD-CORD") == cousins
  expect spaced("WARM-COLD-CORD") == "WARM COLD CORD"
}

test "a set's key is the same from its words and from any of its puzzles' keys" {
  expect set_key(list("WARM COLD CORD")) == "COLD-CORD-WARM"
  expect sorted_key(each("WARM-COLD-CORD", "CORD-COLD-WARM")) == "COLD-CORD-WARM"
}

test rotated {
  "COLD-CORD-WARM", 0 => "COLD-CORD-WARM"
  "COLD-CORD-WARM", 1 => "CORD-WARM-COLD"
  "COLD-CORD-WARM", 2 => "WARM-COLD-CORD"
}
