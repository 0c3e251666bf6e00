test "every capital has pen strokes of its own" {
  drawn = "ABCDEFGHIJKLMNOPQRSTUVWXYZ".bytes.map(letter => Text(strokes(letter)))
  expect Set.of(drawn).size == 26 and not drawn.has("")
}
