test "a line keeps its text and its caret" (before: Text, after: Text) {
  line = Line.new(before + after, before.size)
  expect line.text() == before + after and line.caret() == before.size
  expect line == Line.around_caret(before, after)
}

test "a caret outside the line or inside a character is refused" {
  caret = each(-1, 2, 4, Int.min_value(), Int.max_value())
  expect Line.new("aé", caret) fails InvalidCaret { .. }
}
