fn written(text: Str, room: F64) -> Text {
  var pen = Pen.new(1, shake: 1)
  write_within(edit pen, text, xy(0, 0), room, Style { height: 40 })
  pen.finish().into_text()
}

test "every letter and digit has its own strokes" {
  alphabet = "abcdefghijklmnopqrstuvwxyz0123456789.,:!?-"
  expect Set.of(glyphs(alphabet).map(((_, path)) => Text(path))).size == alphabet.size
}

test "a line is labelled with its words, for those who can't see it" {
  expect written("Stop!", room: 1000).contains("aria-label='Stop!'")
}

test "a line shrinks only if it has to" {
  expect width_of("LL", 20) == 28.5
  expect written("LL", room: 1000).contains("scale(2.00)")
  expect written("LL", room: 28.5).contains("scale(1.00)")
}
