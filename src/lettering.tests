import ./svg

fn written(text: Str, room: F64) -> Text {
  var pen = Pen.new(1, shake: 1)
  write_within(edit pen, text, xy(0, 0), room, Style { height: 40 })
  pen.finish().into_text()
}

test "every letter and digit has its own strokes" {
  alphabet = "abcdefghijklmnopqrstuvwxyz0123456789.,:!?-"
  expect Set.of(glyphs(alphabet).map(((_, path)) => Text(path))).size == alphabet.size
}

test "a line is labelled with its words, for those who can't see it" {
  expect written("Stop!", room: 1000).contains("aria-label='Stop!'")
}

test "a line shrinks only if it has to" {
  expect width_of("LL", 20) == 28.5
  expect written("LL", room: 1000).contains("scale(2.00)")
  expect written("LL", room: 28.5).contains("scale(1.00)")
}

test "a line is centred on its point, and can be read until something is drawn over it" {
  (blot, is_readable) = each((xy(128, 50), false), (xy(100, 30), false), (xy(140, 50), true))
  var pen = Pen.new(1, shake: 0)
  write(edit pen, "LL", xy(100, 50), Style { height: 40 })
  pen.oval(blot, xy(5, 5), :red, 0)
  picture = svg.picture_of(pen.finish().text())
  [label] = picture.labels else panic("there's one line")
  expect label.at == xy(100, 50) and (label.size - xy(57, 40)).length() < 1
  expect picture.shows(label) == is_readable
}
