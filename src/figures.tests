test "each mood has its own face, and so has each size of mouthful" {
  moods: List<Mood> = [:calm, :worried, :shouting, :glad, :chewing(1), :chewing(2), :chewing(3)]
  looks = looks_of(each(0..24), is_old_woman: each(false, true))
  expect Set.of(moods.map(mood => head(1, looks, mood).into_text())).size == moods.size
}

test "no two villagers look the same" {
  faces = List.filled_by(24, corner => head(1, looks_of(corner, false), :calm).into_text())
  expect Set.of(faces).size == 24
}

test "the pot changes when it stops, and a spoon when it's filled" {
  expect pot(1, is_cooking: true).text() != pot(1, is_cooking: false).text()
  expect spoon(1, is_full: true).text() != spoon(1, is_full: false).text()
}

test "roofs and bubbles carry their words" {
  expect roof(1, 0, "A3").text().contains("aria-label='A3'")
  expect bubble(1, "Stop!", xy(0, 200)).text().contains("aria-label='Stop!'")
}
