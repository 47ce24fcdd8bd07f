import ./samples { eat, lane, tell }

test "a turn can be typed in several ways" {
  line = each("eat b h tell c", "EAT B, EAT H, TELL C", " eat  Bram,Hans\ttell cleo ")
  expect parse(lane(), line) == [eat('B'), eat('H'), tell('C')]
}

test "a line may be only part of a turn" {
  expect parse(lane(), "eat c") == [eat('C')]
  expect parse(lane(), "tell pot") == [tell('D')]
  expect parse(lane(), "wait") == [:wait]
  expect parse(lane(), " ").is_empty()
}

test "each mistake is named" {
  expect parse(lane(), each("run", "b tell c")) fails :not_a_move
  expect parse(lane(), each("eat", "tell", "eat tell c")) fails :nobody_named
  expect parse(lane(), "tell zed") fails :nobody_called("zed")
  expect parse(
    lane(),
    each("tell b eat c", "tell b c", "wait wait", "wait b", "wait twice"),
  ) fails :turn_has_ended
}

test "a formatted plan reads back the same" (moves: List<Move>) {
  plan = moves + [:wait]
  expect format_turns(lane(), plan).flat_map(line => parse(lane(), line)) == plan
}

test "any line is parsed or refused" (line: Text) {
  _ = parse(lane(), line) catch _ {}
}

test "whatever the game calls someone can be typed back, in a list too" {
  place = Village { ..lane(), old_woman: each(0, 6, 12, 18) }
  for first in 0..24 {
    expect parse(place, "tell {place.name(first)}") == [:tell(first)]
    for second in 0..24 {
      line = "eat {place.name(first)} {place.name(second)}, wait"
      expect parse(place, line) == [:eat(first), :eat(second), :wait]
    }
  }
}

test "a word that names nobody is the mistake, wherever it is among the names" {
  (verb, before, after) =
    (each("eat", "tell"), each("", "b", "old agnes"), each("", "c", "the pot"))
  expect parse(lane(), "{verb} {before} zed {after}") fails :nobody_called("zed")
}
