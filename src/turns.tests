import ./samples { at, eat, tell }

test "a tell or a wait ends a turn, and an order to eat doesn't" {
  moves = [eat('C'), eat('E'), tell('B'), :wait, eat('C')]
  expect split(moves) == [[eat('C'), eat('E'), tell('B')], [:wait]]
  expect first(moves) == [eat('C'), eat('E'), tell('B')]
  expect split([eat('C')]).is_empty()
}

test "a turn names its eaters in order, and then its listener" {
  turn: Turn = [eat('E'), eat('C'), tell('B')]
  expect eaters(turn) == [at('E'), at('C')]
  expect named_in(turn) == [at('E'), at('C'), at('B')]
  expect named_in([:wait]).is_empty()
}
