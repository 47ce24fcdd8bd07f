import ./samples { after, eat, tell, village_of }

fn town() -> Village { village_of("ABCDE AGHC CJ DJK", pot: 'D', chewing_time: 3) }

test "the map shows streets, the word, full mouths and porridge" {
  drawing = draw(town(), after(town(), [eat('C'), tell('B'), tell('C')]))
  expect drawing.lines()[..4] == [
    `    A3 ------ B3 ---- *(C3) ---- POT       ~~~~       F3`,
    `    |                /     \`,
    `    |             /           \`,
    `    G3 ------ H3        I3       ~~~~      ~~~~       L3`,
  ]
}

test "the summary says who can listen, who chews and who is in danger" {
  expect summary(town(), after(town(), [eat('C')])) == """
    Old Agnes can tell: B G
    Chewing: C for 3 turns
    Buried this turn unless they eat: E J
    Free spoons: 1
    """
  expect summary(town(), after(town(), [eat('C'), tell('B'), tell('C')])) == """
    Cleo has the word, but can't speak.
    Chewing: C for 1 turn
    Free spoons: 1
    """
}
