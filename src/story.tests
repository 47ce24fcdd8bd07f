import ./samples { eat, game_of, lane, tell, village_of }

test "each turn has a caption" {
  place = village_of("ABCDE", pot: 'D')
  game = game_of(place, [
    eat('C'),
    eat('E'),
    :wait,
    tell('B'),
    eat('C'),
    tell('C'),
    :wait,
    eat('C'),
    :wait,
    :wait,
    tell('D'),
  ])
  expect List.filled_by(game.panels.size, number => caption(game, number)) == [
    "The pot boils over! Only Old Agnes knows the word.",
    "Cleo and Elsa tuck in. Old Agnes waits.",
    "Old Agnes tells Bram.",
    "Cleo tucks in. Bram tells Cleo.",
    "Cleo swallows at last.",
    "Cleo tucks in. Cleo has the word, and a mouthful.",
    "Cleo swallows at last.",
    "Cleo tells the pot.",
  ]
}

test "each outcome has its ending" {
  start = [eat('C'), tell('B'), tell('C')]
  expect ending(game_of(lane(), start)) is none
  expect ending(game_of(lane(), start + [tell('D')])) == "The pot stops. Nobody wants supper."
  expect ending(game_of(lane(), start + [:wait])) == "The porridge swallows Cleo, word and all."
  expect ending(game_of(lane(), [tell('B')])) == "Bram has the word, but no way to the pot."
}
