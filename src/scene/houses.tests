import ../samples { eat, game_of, lane }

test "cheeks bulge for just as long as a villager chews" {
  game = game_of(lane(), [eat('C'), :wait, :wait])
  moods = game.panels.map(panel => mood(lane(), panel.position, 2, has_spoken: false))
  expect moods == [:worried, :chewing(1), :worried]
}
