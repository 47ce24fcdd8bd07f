import ./model
import ./samples { after, eat, game_of, lane, tell, village_of }

test "each turn makes one panel, and orders wait for their turn's end" {
  moves = [eat('C'), tell('B'), :wait, eat('C')]
  game = game_of(lane(), moves)
  expect game.panels.map(panel => panel.moves) == [[], [eat('C'), tell('B')], [:wait]]
  expect game.panels[2].position == after(lane(), moves[..3])
  expect game.position() == after(lane(), moves)
  expect game.turn() == 3
}

test "a refused move takes back the ones that came with it" {
  var game = Game.new(lane())
  expect game.make([eat('C'), tell('B'), tell('D')]) fails :no_street(1, 3)
  expect game == Game.new(lane())
}

test "undo takes back the orders, and then a turn at a time" {
  var game = game_of(lane(), [eat('C'), tell('B'), :wait, eat('C')])
  expect game.undo() and game == game_of(lane(), [eat('C'), tell('B'), :wait])
  expect game.undo() and game == game_of(lane(), [eat('C'), tell('B')])
  expect game.undo() and game == Game.new(lane())
  expect not game.undo()
}

test "a loss misses the rescue, a win below par misses par, and no other game misses anything" {
  place = village_of("ABCDE", pot: 'D')
  to_pot = [eat('C'), tell('B'), tell('C'), tell('D')]
  expect game_of(place, [:wait]).missed_goal() == :rescue
  expect game_of(place, to_pot).missed_goal() == :par
  expect game_of(place, [eat('E')] + to_pot).missed_goal() is none
  expect game_of(place, to_pot[..each(0..4)]).missed_goal() is none
}

test "the last rescue can be just before the loss" {
  game = game_of(lane(), [eat('C'), tell('B'), tell('C'), :wait])
  expect game.last_chance(:rescue) == LastChance { goal: :rescue, panel: 2, plan: [tell('D')] }
}

test "the last rescue can be well before the loss" {
  // Once H is buried, B, C and D all need a spoon until the word comes, and there are only two.
  place = village_of("AGMNOPBCDE EH HB HC", pot: 'E')
  game = game_of(place, [eat('D'), :wait, eat('B'), :wait])
  expect game.position().is_lost() and solver.solve(place, game.panels[1].position) is none
  expect game.last_chance(:rescue)?.panel == 0
}

test "a hopeless village has no rescue" {
  expect Game.new(village_of("AB CD", pot: 'D')).last_chance(:rescue) is none
}

test "par is the most that the model can save, or 0 if it can't win" {
  place = samples.scribbled(each(40..60))
  expect Game.new(place).par == (model.Model.new(place).best_win()?.0 else 0)
}

test "the last chance for par is the last panel from which the model can save that many" {
  var shortfalls = 0
  for seed in 0..30 {
    place = samples.scribbled(seed)
    moves = samples.wandering_moves(place, seed)
    game = game_of(place, moves + (solver.solve(place, after(place, moves)) else continue))
    chance = game.last_chance(:par) else panic("the village can be won")
    expect chance.goal == :par
    var plain = model.Model.new(place)
    for number, panel in game.panels {
      for move in panel.moves { expect plain.make(move) }
      if number < chance.panel { continue }
      (saved, plan) = plain.best_win() else panic("the game was won from here")
      expect if number == chance.panel {
        saved == game.par and plan == chance.plan
      } else {
        saved < game.par
      }
    }

    expect game.is_won_at_par() == (plain.unburied().size == game.par)
    shortfalls += Int(not game.is_won_at_par())
  }

  expect shortfalls >= 5
}
