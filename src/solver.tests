import ./model { Model }
import ./samples { after, eat, lane, tell, village_of }

fn solve_opening(village: Village) -> List<Move>? { solve(village, rules.opening(village)) }

test "the pot's neighbour eats, listens, and then speaks" {
  expect solve_opening(lane()) == [eat('C'), tell('B'), tell('C'), tell('D')]
}

test "a slow chewer is waited for" {
  expect solve_opening(village_of("ABCD", pot: 'D', chewing_time: 4))
    == [eat('C'), tell('B'), tell('C'), :wait, :wait, tell('D')]
}

test "a finished game needs no moves, or has none that help" {
  won = after(lane(), [eat('C'), tell('B'), tell('C'), tell('D')])
  expect solve(lane(), won) is some(plan) and plan.is_empty()
  expect solve(lane(), after(lane(), [:wait])) is none
}

// Tries every list of up to `limit` moves on the model.
fn model_wins_within(game: Model, limit: Int) -> Bool {
  if game.is_won() { return true }
  if limit == 0 or game.is_over() { return false }
  model.all_moves().any(move => {
    if move is :eat(corner) | :tell(corner) and corner >= 8 { return false }
    var next = copy game
    next.make(move) and model_wins_within(next, limit - 1)
  })
}

test "a plan wins in the model, and the model has no shorter one" {
  place = samples.scribbled(each(0..25))
  var game = Model.new(place)
  plan = solve_opening(place) else {
    expect not model_wins_within(game, 6)
    return
  }

  expect not model_wins_within(game, plan.size - 1)
  for move in plan { expect game.make(move) }
  expect game.is_won()
}
