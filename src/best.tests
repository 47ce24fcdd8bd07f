import ./builder
import ./model { Model }
import ./samples { after, eat, lane, tell, village_of }

fn win_opening(village: Village) -> Win? { win(village, rules.opening(village)) }

test "a villager who is chewing is saved too, and so are those whom no street leads to" {
  expect win_opening(village_of("ABCDE", pot: 'D'))
    == Win { saved: 23, plan: [eat('C'), eat('E'), tell('B'), tell('C'), tell('D')] }
  expect win_opening(village_of("ABCDE", pot: 'D', chewing_time: 4))?.saved == 23
}

test "a finished game needs no moves, or has none that help" {
  won = after(lane(), [eat('C'), tell('B'), tell('C'), tell('D')])
  expect win(lane(), won) == Win { saved: 23, plan: [] }
  expect win(lane(), after(lane(), [:wait])) is none
}

test "a win is found only if it saves as many as were asked for" {
  place = builder.build(3)
  expect win(place, rules.opening(place), at_least: 14) == win_opening(place)
  expect win(place, rules.opening(place), at_least: 15) is none
}

fn expect_model_agrees(place: Village, moves: [Move]) {
  plain = model.after(place, moves) else panic("the moves are allowed")
  expect win(place, after(place, moves))
    == plain.best_win().map(((saved, plan)) => Win { saved, plan })
}

test "the best win is the model's, from the opening of a small village" {
  expect_model_agrees(samples.scribbled(each(0..40)), [])
}

test "the best win is the model's, after any moves in a small village" {
  seed = each(0..30)
  place = samples.scribbled(seed)
  moves = samples.wandering_moves(place, seed)
  expect_model_agrees(place, moves.first_items(1 + seed % 5))
}

test "the best win is the model's, late in a seeded village" {
  place = builder.build(each(0..10))
  moves = samples.winning_moves(place)
  expect_model_agrees(place, moves[..moves.size - 5])
}
