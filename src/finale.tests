import ./builder
import ./comic { page_of }
import ./model
import ./readback
import ./rules { Move }
import ./samples { eat, game_of, lane, tell }
import ./solver
import ./svg

test "a lost game's last panel and close-up show its holder as they are, however it was lost" {
  var states = Set<(Bool, Bool)>()
  for seed in 0..60 {
    place = samples.scribbled(seed)
    if solver.solve(place, rules.opening(place)) is none { continue }
    moves = samples.losing_moves(place, seed)
    last = model.after(place, moves) else panic("the moves are allowed")
    [panel, close_up] = page_of(game_of(place, moves), seed).insets.last_items(2)
      else panic("a finished game has a close-up")
    readback.expect_speech(panel.picture, last, last.word)
    _ = readback.expect_close_up(close_up.picture, last, last.word)
    states.add((last.flooded.has(last.word), last.is_full(last.word)))
  }

  // The holder has been buried, chewing, and neither.
  expect states.size == 3
}

test "nobody is eating in the close-up of a win that ends with both spoons free" {
  place = builder.build(3)
  game = game_of(place, samples.winning_moves(place))
  expect game.position().free_spoons() == 2
  expect readback.full_mouths(page_of(game, 3).insets[game.panels.size].picture) == 0
}

test "a won game's close-up shows its eaters as they are, whether buried, chewing or done" {
  set_time_limit(120s)
  var states = Set<(Bool, Bool)>()
  for seed in 0..60 {
    place = if seed < 30 { builder.build(seed) } else { samples.scribbled(seed) }
    if solver.solve(place, rules.opening(place)) is none { continue }
    moves = samples.greedy_moves(place)
    turns = model.turns_of(place, moves)
    [before, last] = turns.last_items(2) else panic("a win takes a turn")
    close_up = page_of(game_of(place, moves), seed).insets[turns.size].picture
    for corner in readback.expect_close_up(close_up, last, before.word) {
      expect moves.has(:eat(corner)) and corner != before.word
      states.add((last.flooded.has(corner), last.is_full(corner)))
    }
  }

  expect states.size == 3
}

test "the longest row of roofs fits a narrow close-up or a wide one, at par or below" {
  place = samples.village_of("ABCDE", pot: 'D', chewing_time: each(2, 3))
  var moves = each<List<Move>>([eat('C'), eat('E')], [eat('C')]) + [tell('B'), tell('C')]
  if place.chewing_times[2] == 3 { moves.push(:wait) }
  moves.push(tell('D'))
  turns = model.turns_of(place, moves)
  sheet = page_of(game_of(place, moves), 5)
  readback.expect_score(sheet.insets[turns.size], turns[turns.size - 1], par: 23)
}

test "a loss has no score" {
  lines = svg.lines_of(comic.draw(game_of(lane(), [:wait]), 5))
  expect not lines.any(line => line.starts_with("Saved") or line == "Par!")
}
