import ./model { Model }
import ./samples { at, eat, lane, tell, village_of }

fn is_rushed(village: Village) -> Bool {
  can_be_rushed(village, [village.old_woman], distances_to(village.pot, village.neighbours))
}

// Tries every way to pass the word in the model, with nobody eating, for a number of turns.
fn wins_hungry(game: Model, turns: Int) -> Bool {
  game.is_won()
    or (turns > 0 and model.all_moves().any(move => {
      var next = copy game
      move is not :eat(_) and next.make(move) and wins_hungry(next, turns - 1)
    }))
}

test "a seeded village is won in the model, but not without eating" {
  place = build(each(Int.min_value(), -1, 0, 1, 2, 3, 4, 5, 6, 7, Int.max_value()))
  plan = samples.winning_moves(place)
  var game = Model.new(place)
  expect not wins_hungry(game, corner_count)
  for move in plan { expect game.make(move) }
  expect game.is_won()
  expect eating_messengers(plan) >= 2
}

test "the old woman lives at the edge, and streets join nearby corners without crossing" {
  place = build(each(0..20))
  expect village.column_of(place.old_woman) == 0
  for from, neighbours in place.neighbours {
    for to in neighbours {
      (left, right) = (village.column_of(from), village.column_of(to))
      (top, bottom) = (village.row_of(from), village.row_of(to))
      expect from != to and (left - right).abs() <= 1 and (top - bottom).abs() <= 1
      if left != right and top != bottom {
        expect not place.has_street(corner_at(left, bottom), corner_at(right, top))
      }
    }
  }
}

// Grows every route from the old woman's door by a street at a time, until some reach the pot.
fn shortest_routes(place: Village) -> List<List<Corner>> {
  var routes: List<List<Corner>> = [[place.old_woman]]
  while not routes.is_empty() and not routes.any(route => route.has(place.pot)) {
    routes = routes.flat_map(route => {
      onward = place.neighbours[route[route.size - 1]].filter(next => not route.has(next))
      onward.map(next => route + [next])
    })
  }

  routes.filter(route => route.has(place.pot))
}

fn model_rush_wins(place: Village, route: [Corner]) -> Bool {
  var game = Model.new(place)
  for next in 1..route.size {
    loop {
      for messenger in route[next..] { _ = game.make(:eat(messenger)) }
      if game.make(:tell(route[next])) { break }
      if not game.make(:wait) { return false }
    }
  }

  game.is_won()
}

// These are the promises in README.md and NOTES.md, checked with none of the builder's helpers.
fn expect_puzzle(place: Village) {
  routes = shortest_routes(place)
  expect "AGMS".contains(village.initial(place.old_woman))
  expect routes[0].size - 1 >= 7
  expect Set.of(place.neighbours[place.pot]).size > 2
  expect not routes.any(route => model_rush_wins(place, route))

  plan = samples.winning_moves(place)
  expect model.after(place, plan) is some(end) and end.is_won()
  expect village.all_corners.count(corner => plan.has(:eat(corner)) and plan.has(:tell(corner)))
    >= 2
}

test "in the first hundred villages, the pot is far off, and can't be shut in or rushed" {
  expect_puzzle(build(each(0..100)))
}

test "in any seed's village, the pot is far off, and can't be shut in or rushed" (seed: Int) {
  expect_puzzle(build(seed))
}

test "the builder and the model agree on which of the drawn villages can be rushed" {
  var rng = random.new(1), verdicts = List<Bool>()
  while verdicts.size < 40 {
    place = draw_village(edit rng) else continue
    expect is_rushed(place) == shortest_routes(place).any(route => model_rush_wins(place, route))
    verdicts.push(is_rushed(place))
  }

  expect verdicts.has(true) and verdicts.has(false)
}

test "a seed always gives the same village, and another seed gives another" {
  expect build(7) == build(7) and build(7) != build(8)
}

test "a rush wins on a plain lane, but not where the porridge outflanks the messengers" {
  expect is_rushed(lane())

  // Whichever way the word goes, three messengers need a spoon on the third turn.
  expect not is_rushed(village_of("ABCDEFG GLE LJ FJD", pot: 'G'))
}

test "only those who eat and are told count as eating messengers" {
  expect eating_messengers([eat('C'), eat('H'), tell('B'), eat('C'), tell('C')]) == 1
}

test "a pace changes only the chewing times, and is refused just when the model finds no win" {
  (place, time) = (samples.scribbled(each(0..30)), ChewingTime(each(2..=4)))
  expected = samples.all_chewing_for(place, time)
  if Model.new(expected).best_win() is none {
    expect at_pace(place, time) is none
  } else {
    expect at_pace(place, time) == expected
  }
}

test "a seeded village can be won at every pace, at some or at none, and never without eating" {
  (seed, times) =
    each<(Int, List<Int>)>((3, [2, 3, 4]), (1, [2, 3]), (4, [2]), (68, [3]), (766, []))
  time = ChewingTime(each(2..=4))
  paced = at_pace(build(seed), time)
  expect (paced is not none) == times.has(time)
  if paced is some(place) {
    expect model.after(place, samples.winning_moves(place)) is some(end) and end.is_won()
    expect not wins_hungry(Model.new(place), corner_count)
  }
}
