import ./model { Model }
import ./samples { at, eat, lane, tell, village_of }

fn is_rushed(village: Village) -> Bool {
  can_be_rushed(village, [village.old_woman], distances_to(village.pot, village.neighbours))
}

// Tries every way to pass the word in the model, with nobody eating, for a number of turns.
fn wins_hungry(game: Model, turns: Int) -> Bool {
  game.is_won()
    or (turns > 0 and model.all_moves().any(move => {
      var next = copy game
      move is not :eat(_) and next.make(move) and wins_hungry(next, turns - 1)
    }))
}

test "a seeded village is won in the model, but not without eating" {
  place = build(each(Int.min_value(), -1, 0, 1, 2, 3, 4, 5, 6, 7, Int.max_value()))
  plan = solver.solve(place, opening(place)) else panic("the village can't be won")
  var game = Model.new(place)
  expect not wins_hungry(game, corner_count)
  for move in plan { expect game.make(move) }
  expect game.is_won()
  expect eating_messengers(plan) >= 2
}

test "the old woman lives at the edge, and streets join nearby corners without crossing" {
  place = build(each(0..20))
  expect village.column_of(place.old_woman) == 0
  for from, neighbours in place.neighbours {
    for to in neighbours {
      (left, right) = (village.column_of(from), village.column_of(to))
      (top, bottom) = (village.row_of(from), village.row_of(to))
      expect from != to and (left - right).abs() <= 1 and (top - bottom).abs() <= 1
      if left != right and top != bottom {
        expect not place.has_street(corner_at(left, bottom), corner_at(right, top))
      }
    }
  }
}

test "a seed always gives the same village, and another seed gives another" {
  expect build(7) == build(7) and build(7) != build(8)
}

test "a rush wins on a plain lane, but not where the porridge outflanks the messengers" {
  expect is_rushed(lane())

  // Whichever way the word goes, three messengers need a spoon on the third turn.
  expect not is_rushed(village_of("ABCDEFG GLE LJ FJD", pot: 'G'))
}

test "only those who eat and are told count as eating messengers" {
  expect eating_messengers([eat('C'), eat('H'), tell('B'), eat('C'), tell('C')]) == 1
}
