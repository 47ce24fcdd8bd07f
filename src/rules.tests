import random
import ./builder
import ./model { Model }
import ./village { ChewingTime }
import ./samples { after, at, lane, village_of }

fn order(letter: u8) -> Move { samples.eat(letter) }
fn pass(letter: u8) -> Move { samples.tell(letter) }

fn buried_letters(position: Position) -> Text {
  var letters = ""
  for corner in 0..corner_count {
    if position.houses[corner].is_buried { letters.add(village.initial(corner)) }
  }

  letters
}

// The pot at D has three neighbours, and the lane from it goes on to F and L.
fn crossroads() -> Village { village_of("ABCDEFL DJ", pot: 'D') }

test "the porridge spreads one street a turn, except where someone eats" {
  expect buried_letters(after(crossroads(), [])) == "D"
  expect buried_letters(after(crossroads(), [order('C'), :wait])) == "DEJ"
  expect buried_letters(after(crossroads(), [order('C'), :wait, :wait])) == "DEFJ"
  expect buried_letters(after(crossroads(), [order('C'), :wait, :wait, :wait])) == "CDEFJL"
}

test "an eater can listen at once, and can speak when the chewing time is over" {
  time = each(2..=4)
  street = village_of("ABCD", pot: 'D', chewing_time: ChewingTime(time))
  var moves: List<Move> = [order('C'), pass('B'), pass('C')]
  for _ in 2..time {
    expect after(street, moves + [pass('D')]) fails :mouth_full(2)
    moves.push(:wait)
  }

  expect after(street, moves + [pass('D')]).outcome == :won
  expect after(street, moves + [:wait]).outcome == :smothered
  expect after(street, moves + [order('C'), pass('D')]) fails :mouth_full(2)
}

test "the pot stops before the porridge spreads again" {
  won = after(crossroads(), [order('C'), pass('B'), pass('C'), pass('D')])
  expect won.outcome == :won and buried_letters(won) == "DEFJ"
}

test "a spoon is free again when its eater has swallowed" {
  both = [order('C'), order('E')]
  expect after(crossroads(), both + [order('J')]) fails :no_spoon
  expect after(crossroads(), both + [:wait]).free_spoons() == 0
  expect after(crossroads(), both + [:wait, :wait]).free_spoons() == 2
}

test "each forbidden move is refused with its reason" {
  expect after(lane(), [order('D')]) fails :pot_cannot_eat
  expect after(lane(), [order('B')]) fails :nothing_to_eat(1)
  expect after(lane(), [order('C'), order('C')]) fails :mouth_full(2)
  expect after(lane(), [pass('C')]) fails :no_street(0, 2)
  expect after(lane(), [pass('A')]) fails :no_street(0, 0)
  expect after(lane(), [:wait, :wait]) fails :game_over
  expect after(crossroads(), [order('C'), :wait, order('E')]) fails :buried(4)
  expect after(village_of("ABCD BHD", pot: 'D'), [order('C'), pass('B'), pass('H')]) fails :buried(
    7
  )
}

test "the game is lost when the last route is buried" {
  expect after(lane(), [pass('B')]).outcome == :cut_off
  expect opening(village_of("AB CD", pot: 'D')).outcome == :cut_off
  expect after(village_of("ABCD AGHIJD", pot: 'D'), [order('J'), :wait]).outcome == :playing
}

// Offers every move to both the rules and the model, and returns where the allowed ones lead.
fn compare_moves(place: Village, position: Position, plain: Model) -> List<(Position, Model)> {
  var allowed = List<(Position, Model)>()
  for move in model.all_moves() {
    var expected = copy plain
    is_allowed = expected.make(move)
    next = step(place, position, move) catch _ {
      expect not is_allowed
      continue
    }

    expect is_allowed
    expected.expect_same(next)
    allowed.push((next, expected))
  }

  allowed
}

test "every move is judged as the model judges it, all through a random game" (seed: Int) {
  place = samples.scribbled(seed)
  var position = opening(place), plain = Model.new(place), rng = random.new(seed)
  for _ in 0..20 {
    chosen = rng.choice(compare_moves(place, position, plain)) else return
    position = chosen.0
    plain = chosen.1
  }
}

test "every move is judged as the model judges it, in a seeded village" {
  seed = each(0..16)
  place = builder.build(seed)
  for moves in [samples.winning_moves(place), samples.losing_moves(place, seed)] {
    var position = opening(place), plain = Model.new(place)
    for move in moves {
      _ = compare_moves(place, position, plain)
      position = step(place, position, move)
      expect plain.make(move)
    }

    expect compare_moves(place, position, plain).is_empty()
  }
}
