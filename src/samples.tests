// Small villages that are drawn by hand, and games to play, for the tests of every module.
import random
import ./best
import ./driver
import ./game { Game }
import ./model
import ./rules { Move, Position }
import ./solver
import ./village { ChewingTime, Corner, Street, Village, corner_count }

// A generated test picks among a few seeded villages, and varies what is played in them.
pub type SmallSeed = Int where 0 <= it < 8

pub fn at(letter: u8) -> Corner { letter - 'A' }

// Each word of `roads` is a run of corners, so "ABC BH" has the streets A-B, B-C and B-H. The old
// woman lives at A.
pub fn village_of(roads: Str, pot: u8, chewing_time: ChewingTime = 2) -> Village {
  var streets = List<Street>()
  for road in roads.words() {
    for i in 1..road.size {
      streets.push(Street { from: at(road[i - 1]), to: at(road[i]) })
    }
  }

  Village {
    neighbours: village.neighbours_along(streets),
    chewing_times: [chewing_time; corner_count],
    pot: at(pot),
    old_woman: at('A'),
  }
}

// Returns a village with everyone's chewing time replaced, whether or not it can then be won.
pub fn all_chewing_for(take place: Village, time: ChewingTime) -> Village {
  for edit own in place.chewing_times { own = time }
  place
}

// A-B-C-pot
pub fn lane() -> Village { village_of("ABCD", pot: 'D') }

pub fn eat(letter: u8) -> Move { :eat(at(letter)) }
pub fn tell(letter: u8) -> Move { :tell(at(letter)) }

pub fn after(village: Village, moves: [Move]) -> Position {
  var position = rules.opening(village)
  for move in moves { position = rules.step(village, position, move) }
  position
}

pub fn game_of(village: Village, moves: [Move]) -> Game {
  var game = Game.new(village)
  game.make(moves)
  game
}

// Types lines into the driver, and returns the game with the last reply.
pub fn typed(place: Village, lines: [Text]) -> (Game, Text) {
  var game = Game.new(place), reply = ""
  for line in lines {
    expect not game.is_over()
    if driver.respond(edit game, line) is :say(text) { reply = text }
  }

  (game, reply)
}

// Returns a village on the corners A to H, with random streets and chewing times. Unlike a seeded
// village, it may be trivial, hopeless or in pieces.
pub fn scribbled(seed: Int) -> Village {
  var rng = random.new(seed), streets = List<Street>()
  for from in 0..8 {
    for to in (from + 1)..8 {
      if to - from <= 3 and rng.chance(0.6) { streets.push(Street { from, to }) }
    }
  }

  var chewing_times: [ChewingTime; corner_count] = [2; corner_count]
  for edit time in chewing_times { time = ChewingTime(rng.between(2, 4)) }
  Village { neighbours: village.neighbours_along(streets), chewing_times, pot: 7, old_woman: 0 }
}

// Returns a village that's laid out as a seeded one is, but with many more diagonal streets, and
// with the old woman anywhere. Its comics are as crowded as any can be.
pub fn crowded(seed: Int) -> Village {
  var rng = random.new(seed), streets = List<Street>()
  for from in 0..corner_count {
    if from % 6 < 5 and rng.chance(0.8) { streets.push(Street { from, to: from + 1 }) }
    if from < 18 and rng.chance(0.8) { streets.push(Street { from, to: from + 6 }) }
    if from % 6 == 5 or from >= 18 or rng.chance(0.25) { continue }
    streets.push(
      if rng.chance(0.5) {
        Street { from, to: from + 7 }
      } else {
        Street { from: from + 1, to: from + 6 }
      }
    )
  }

  var chewing_times: [ChewingTime; corner_count] = [2; corner_count]
  for edit time in chewing_times {
    time = if rng.chance(0.6) { 2 } else { ChewingTime(rng.between(3, 4)) }
  }

  neighbours = village.neighbours_along(streets)
  pot = village.corner_at(rng.between(4, 5), rng.between(1, 2))
  loop {
    old_woman = rng.below(corner_count)
    if old_woman != pot and not neighbours[old_woman].has(pot) {
      return Village { neighbours, chewing_times, pot, old_woman }
    }
  }
}

pub type Slope = missing | rising | falling

// Has every straight street, and in each column of blocks one of two kinds of diagonal by turns.
pub fn lattice(slopes: [Slope; 2]) -> Village {
  var streets = List<Street>()
  for from in 0..24 {
    if from % 6 < 5 { streets.push(Street { from, to: from + 1 }) }
    if from < 18 { streets.push(Street { from, to: from + 6 }) }
    if from % 6 == 5 or from >= 18 { continue }
    match slopes[from % 2] {
      :missing => {}
      :rising => streets.push(Street { from: from + 1, to: from + 6 })
      :falling => streets.push(Street { from, to: from + 7 })
    }
  }

  Village { ..lane(), neighbours: village.neighbours_along(streets) }
}

// Plays up to eight turns at random, but gives up a game that can be won only now and then.
pub fn wandering_moves(village: Village, seed: Int) -> List<Move> {
  var rng = random.new(seed), moves = List<Move>(), position = rules.opening(village)
  while position.outcome is :playing and moves.count(move => move is not :eat(_)) < 8 {
    var choices = model.all_moves().filter_map(move => {
      next = rules.step(village, position, move) catch _ { return none }
      (move, next)
    })

    rng.shuffle(edit choices)
    is_careful = rng.chance(0.95)
    (move, next) = choices.first_where(((_, next)) => {
      is_careful and solver.solve(village, next) is not none
    }) else choices[0]

    moves.push(move)
    position = next
  }

  moves
}

pub fn winning_moves(village: Village) -> List<Move> {
  solver.solve(village, rules.opening(village)) else panic("the village can be won")
}

pub fn best_moves(village: Village) -> List<Move> {
  best.win(village, rules.opening(village))?.plan else panic("the village can be won")
}

// Wins as the solver does, but also orders every meal that doesn't spoil its plan.
pub fn greedy_moves(village: Village) -> List<Move> {
  var moves = winning_moves(village)
  for at in reverse 0..moves.size {
    for eater in 0..corner_count {
      greedier = moves[..at] + [Move.eat(eater)] + moves[at..]
      if model.after(village, greedier) is not none { moves = greedier }
    }
  }

  moves
}

// Follows the solver for a while, and then plays at random until the game is lost. Random moves
// alone would seldom last beyond the first turns.
pub fn losing_moves(village: Village, seed: Int) -> List<Move> {
  var rng = random.new(seed), moves = winning_moves(village)
  moves.truncate(rng.below(moves.size))
  var position = after(village, moves)
  choices = model.all_moves().filter(move => move != :tell(village.pot))
  while not position.is_lost() {
    move = choices[rng.below(choices.size)]
    position = rules.step(village, position, move) catch _ { continue }
    moves.push(move)
  }

  moves
}
