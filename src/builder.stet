// Turns a seed into a village, by drawing random ones until one makes a good puzzle.
import random { Rng }
import ./rules { Move, opening, step }
import ./solver { is_hopeless }
import ./village {
  ChewingTime, Corner, Distances, Street, Village, columns, corner_at, corner_count, distances_to,
  no_route, rows,
}

// With a shorter way to go, the word nearly always outruns the porridge.
const least_distance = 7
const least_eating_messengers = 2

const street_chance = 0.8
const diagonal_chance = 0.25

pub fn build(seed: Int) -> Village {
  claim not is_hopeless(result, opening(result))
  claim is_well_laid_out(result)

  var rng = random.new(seed)
  loop {
    village = draw_village(edit rng) else continue
    if can_be_rushed(village, [village.old_woman], distances_to(village.pot, village.neighbours)) {
      continue
    }

    plan = solver.solve(village, opening(village)) else continue
    if eating_messengers(plan) >= least_eating_messengers { return village }
  }
}

// Gives everyone the same chewing time. Returns none if the village couldn't then be won, which can
// happen with a short time as well as a long one.
pub fn at_pace(take place: Village, time: ChewingTime) -> Village? {
  claim if result is some(found) {
    found.neighbours == place.neighbours
      and found.pot == place.pot
      and found.old_woman == place.old_woman
      and every own in found.chewing_times { own == time }
  }

  // Nobody is given a village that can't be won, or denied one that can.
  claim if result is some(found) { not is_hopeless(found, opening(found)) }
  claim if result is none {
    denied = Village { ..place, chewing_times: [time; corner_count] }
    is_hopeless(denied, opening(denied))
  }

  paced = Village { ..place, chewing_times: [time; corner_count] }
  if solver.solve(paced, opening(paced)) is none { return none }
  paced
}

// Streets run both ways, and the old woman is in the first column, seven or more from the pot.
spec fn is_well_laid_out(place: Village) -> Bool {
  village.run_both_ways(place.neighbours) and place.old_woman % columns == 0 and place.is_far(7)
}

// Returns none if the streets that were drawn don't make a likely village.
fn draw_village(edit rng: Rng) -> Village? {
  claim if result is some(place) { is_well_laid_out(place) }

  old_woman = corner_at(0, rng.below(rows))
  pot = corner_at(rng.between(columns - 2, columns - 1), rng.between(1, rows - 2))
  neighbours = village.neighbours_along(draw_streets(edit rng))
  distances = distances_to(pot, neighbours)
  if distances.has(no_route) or distances[old_woman] < least_distance { return none }

  // Otherwise the spoons could shut the pot in for good.
  if neighbours[pot].size <= rules.spoon_count { return none }

  // A dead end would play no part in the game.
  if neighbours.any(corners => corners.size < 2) { return none }

  var chewing_times: [ChewingTime; corner_count] = [2; corner_count]
  for edit time in chewing_times { time = ChewingTime(rng.between(2, 4)) }
  place = Village { neighbours, chewing_times, pot, old_woman }
  proof village.no_route_is_shorter(place, distances)
  place
}

// A block has at most one diagonal, so streets never cross.
fn draw_streets(edit rng: Rng) -> List<Street> {
  var streets = List<Street>()
  for row in 0..rows {
    for column in 0..columns {
      here = corner_at(column, row)
      has_right = column + 1 < columns
      has_below = row + 1 < rows
      if has_right and rng.chance(street_chance) {
        streets.push(Street { from: here, to: corner_at(column + 1, row) })
      }

      if has_below and rng.chance(street_chance) {
        streets.push(Street { from: here, to: corner_at(column, row + 1) })
      }

      if has_right and has_below and rng.chance(diagonal_chance) {
        streets.push(
          if rng.chance(0.5) {
            Street { from: here, to: corner_at(column + 1, row + 1) }
          } else {
            Street { from: corner_at(column + 1, row), to: corner_at(column, row + 1) }
          }
        )
      }
    }
  }

  streets
}

// Returns whether a rush wins along any shortest route that begins with `route`.
fn can_be_rushed(village: Village, route: [Corner], distances: Distances) -> Bool {
  last = route[route.size - 1]
  if last == village.pot { return rush_wins(village, route) }
  village.neighbours[last].any(next => {
    distances[next] < distances[last] and can_be_rushed(village, route + [next], distances)
  })
}

// A rush is the first thing that anyone tries. The word is passed on as soon as it can be, and
// whoever is still ahead of it eats when the porridge arrives.
fn rush_wins(village: Village, route: [Corner]) -> Bool {
  var position = opening(village), next = 1
  while position.outcome is :playing {
    for messenger in route[next..] {
      position = step(village, position, :eat(messenger)) catch _ { continue }
    }

    move: Move = if position.houses[position.word].can_speak() { :tell(route[next]) } else { :wait }
    position = step(village, position, move) catch _ { return false }
    if move is :tell(_) { next += 1 }
  }

  position.outcome is :won
}

// Counts the villagers who both eat and carry the word.
fn eating_messengers(plan: [Move]) -> Int {
  var messengers = Set<Corner>()
  for move in plan {
    if move is :eat(eater) and plan.has(:tell(eater)) { messengers.add(eater) }
  }

  messengers.size
}
