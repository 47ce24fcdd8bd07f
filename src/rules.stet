// The rules of the game. The driver, the solver and the village builder all play through `step`,
// and no other module can make or change a Position.
part proofs/routes

import ./village { Corner, Route, Village, corner_count }

pub const spoon_count = 2

// A turn is any number of orders to eat, and then a `tell` or a `wait`, which ends it.
pub type Move = eat(Corner) | tell(Corner) | wait

// The claims spell this out for themselves, so that a slip here can't change them too.
pub fn Move.ends_turn(self) -> Bool { self is :tell(_) | :wait }

// `mouthful` is the number of turns until the villager has swallowed.
pub data House { is_buried: Bool = false, mouthful: u8 = 0 }

pub type Houses = [House; corner_count]

// The word is smothered if its holder is buried, and cut off if no open street leads to the pot.
pub type Outcome = playing | won | smothered | cut_off

pub type Position {
  pub readonly houses: Houses,
  pub readonly word: Corner,
  pub readonly outcome: Outcome,
}
  // Nobody eats without one of the two spoons, and nobody is buried with their mouth full.
  claim eater_count(@houses) <= 2
  claim every house in @houses { not (house.is_buried and house.mouthful > 0) }

pub type Refusal =
  | game_over
  | pot_cannot_eat
  | buried(Corner)
  | mouth_full(Corner)
  | nothing_to_eat(Corner)
  | no_spoon
  | no_street(from: Corner, to: Corner)

// At first only the pot's own corner is under porridge.
pub fn opening(village: Village) -> Position {
  claim every corner, house in result.houses {
    house.is_buried == (corner == village.pot) and house.mouthful == 0
  }

  claim result.word == village.old_woman
  claim result.outcome == verdict(village, result.houses, result.word)

  var houses = [House {}; corner_count]
  houses[village.pot].is_buried = true
  Position { houses, word: village.old_woman, outcome: outcome(village, houses, village.old_woman) }
}

pub fn House.is_chewing(self) -> Bool { @mouthful > 0 }

pub fn House.can_speak(self) -> Bool { not @is_chewing() and not @is_buried }

pub fn Position.is_lost(self) -> Bool {
  // Every end but a win is a loss, and so gets a last chance marked.
  claim result == (@outcome is not :playing and @outcome is not :won)

  @outcome is :smothered | :cut_off
}

pub fn Position.free_spoons(self) -> Int {
  spoon_count - @houses.count(house => house.is_chewing())
}

// Counts the villagers whom a win would save here. The pot's corner is buried from the start.
pub fn Position.standing(self) -> Int { @houses.count(house => not house.is_buried) }

pub fn has_porridge_at_door(village: Village, houses: Houses, corner: Corner) -> Bool {
  village.neighbours[corner].any(neighbour => houses[neighbour].is_buried)
}

// Returns the position after a move, or fails with the reason why the move isn't allowed.
pub fn step(village: Village, position: Position, move: Move) -> Position {
  claim never panics
  claim terminates

  // Nothing is allowed once the game is over, and until then waiting always is.
  claim if position.outcome is not :playing { fails } else if move is :wait { succeeds }

  claim if position.outcome is :playing and move is :eat(eater) {
    succeeds == may_eat(village, position.houses, eater)
  }

  // A villager can speak exactly when their mouth is empty and their house is unburied.
  claim if position.outcome is :playing and move is :tell(listener) {
    if is_in_earshot(village, position, listener) {
      succeeds
        == (position.houses[position.word].mouthful == 0
          and not position.houses[position.word].is_buried)
    } else {
      fails
    }
  }

  // The word moves only when it's told, and the game is won only by telling it to the pot.
  claim if succeeds {
    result.word == (if move is :tell(listener) { listener } else { position.word })
      and (result.outcome is :won) == (move == :tell(village.pot))
  }

  // An order to eat fills one mouth for that villager's chewing time, and changes nothing else.
  claim if succeeds and move is :eat(eater) {
    every corner in 0..corner_count {
      result.houses[corner].is_buried == position.houses[corner].is_buried
        and result.houses[corner].mouthful
          == if corner == eater {
            village.chewing_times[eater]
          } else {
            position.houses[corner].mouthful
          }
    }
  }

  // The word stops the pot before it can bury anyone else.
  claim if succeeds and move is not :eat(_) {
    if result.outcome is :won {
      result.houses == position.houses
    } else {
      is_one_turn_on(village, position.houses, result.houses)
    }
  }

  // The game is lost at the end of a turn, and exactly when the word is buried or cut off.
  claim if succeeds and move != :tell(village.pot) {
    result.outcome
      == if move is :eat(_) { :playing } else { verdict(village, result.houses, result.word) }
  }

  if position.outcome is not :playing { fail Refusal.game_over }
  match move {
    :eat(eater) => eat(village, position, eater)
    :tell(listener) => tell(village, position, listener)
    :wait => end_turn(village, position, position.word)
  }
}

spec fn eater_count(houses: Houses) -> Int { houses.count(house => house.mouthful > 0) }

// An eater needs an unburied house, an empty mouth, porridge next door and one of the two spoons.
spec fn may_eat(village: Village, houses: Houses, eater: Corner) -> Bool {
  eater != village.pot
    and not houses[eater].is_buried
    and houses[eater].mouthful == 0
    and (any neighbour in village.neighbours[eater] { houses[neighbour].is_buried })
    and eater_count(houses) < 2
}

spec fn is_in_earshot(village: Village, position: Position, listener: Corner) -> Bool {
  village.neighbours[position.word].has(listener)
    and (listener == village.pot or not position.houses[listener].is_buried)
}

// The porridge has gone one street farther, except to full mouths, and each of those is one turn
// nearer to empty.
spec fn is_one_turn_on(village: Village, before: Houses, after: Houses) -> Bool {
  every corner in 0..corner_count { has_had_turn(village, before, corner, after[corner]) }
}

spec fn has_had_turn(village: Village, before: Houses, corner: Corner, after: House) -> Bool {
  is_reached = any neighbour in village.neighbours[corner] { before[neighbour].is_buried }
  after.is_buried == (before[corner].is_buried or (is_reached and before[corner].mouthful == 0))
    and after.mouthful == max(before[corner].mouthful - 1, 0)
}

spec fn verdict(village: Village, houses: Houses, word: Corner) -> Outcome {
  if houses[word].is_buried { return :smothered }
  if can_reach_pot(village, houses, word) { :playing } else { :cut_off }
}

spec fn can_reach_pot(village: Village, houses: Houses, from: Corner) -> Bool {
  any last: Corner {
    can_reach(village, houses, from, last) and village.neighbours[last].has(village.pot)
  }
}

// Some route joins the corners, and no house on it is buried.
spec fn can_reach(village: Village, houses: Houses, from: Corner, to: Corner) -> Bool {
  any route: Route { route.joins(village, from, to) and is_open(houses, route) }
}

spec fn is_open(houses: Houses, route: Route) -> Bool {
  every corner in route.corners { not houses[corner].is_buried }
}

fn eat(village: Village, position: Position, eater: Corner) -> Position {
  var houses = position.houses
  if eater == village.pot { fail Refusal.pot_cannot_eat }
  if houses[eater].is_buried { fail Refusal.buried(eater) }
  if houses[eater].is_chewing() { fail Refusal.mouth_full(eater) }
  if not has_porridge_at_door(village, houses, eater) { fail Refusal.nothing_to_eat(eater) }
  if position.free_spoons() <= 0 { fail Refusal.no_spoon }

  houses[eater].mouthful = village.chewing_times[eater]
  Position { ..position, houses }
}

// A listener may have a full mouth, since their ears still work.
fn tell(village: Village, position: Position, listener: Corner) -> Position {
  speaker = position.word
  house = position.houses[speaker]
  if not house.can_speak() {
    fail if house.is_buried { Refusal.buried(speaker) } else { Refusal.mouth_full(speaker) }
  }

  if not village.has_street(speaker, listener) { fail Refusal.no_street(speaker, listener) }
  if listener == village.pot {
    return Position { ..position, word: listener, outcome: :won }
  }

  if position.houses[listener].is_buried { fail Refusal.buried(listener) }

  end_turn(village, position, listener)
}

// The porridge spreads to every corner where nobody is eating, and then the eaters chew.
fn end_turn(village: Village, position: Position, word: Corner) -> Position {
  claim is_one_turn_on(village, position.houses, result.houses)
  claim result.word == word and result.outcome == verdict(village, result.houses, word)

  before = position.houses
  var houses = before
  for corner in 0..corner_count {
    if before[corner].is_chewing() {
      houses[corner].mouthful = before[corner].mouthful - 1
    } else if has_porridge_at_door(village, before, corner) {
      houses[corner].is_buried = true
    }
  }

  Position { houses, word, outcome: outcome(village, houses, word) }
}

// Judges a game in which the word hasn't reached the pot.
fn outcome(village: Village, houses: Houses, word: Corner) -> Outcome {
  if houses[word].is_buried { return :smothered }
  if has_open_route(village, houses, word) { :playing } else { :cut_off }
}

// Returns whether unburied houses still lead from a corner to the pot.
fn has_open_route(village: Village, houses: Houses, from: Corner) -> Bool {
  proved require not houses[from].is_buried
  claim result == can_reach_pot(village, houses, from)

  var is_reached = [false; corner_count], to_visit: List<Corner> = [from]
  is_reached[from] = true
  proof route_starts(village, houses, from)
  while to_visit.pop() is some(corner) {
    invariant to_visit.size + is_reached.count_of(false) <= corner_count + 1
    invariant is_reached[from] and every waiting in to_visit { is_reached[waiting] }
    invariant every seen: Corner {
      if is_reached[seen] { can_reach(village, houses, from, seen) }
    }

    invariant every seen: Corner {
      if is_reached[seen] {
        to_visit.has(seen) or is_searched(village, houses, is_reached, seen)
      }
    }

    decreases to_visit.size + is_reached.count_of(false)

    spec work_left = to_visit.size + is_reached.count_of(false)
    for at, next in village.neighbours[corner] {
      invariant to_visit.size + is_reached.count_of(false) == work_left
      invariant is_reached[from] and every waiting in to_visit { is_reached[waiting] }
      invariant every seen: Corner {
        if is_reached[seen] { can_reach(village, houses, from, seen) }
      }

      invariant every seen: Corner {
        if is_reached[seen] and seen != corner {
          to_visit.has(seen) or is_searched(village, houses, is_reached, seen)
        }
      }

      invariant every tried in village.neighbours[corner][..at] {
        tried != village.pot and (is_reached[tried] or houses[tried].is_buried)
      }

      if next == village.pot { return true }
      if is_reached[next] or houses[next].is_buried { continue }
      proof route_goes_on(village, houses, from, corner, next)
      is_reached[next] = true
      to_visit.push(next)
    }
  }

  proof no_route_leaves(village, houses, is_reached, from)
  false
}

// No game is ended too soon. If a lost one went on, its holder couldn't tell the pot, and it would
// still be lost after the next turn, whoever ate and wherever the word went.
pub proof fn playing_on_would_not_help(
  village: Village,
  houses: Houses,
  later: Houses,
  holder: Corner,
  next: Corner,
) {
  require verdict(village, houses, holder) is not :playing
  require every corner: Corner {
    if houses[corner].is_buried { later[corner].is_buried }
  }

  require next == holder or (not houses[holder].is_buried and village.neighbours[holder].has(next))
  claim houses[holder].is_buried or not village.neighbours[holder].has(village.pot)
  claim verdict(village, later, next) is not :playing

  if houses[holder].is_buried { return }
  route_starts(village, houses, holder)
  prove every route: Route, last: Corner {
    if route.joins(village, next, last) and is_open(later, route) {
      can_reach(village, houses, holder, last)
    }
  } by {
    whole = if next == holder { route } else { Route { corners: [holder] + route.corners } }
    prove whole.joins(village, holder, last) and is_open(houses, whole)
  }
}

// The position that some moves lead to from another, or none if one of them is refused.
pub spec fn played(village: Village, start: Position, moves: [Move]) -> Position? {
  last = moves.last() else return start
  before = try played(village, start, moves[..moves.size - 1])
  if step(village, before, last) returns after { after } else { none }
}

pub spec fn wins(village: Village, start: Position, moves: [Move]) -> Bool {
  played(village, start, moves) is some(end) and end.outcome is :won
}

// The number of villagers whose houses are unburied after some moves.
pub spec fn saved_by(village: Village, start: Position, moves: [Move]) -> Int {
  end = played(village, start, moves) else return 0
  end.houses.count(house => not house.is_buried)
}

pub spec fn turns_in(moves: [Move]) -> Int { moves.count(move => move is not :eat(_)) }

pub proof fn nobody_is_dug_out(village: Village, position: Position, move: Move) {
  claim if step(village, position, move) returns after { after.standing() <= position.standing() }
}

// Where everyone has the same chewing time, every mouthful lasts exactly that many turns. Whatever
// is played after the order to eat, the mouth is full until the last of them has ended, and then
// it's empty. Only a win, which stops the clock, can come first.
pub proof fn every_mouthful_lasts(
  village: Village,
  time: Int,
  before: Position,
  eater: Corner,
  fed: Position,
  moves: [Move],
) {
  require every own in village.chewing_times { own == time }
  require step(village, before, :eat(eater)) returns after and after == fed
  require turns_in(moves) < time or (turns_in(moves) == time and moves.last() is not some(:eat(_)))
  claim if played(village, fed, moves) is some(end) and end.outcome is not :won {
    end.houses[eater].mouthful == time - turns_in(moves)
  }

  if not moves.is_empty() {
    every_mouthful_lasts(village, time, before, eater, fed, moves[..moves.size - 1])
  }
}

// No village can be won without eating.
pub proof fn nobody_wins_hungry(village: Village, moves: [Move]) {
  require every move in moves { move is not :eat(_) }
  claim not wins(village, opening(village), moves)

  hungry_games_bury_the_pot(village, moves)
}

// One turn without eating buries everyone who could have spoken to the pot.
proof fn hungry_games_bury_the_pot(village: Village, moves: [Move]) {
  require every move in moves { move is not :eat(_) }
  claim if played(village, opening(village), moves) is some(end) {
    end.outcome is not :won
      and (moves.is_empty() or every corner in 0..corner_count {
        if village.neighbours[corner].has(village.pot) { end.houses[corner].is_buried }
      })
  }

  if not moves.is_empty() { hungry_games_bury_the_pot(village, moves[..moves.size - 1]) }
}
