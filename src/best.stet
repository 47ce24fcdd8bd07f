// Searches for the best win. Like the solver, it just offers every move to the rules.
part proofs/attempts

import ./rules { Move, Position, played, saved_by, step, turns_in, wins }
import ./solver
import ./village { Village, distances_to }

pub data Win { saved: Int, plan: List<Move> }

// Some moves, and where they lead. `ranks` has each move's place in the solver's order.
data Attempt {
  position: Position,
  standing: Int,
  turns: Int = 0,
  plan: List<Move> = [],
  ranks: List<Int> = [],
}

// The positions whose moves have been tried, each with the turns that it took to get there.
type Explored = Map<Position, Int>

// The best win saves the most, and then has the fewest turns, the fewest moves and the first ranks.
// No move improves an attempt by this measure, so the first win to come up is the best.
fn is_better(a: Attempt, b: Attempt) -> Bool {
  if a.standing != b.standing { return a.standing > b.standing }
  (a.turns, a.ranks.size, a.ranks[..]) < (b.turns, b.ranks.size, b.ranks[..])
}

// Returns the best win from a position, or none if no win saves `at_least` villagers.
pub fn win(village: Village, start: Position, at_least: Int = 0) -> Win? {
  claim if result is some(found) {
    is_best(village, start, found.plan)
      and found.saved == saved_by(village, start, found.plan)
      and found.saved >= at_least
  }

  claim if result is none { falls_short(village, start, at_least) }

  proof is_an_order()
  distances = distances_to(village.pot, village.neighbours)
  var waiting = Heap<Attempt>(), explored: Explored = Map()
  waiting.push(Attempt { position: start, standing: start.standing() }, is_better)
  loop {
    invariant is_heap(waiting.items(), is_better)
    invariant every known in waiting.items() { is_true(village, start, known) }
    invariant is_known(explored, waiting.items(), start, 0)
    invariant misses_nothing(village, explored, waiting.items())

    proof no_win_beats_them_all(village, start, explored, waiting.items())
    spec was_waiting = waiting.items()
    spec before = explored
    attempt = try waiting.pop(is_better)
    if attempt.standing < at_least { return none }
    if attempt.position.outcome is :won {
      return Win { saved: attempt.standing, plan: attempt.plan }
    }

    if explored.get(attempt.position) is some(fewest) and fewest <= attempt.turns {
      proof nothing_is_forgotten(village, before, was_waiting, explored, waiting.items(), attempt)
      continue
    }

    explored[attempt.position] = attempt.turns
    moves = solver.in_order(solver.all_moves(), distances, attempt.position.word)
    wait_in_line(edit waiting, attempts_after(village, attempt, moves))
    proof nothing_is_forgotten(village, before, was_waiting, explored, waiting.items(), attempt)
  }
}

// The plan wins, no win saves more, and none that saves as many has fewer turns.
pub spec fn is_best(village: Village, start: Position, plan: [Move]) -> Bool {
  wins(village, start, plan) and every moves: List<Move> {
    if wins(village, start, moves) {
      saved_by(village, start, moves) < saved_by(village, start, plan)
        or (saved_by(village, start, moves) == saved_by(village, start, plan)
          and turns_in(moves) >= turns_in(plan))
    }
  }
}

// Following the best win keeps its promise. A game that makes the first `count` moves of the best
// win, and then the best win from there, saves just as many in just as many turns. So asking again
// after each turn brings the promised win one turn nearer.
pub proof fn keeps_its_promise(
  village: Village,
  start: Position,
  plan: List<Move>,
  followed: List<Move>,
  count: Int,
  here: Position,
) {
  require 0 <= count <= plan.size and count <= followed.size and followed[..count] == plan[..count]
  require is_best(village, start, plan) and played(village, start, plan[..count]) == here
  require is_best(village, here, followed[count..])
  claim saved_by(village, here, followed[count..]) == saved_by(village, start, plan)
  claim turns_in(followed[count..]) == turns_in(plan[count..])

  plays_on(village, start, plan, count, here)
  plays_on(village, start, followed, count, here)
  prove wins(village, here, plan[count..]) and wins(village, start, followed)
}

// No win saves as many as `target`.
pub spec fn falls_short(village: Village, start: Position, target: Int) -> Bool {
  every moves: List<Move> {
    if wins(village, start, moves) { saved_by(village, start, moves) < target }
  }
}

fn wait_in_line(edit waiting: Heap<Attempt>, attempts: [Attempt]) {
  proved require is_heap(waiting.items(), is_better)
  claim is_heap(waiting.items(), is_better)
  claim every known in waiting.items() { (old waiting).items().has(known) or attempts.has(known) }
  claim every known in (old waiting).items() { waiting.items().has(known) }
  claim every known in attempts { waiting.items().has(known) }

  proof is_an_order()
  for attempt in attempts { waiting.push(attempt, is_better) }
}

// Goes on from an attempt by each of the moves that the rules allow.
fn attempts_after(village: Village, attempt: Attempt, moves: [Move]) -> List<Attempt> {
  // Each allowed move is followed, and each but an order to eat costs a turn.
  claim every move in moves {
    if step(village, attempt.position, move) returns after {
      is_reached(result, after, attempt.turns + Int(move is not :eat(_)))
    }
  }

  claim every start: Position {
    if is_true(village, start, attempt) {
      every next in result { is_true(village, start, next) }
    }
  }

  var attempts = List<Attempt>()
  for rank, move in moves {
    position = step(village, attempt.position, move) catch _ { continue }
    attempts.push(Attempt {
      position,
      standing: position.standing(),
      turns: attempt.turns + Int(move.ends_turn()),
      plan: attempt.plan + [move],
      ranks: attempt.ranks + [rank],
    })
  }

  attempts
}
