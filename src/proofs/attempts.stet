// What the search for the best win keeps true, and why that makes its first win the best.
part of best

// The attempt's moves do lead to its position, and its numbers are right.
spec fn is_true(village: Village, start: Position, attempt: Attempt) -> Bool {
  played(village, start, attempt.plan) == attempt.position
    and attempt.standing == attempt.position.standing()
    and attempt.turns == turns_in(attempt.plan)
}

spec fn was_explored(explored: Explored, position: Position, turns: Int) -> Bool {
  explored.get(position) is some(fewest) and fewest <= turns
}

spec fn is_reached(attempts: [Attempt], position: Position, turns: Int) -> Bool {
  any attempt in attempts { attempt.position == position and attempt.turns <= turns }
}

// The search has a way to the position within that many turns.
spec fn is_known(explored: Explored, waiting: [Attempt], position: Position, turns: Int) -> Bool {
  was_explored(explored, position, turns) or is_reached(waiting, position, turns)
}

// No explored position is won, and the search knows all that can follow each of them.
spec fn misses_nothing(village: Village, explored: Explored, waiting: [Attempt]) -> Bool {
  (every position, _ in explored { position.outcome is not :won })
    and every position: Position, move: Move {
      if explored.get(position) is some(turns) and step(village, position, move) returns after {
        is_known(explored, waiting, after, turns + Int(move is not :eat(_)))
      }
    }
}

// Any moves end at an explored position, or do no better than an attempt that's still waiting.
proof fn passes_an_attempt(
  village: Village,
  start: Position,
  explored: Explored,
  waiting: [Attempt],
  moves: [Move],
) {
  require is_known(explored, waiting, start, 0) and misses_nothing(village, explored, waiting)
  require every attempt in waiting { attempt.standing == attempt.position.standing() }
  claim if played(village, start, moves) is some(end) {
    was_explored(explored, end, turns_in(moves)) or any attempt in waiting {
      attempt.standing >= end.standing() and attempt.turns <= turns_in(moves)
    }
  }

  if moves.is_empty() { return }
  earlier = moves[..moves.size - 1]
  passes_an_attempt(village, start, explored, waiting, earlier)
  if played(village, start, earlier) is some(before) {
    rules.nobody_is_dug_out(village, before, moves[moves.size - 1])
  }
}

proof fn no_win_beats_them_all(
  village: Village,
  start: Position,
  explored: Explored,
  waiting: [Attempt],
) {
  require is_known(explored, waiting, start, 0) and misses_nothing(village, explored, waiting)
  require every attempt in waiting { attempt.standing == attempt.position.standing() }
  claim every moves: List<Move> {
    if wins(village, start, moves) {
      any attempt in waiting {
        attempt.standing >= saved_by(village, start, moves) and attempt.turns <= turns_in(moves)
      }
    }
  } by {
    passes_an_attempt(village, start, explored, waiting, moves)
  }
}

proof fn is_an_order() {
  claim every a: Attempt, b: Attempt { not (is_better(a, b) and is_better(b, a)) }
  claim every a: Attempt, b: Attempt, c: Attempt {
    not is_better(a, c) or is_better(a, b) or is_better(b, c)
  }
}

// An attempt may stop waiting once its position is explored, and all that follows it is known.
proof fn nothing_is_forgotten(
  village: Village,
  before: Explored,
  was_waiting: [Attempt],
  explored: Explored,
  waiting: [Attempt],
  taken: Attempt,
) {
  require misses_nothing(village, before, was_waiting)
  require every attempt in was_waiting { attempt == taken or waiting.has(attempt) }
  require taken.position.outcome is not :won and was_explored(explored, taken.position, taken.turns)
  require every position: Position {
    explored.get(position) == before.get(position)
      or (position == taken.position
        and explored.get(position) == taken.turns
        and not was_explored(before, position, taken.turns))
  }

  require was_explored(before, taken.position, taken.turns) or every move: Move {
    if step(village, taken.position, move) returns after {
      is_reached(waiting, after, taken.turns + Int(move is not :eat(_)))
    }
  }

  claim misses_nothing(village, explored, waiting)

  prove every position: Position, turns: Int {
    if is_known(before, was_waiting, position, turns) {
      is_known(explored, waiting, position, turns)
    }
  }
}

proof fn plays_on(village: Village, start: Position, moves: [Move], count: Int, here: Position) {
  require 0 <= count <= moves.size and played(village, start, moves[..count]) == here
  claim played(village, start, moves) == played(village, here, moves[count..])
  claim turns_in(moves) == turns_in(moves[..count]) + turns_in(moves[count..])

  if count < moves.size {
    plays_on(village, start, moves[..moves.size - 1], count, here)
  }
}
