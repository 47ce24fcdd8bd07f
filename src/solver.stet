// Searches for a way to win. It knows nothing of the rules, and just offers every move to them.
import ./rules { Move, Position, played, step, wins }
import ./village { Corner, Distances, Village, corner_count, distances_to }

// Each position that the search has reached, in the order found, with the moves that lead to it.
type Reached = Map<Position, List<Move>>

// Returns a shortest list of moves that wins from a position, or none if no moves do.
pub fn solve(village: Village, start: Position) -> List<Move>? {
  claim if result is some(plan) { wins(village, start, plan) }
  claim if result is none { is_hopeless(village, start) }

  distances = distances_to(village.pot, village.neighbours)
  var reached: Reached = Map(), next = 0
  reached[start] = []
  while next < reached.size {
    invariant has_true_plans(village, start, reached)
    invariant every i in 0..next { is_explored(village, reached, reached.key_at(i)) }

    position = copy reached.key_at(next)
    plan = copy reached.value_at(next)
    if position.outcome is :won { return plan }

    moves = in_order(all_moves(), distances, position.word)
    spec before = reached
    explore(village, start, edit reached, position, plan, moves)
    prove every i in 0..next { is_explored(village, reached, reached.key_at(i)) } by {
      prove is_explored(village, before, before.key_at(i))
    }

    next += 1
  }

  proof nothing_else_is_reached(village, start, reached)
  none
}

// Adds each new position that is one move on from `position`, to which `plan` leads.
fn explore(
  village: Village,
  start: Position,
  edit reached: Reached,
  position: Position,
  plan: [Move],
  moves: [Move],
) {
  proved require played(village, start, plan) == position
  proved require has_true_plans(village, start, reached)
  claim has_true_plans(village, start, reached)
  claim is_extension(old reached, reached)
  claim every move in moves { is_covered(village, reached, position, move) }

  for at, move in moves {
    // The plans stay true, nothing reached is lost, and each move so far has been followed.
    invariant has_true_plans(village, start, reached)
    invariant is_extension(old reached, reached)
    invariant every tried in moves[..at] { is_covered(village, reached, position, tried) }

    after = step(village, position, move) catch _ { continue }
    if not reached.has(after) { reached[after] = plan + [move] }
  }
}

pub fn all_moves() -> List<Move> {
  claim every move: Move { result.has(move) }

  tells = List.filled_by(corner_count, corner => Move.tell(corner))
  orders = List.filled_by(corner_count, corner => Move.eat(corner))
  tells + orders + [Move.wait]
}

// Of two equally short plans, the search finds the one whose moves come first here. So the word
// hurries on when it can, and waits rather than going back and forth.
pub fn in_order(moves: [Move], distances: Distances, word: Corner) -> List<Move> {
  claim every move in moves { result.has(move) }

  moves.sorted_by(move => match move {
    :tell(listener) => if distances[listener] < distances[word] { 0 } else { 2 }
    :wait => 1
    :eat(_) => 3
  })
}

pub spec fn is_hopeless(village: Village, start: Position) -> Bool {
  every moves: List<Move> { not wins(village, start, moves) }
}

spec fn has_true_plans(village: Village, start: Position, reached: Reached) -> Bool {
  every position, plan in reached { played(village, start, plan) == position }
}

spec fn is_extension(before: Reached, after: Reached) -> Bool {
  before.size <= after.size
    and (every i in 0..before.size { after.key_at(i) == before.key_at(i) })
    and (every position, _ in before { after.has(position) })
}

spec fn is_covered(village: Village, reached: Reached, position: Position, move: Move) -> Bool {
  if step(village, position, move) returns after { reached.has(after) } else { true }
}

// The position isn't won, and all that can follow it has been reached.
spec fn is_explored(village: Village, reached: Reached, position: Position) -> Bool {
  position.outcome is not :won and every move: Move { is_covered(village, reached, position, move) }
}

proof fn nothing_else_is_reached(village: Village, start: Position, reached: Reached) {
  require reached.has(start)
  require every position, _ in reached { is_explored(village, reached, position) }
  claim is_hopeless(village, start)

  prove every moves: List<Move> { not wins(village, start, moves) } by {
    stays_within(village, start, reached, moves)
  }
}

proof fn stays_within(village: Village, start: Position, reached: Reached, moves: [Move]) {
  require reached.has(start)
  require every position, _ in reached { is_explored(village, reached, position) }
  claim if played(village, start, moves) is some(end) { reached.has(end) }

  if not moves.is_empty() {
    stays_within(village, start, reached, moves[..moves.size - 1])
  }
}
