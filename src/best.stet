// Searches for the best win. Like the solver, it just offers every move to the rules.
import ./rules { Move, Position, step }
import ./solver
import ./village { Village, distances_to }

pub data Win { saved: Int, plan: List<Move> }

// Some moves, and where they lead. `ranks` has each move's place in the solver's order.
data Attempt {
  position: Position,
  standing: Int,
  turns: Int = 0,
  plan: List<Move> = [],
  ranks: List<Int> = [],
}

// The positions whose moves have been tried, each with the turns that it took to get there.
type Explored = Map<Position, Int>

// The best win saves the most, and then has the fewest turns, the fewest moves and the first ranks.
// No move improves an attempt by this measure, so the first win to come up is the best.
fn is_better(a: Attempt, b: Attempt) -> Bool {
  if a.standing != b.standing { return a.standing > b.standing }
  (a.turns, a.ranks.size, a.ranks[..]) < (b.turns, b.ranks.size, b.ranks[..])
}

// Returns the best win from a position, or none if no win saves `at_least` villagers.
pub fn win(village: Village, start: Position, at_least: Int = 0) -> Win? {
  distances = distances_to(village.pot, village.neighbours)
  var waiting = Heap<Attempt>(), explored: Explored = Map()
  waiting.push(Attempt { position: start, standing: start.standing() }, is_better)
  while waiting.pop(is_better) is some(attempt) {
    if attempt.standing < at_least { break }
    if attempt.position.outcome is :won {
      return Win { saved: attempt.standing, plan: attempt.plan }
    }

    if is_explored(explored, attempt.position, attempt.turns) { continue }

    explored[attempt.position] = attempt.turns
    moves = solver.in_order(solver.all_moves(), distances, attempt.position.word)
    for next in attempts_after(village, attempt, moves) { waiting.push(next, is_better) }
  }

  none
}

fn is_explored(explored: Explored, position: Position, turns: Int) -> Bool {
  explored.get(position) is some(fewest) and fewest <= turns
}

// Goes on from an attempt by each of the moves that the rules allow.
fn attempts_after(village: Village, attempt: Attempt, moves: [Move]) -> List<Attempt> {
  var attempts = List<Attempt>()
  for rank, move in moves {
    position = step(village, attempt.position, move) catch _ { continue }
    attempts.push(Attempt {
      position,
      standing: position.standing(),
      turns: attempt.turns + Int(move is not :eat(_)),
      plan: attempt.plan + [move],
      ranks: attempt.ranks + [rank],
    })
  }

  attempts
}
