// Cuts a list of moves into turns, and says who takes part in one.
import ./rules { Move }
import ./village { Corner }

// Any orders to eat, and then the `tell` or `wait` that ends the turn.
pub type Turn = List<Move>

// Orders at the end of the moves are left out, since their turn isn't over.
pub fn split(moves: [Move]) -> List<Turn> {
  var turns = List<Turn>(), start = 0
  for at, move in moves {
    if not move.ends_turn() { continue }
    turns.push(moves[start..=at])
    start = at + 1
  }

  turns
}

// Returns the turn to play next, from a plan that ends at least one.
pub fn first(plan: [Move]) -> Turn { split(plan)[0] }

pub fn eaters(turn: Turn) -> List<Corner> {
  turn.filter_map(move => if move is :eat(eater) { eater } else { none })
}

// Returns the eaters, and then whoever is told.
pub fn named_in(turn: Turn) -> List<Corner> {
  turn.filter_map(move => if move is :eat(corner) | :tell(corner) { corner } else { none })
}
