// A slow and plain version of the game, written from the README's rules. It keeps the turn on which
// each eater will have swallowed, where the real rules count down, and it calls none of their code.
import ./rules { Move, Position }
import ./village { Corner, Village, corner_count }

pub data Model {
  village: Village,
  turn: Int = 1,
  word: Int,
  flooded: Set<Int>,
  swallowed_by: Map<Int, Int> = Map(),
}

pub fn Model.new(village: Village) -> Model {
  Model { village, word: village.old_woman, flooded: Set.of([Int(village.pot)]) }
}

pub fn Model.is_full(self, corner: Int) -> Bool { @turn < (@swallowed_by.get(corner) else 0) }

pub fn Model.turns_to_chew(self, corner: Int) -> Int {
  max((@swallowed_by.get(corner) else 0) - @turn, 0)
}

// Returns a villager's initial and chewing time, as in K2.
pub fn Model.roof(self, corner: Int) -> Text {
  "{Char(u8('A' + corner))}{@village.chewing_times[corner]}"
}

// Lists each street once, from its lower corner.
pub fn Model.streets(self) -> List<(Int, Int)> {
  var streets = List<(Int, Int)>()
  for from, neighbours in @village.neighbours {
    for to in neighbours { streets.push_unique((min(from, to), max(from, to))) }
  }

  streets
}

pub fn Model.is_won(self) -> Bool { @word == @village.pot }

fn Model.touches(self, corner: Int, others: Set<Int>) -> Bool {
  @village.neighbours[corner].any(neighbour => others.has(neighbour))
}

pub fn Model.is_over(self) -> Bool {
  var leads_to_pot = Set.of([Int(@village.pot)])
  for _ in 0..corner_count {
    for corner in 0..corner_count {
      if not @flooded.has(corner) and @touches(corner, leads_to_pot) { leads_to_pot.add(corner) }
    }
  }

  @is_won() or not leads_to_pot.has(@word)
}

// Makes the move if it's allowed, and returns whether it was.
pub fn Model.make(edit self, move: Move) -> Bool { not @is_over() and @make_in_play(move) }

fn Model.make_in_play(edit self, move: Move) -> Bool {
  match move {
    :eat(eater) => {
      eaters = @swallowed_by.count((corner, _) => @is_full(corner))
      if eaters == 2 or @flooded.has(eater) or @is_full(eater) { return false }
      if not @touches(eater, @flooded) { return false }
      @swallowed_by[eater] = @turn + @village.chewing_times[eater]
      return true
    }
    :tell(listener) => {
      if @is_full(@word) or not @village.neighbours[@word].has(listener) { return false }
      if @flooded.has(listener) and listener != @village.pot { return false }
      @word = listener
    }
    :wait => {}
  }

  if @is_won() { return true }
  before = copy @flooded
  for corner in 0..corner_count {
    if @touches(corner, before) and not @is_full(corner) { @flooded.add(corner) }
  }

  @turn += 1
  true
}

pub fn Model.allowed_moves(self) -> List<Move> {
  all_moves().filter(move => {
    var next = copy self
    next.make(move)
  })
}

pub fn Model.unburied(self) -> List<Int> {
  List.filled_by(corner_count, corner => corner).filter(corner => not @flooded.has(corner))
}

fn Model.streets_to_pot(self, corner: Int) -> Int {
  var near = Set.of([Int(@village.pot)])
  for streets in 0..corner_count {
    if near.has(corner) { return streets }
    for other in near.keys() {
      near.extend(@village.neighbours[other].map(next => Int(next)))
    }
  }

  corner_count
}

// Where two wins first differ, the move with the lower rank is preferred.
fn Model.rank(self, move: Move) -> (Int, Int) {
  match move {
    :tell(listener) if @streets_to_pot(listener) < @streets_to_pot(@word) => (0, listener)
    :wait => (1, 0)
    :tell(listener) => (2, listener)
    :eat(eater) => (3, eater)
  }
}

// A way to play on, and where it ends.
data Play { end: Model, moves: List<Move> = [], ranks: List<(Int, Int)> = [] }

fn Play.cost(self) -> (Int, Int, Int, List<(Int, Int)>) {
  (@end.flooded.size, @end.turn, @moves.size, @ranks)
}

// Tries every move from every state that the game can come to, until it finds no cheaper way to any
// of them. Returns the number that the best win saves, and its moves.
pub fn Model.best_win(self) -> (Int, List<Move>)? {
  var cheapest = Map<(Int, List<Int>), Play>(), to_try = Deque<Play>()
  to_try.push_back(Play { end: self })
  while to_try.pop_front() is some(play) {
    houses = List.filled_by(corner_count, corner => {
      if play.end.flooded.has(corner) { -1 } else { play.end.turns_to_chew(corner) }
    })

    state = (play.end.word, houses)
    if cheapest.get(state) is some(known) and known.cost() <= play.cost() { continue }
    cheapest[state] = play
    if play.end.is_over() { continue }
    for move in all_moves() {
      var end = copy play.end
      if not end.make_in_play(move) { continue }
      to_try.push_back(Play {
        end,
        moves: play.moves + [move],
        ranks: play.ranks + [play.end.rank(move)],
      })
    }
  }

  wins = cheapest.values().filter(play => play.end.is_won())
  best = try wins.min_by(play => play.cost())
  (best.end.unburied().size, best.moves)
}

// Returns none if one of the moves is refused.
pub fn after(village: Village, moves: [Move]) -> Model? {
  var game = Model.new(village)
  for move in moves {
    if not game.make(move) { return none }
  }

  game
}

// Returns the game at the opening, and after each turn.
pub fn turns_of(village: Village, moves: [Move]) -> List<Model> {
  var plain = Model.new(village), turns: List<Model> = [plain]
  for move in moves {
    expect plain.make(move)
    if move is not :eat(_) { turns.push(plain) }
  }

  turns
}

// Takes back this turn's orders, or else the last turn along with its orders.
pub fn undo(edit history: List<Move>) {
  _ = history.pop()
  while history.last() is some(:eat(_)) { _ = history.pop() }
}

pub fn Model.expect_same(self, position: Position) {
  expect position.word == @word
  expect (position.outcome == :won) == @is_won()
  expect (position.outcome == :smothered) == (@flooded.has(@word) and not @is_won())
  expect (position.outcome != :playing) == @is_over()
  for corner, house in position.houses {
    expect house.is_buried == @flooded.has(corner)
    expect house.is_chewing() == @is_full(corner) and house.mouthful == @turns_to_chew(corner)
  }
}

pub fn all_moves() -> List<Move> {
  var moves: List<Move> = [:wait]
  for corner in 0..corner_count { moves += [:eat(corner), :tell(corner)] }
  moves
}
