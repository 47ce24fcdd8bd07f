// A game so far: the turns that have been played, and where they have led.
import ./rules { Move, Position, wins }
import ./solver { is_hopeless }
import ./village { Village }

// One panel of the comic. The first shows the opening and has no moves, and panel n shows turn n.
pub data Panel { moves: List<Move>, position: Position }

pub type Game {
  pub readonly village: Village,
  pub readonly panels: List<Panel>,
  current: Panel,  // This has the orders of a turn that hasn't ended yet.
} where panels.size > 0

pub fn Game.new(village: Village) -> Game {
  opening = Panel { moves: [], position: rules.opening(village) }
  Game { village, panels: [opening], current: opening }
}

pub fn Game.position(self) -> Position { @current.position }

pub fn Game.is_over(self) -> Bool { @position().outcome is not :playing }

// Returns the number of the turn that is being played, or would come next.
pub fn Game.turn(self) -> Int { @panels.size }

// Makes all of the moves, or none of them if the rules refuse one.
pub fn Game.make(edit self, moves: [Move]) {
  claim if fails { self == old self }

  var current = @current, finished = List<Panel>()
  for move in moves {
    current.position = rules.step(@village, current.position, move)
    current.moves.push(move)
    if move is not :eat(_) {
      finished.push(current)
      current.moves.clear()
    }
  }

  @panels.append(finished)
  @current = current
}

// Takes back this turn's orders, or else the last turn. Returns false if nothing has been played.
pub fn Game.undo(edit self) -> Bool {
  if @current.moves.is_empty() {
    if @panels.size == 1 { return false }
    @panels.truncate(@panels.size - 1)
  }

  @current = Panel { moves: [], position: @panels[@panels.size - 1].position }
  true
}

// Where a game was thrown away, and moves that would have won it from there.
pub data Rescue { panel: Size, plan: List<Move> }

// Returns the last panel from which the game could still be won, or none if it never could.
pub fn Game.last_rescue(self) -> Rescue? {
  claim if result is some(rescue) {
    rescue.panel < @panels.size and wins(@village, @panels[rescue.panel].position, rescue.plan)
  }

  claim every later in 0..@panels.size {
    (result is some(rescue) and later <= rescue.panel)
      or is_hopeless(@village, @panels[later].position)
  }

  for panel in reverse 0..@panels.size {
    if solver.solve(@village, @panels[panel].position) is some(plan) {
      return Rescue { panel, plan }
    }
  }

  none
}
