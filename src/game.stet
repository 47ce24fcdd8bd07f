// A game so far: the turns that have been played, and where they have led.
part proofs/panels

import ./best { falls_short, is_best }
import ./rules { Move, Position, played, saved_by, wins }
import ./solver { is_hopeless }
import ./village { Village }

// One panel of the comic. The first shows the opening and has no moves, and panel n shows turn n.
pub data Panel { moves: List<Move>, position: Position }

pub type Game {
  pub readonly village: Village,
  pub readonly par: Int,  // the most that any win saves, which is 0 if nothing wins
  pub readonly panels: List<Panel>,
  current: Panel,  // This has the orders of a turn that hasn't ended yet.
} where panels.size > 0
  claim @panels[0].moves.is_empty() and @panels[0].position == rules.opening(@village)
  claim is_turn_by_turn(@village, @panels)
  claim follows(@village, @panels[@panels.size - 1], @current) and are_orders(@current.moves)
  claim is_par(@village, @par)

// No game saves more, and some game saves that many, unless none wins.
spec fn is_par(village: Village, par: Int) -> Bool {
  opening = rules.opening(village)
  falls_short(village, opening, par + 1)
    and (is_hopeless(village, opening) or not falls_short(village, opening, par))
}

// Each panel after the first has one turn's moves, and is what they make of the panel before.
spec fn is_turn_by_turn(village: Village, panels: [Panel]) -> Bool {
  every n in 1..panels.size {
    is_one_turn(panels[n].moves) and follows(village, panels[n - 1], panels[n])
  }
}

spec fn follows(village: Village, before: Panel, panel: Panel) -> Bool {
  played(village, before.position, panel.moves) == panel.position
}

// Any orders to eat, and then one move that ends the turn.
spec fn is_one_turn(moves: [Move]) -> Bool {
  moves.last() is some(last) and last is not :eat(_) and are_orders(moves[..moves.size - 1])
}

spec fn are_orders(moves: [Move]) -> Bool {
  every move in moves { move is :eat(_) }
}

spec fn moves_in(panels: [Panel]) -> [Move] { panels.flat_map(panel => panel.moves) }

// Every move that has been made and not taken back.
spec fn Game.history(self) -> [Move] { moves_in(@panels) + @current.moves }

pub fn Game.new(village: Village) -> Game {
  claim result.village == village and result.history().is_empty()

  opening = Panel { moves: [], position: rules.opening(village) }
  par = best.win(village, opening.position)?.saved else 0
  Game { village, par, panels: [opening], current: opening }
}

pub fn Game.position(self) -> Position { @current.position }

pub fn Game.is_over(self) -> Bool { @position().outcome is not :playing }

pub fn Game.is_won(self) -> Bool { @position().outcome is :won }

pub fn Game.is_won_at_par(self) -> Bool { @is_won() and @position().standing() == @par }

// Returns the number of the turn that is being played, or would come next.
pub fn Game.turn(self) -> Int { @panels.size }

// Makes all of the moves, or none of them if the rules refuse one.
pub fn Game.make(edit self, moves: [Move]) {
  claim succeeds == (played(@village, old @position(), moves) is not none)
  claim if fails { self == old self }
  claim if succeeds {
    @village == old @village and @history() == old @history() + moves
  }

  // One turn adds just one panel, which is what undo takes away.
  claim if succeeds and is_one_turn(moves) {
    @current.moves.is_empty()
      and @panels.size == old @panels.size + 1
      and @panels[..old @panels.size] == old @panels
  }

  var current = @current, finished = List<Panel>()
  for at, move in moves {
    invariant played(@village, @position(), moves[..at]) == current.position
    invariant is_turn_by_turn(@village, @panels + finished)
    invariant follows(@village, finished.last() else @panels[@panels.size - 1], current)
    invariant are_orders(current.moves)
    invariant moves_in(finished) + current.moves == @current.moves + moves[..at]
    invariant if is_one_turn(moves) { finished.size == Int(at == moves.size) }

    proof refusal_is_final(@village, @position(), moves, at + 1)
    current.position = rules.step(@village, current.position, move)
    current.moves.push(move)
    if move.ends_turn() {
      finished.push(current)
      current.moves.clear()
    }
  }

  @panels.append(finished)
  @current = current
}

// Takes back this turn's orders, or else the last turn. Returns false if nothing has been played.
pub fn Game.undo(edit self) -> Bool {
  claim result == (old @panels.size > 1 or old @current.moves.size > 0)
  claim @village == old @village and @current.moves.is_empty()
  claim if result and old @current.moves.size == 0 {
    @panels == (old @panels)[..old @panels.size - 1]
  } else {
    @panels == old @panels
  }

  if @current.moves.is_empty() {
    if @panels.size == 1 { return false }
    @panels.truncate(@panels.size - 1)
  }

  @current = Panel { moves: [], position: @panels[@panels.size - 1].position }
  true
}

// What a player can still hope for: to rescue the village at all, or to reach its par.
pub type Goal = rescue | par

// The last panel from which a goal could be reached, and moves that reach it from there.
pub data LastChance { goal: Goal, panel: Size, plan: List<Move> }

// Returns what a finished game has missed. It's none while the game goes on, and after a win at
// par.
pub fn Game.missed_goal(self) -> Goal? {
  if @position().is_lost() { return :rescue }
  if @is_won() and not @is_won_at_par() { :par } else { none }
}

// Returns none if the village could never be won.
pub fn Game.last_chance(self, goal: Goal) -> LastChance? {
  match goal {
    :rescue => @last_rescue()
    :par => @last_chance_for_par()
  }
}

// Returns the last panel from which the game could still be won, or none if it never could.
fn Game.last_rescue(self) -> LastChance? {
  claim if result is some(rescue) {
    rescue.panel < @panels.size and wins(@village, @panels[rescue.panel].position, rescue.plan)
  }

  claim every later in 0..@panels.size {
    (result is some(rescue) and later <= rescue.panel)
      or is_hopeless(@village, @panels[later].position)
  }

  // A loss in a village that could be won always has a panel to mark, and it comes before the loss.
  claim if @position().is_lost() and not is_hopeless(@village, rules.opening(@village)) {
    result is some(rescue) and rescue.panel + 1 < @panels.size and rescue.plan.size > 0
  }

  proof if @position().is_lost() { only_the_last_panel_is_over(self) }
  for panel in reverse 0..@panels.size {
    if solver.solve(@village, @panels[panel].position) is some(plan) {
      return LastChance { goal: :rescue, panel, plan }
    }
  }

  none
}

// Returns the last panel from which par could still be reached, with the best win from there.
fn Game.last_chance_for_par(self) -> LastChance? {
  claim if result is some(chance) {
    chance.panel < @panels.size
      and is_best(@village, @panels[chance.panel].position, chance.plan)
      and saved_by(@village, @panels[chance.panel].position, chance.plan) >= @par
  }

  claim every later in 0..@panels.size {
    (result is some(chance) and later <= chance.panel)
      or falls_short(@village, @panels[later].position, @par)
  }

  claim result is not none or is_hopeless(@village, rules.opening(@village))

  for panel in reverse 0..@panels.size {
    if best.win(@village, @panels[panel].position, at_least: @par) is some(win) {
      return LastChance { goal: :par, panel, plan: win.plan }
    }
  }

  none
}
