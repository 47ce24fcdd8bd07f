// Answers what a player types. It uses no ports, so main does the reading and printing.
import ./best
import ./game { Game, Goal }
import ./notation
import ./rules { Move }
import ./solver
import ./story
import ./text_map
import ./turns

const help = """
  Get the word to the pot. Type a turn on a line, as in "eat K L, tell B".
    eat K    K takes a spoon and holds back the porridge, but can't speak until they swallow
    tell B   pass the word to a neighbour, or to the pot, and end the turn
    wait     end the turn without passing the word
    hint     ask the solver for this turn's moves
    best     ask how many can still be saved, and how
    solve    let the solver finish the game
    undo     take back this turn's orders, or the last turn
    map      show the village again
    help     show this list
    quit     stop here
  {text_map.key}
  """

const offer = "Type undo to take back a turn, or quit."

// A line is refused if it isn't understood, or has a move that the rules forbid.
pub type Reply = say(Text) | refuse(reason: Text) | quit

pub fn greeting(game: Game) -> Text {
  "{help}\n\n{story.caption(game, 0)}\n{story.par(game)}\n{situation(game)}"
}

pub fn respond(edit game: Game, line: Str) -> Reply {
  claim (result is :refuse(_)) == (notation.parse failed or Game.make failed)

  :say(match line.trim().lower_ascii() {
    "quit" => return :quit
    "help" => help
    "" | "map" => situation(game)
    "undo" => if game.undo() { situation(game) } else { "There's nothing to take back." }
    "hint" | "best" | "solve" if game.is_won() => "The pot has already stopped."
    "hint" => match solver.solve(game.village, game.position()) {
      some(plan) => "Try: {format_next_turn(game, plan)}"
      none => too_late(game)
    }
    "best" => match best.win(game.village, game.position()) {
      some(win) => "You can save {win.saved}. Try: {format_next_turn(game, win.plan)}"
      none => too_late(game)
    }
    "solve" => match solver.solve(game.village, game.position()) {
      some(plan) => return make_moves(edit game, plan)
      none => too_late(game)
    }
    else => {
      moves = notation.parse(game.village, line) catch mistake {
        return :refuse(mistake.explanation())
      }

      return make_moves(edit game, moves)
    }
  })
}

fn make_moves(edit game: Game, moves: [Move]) -> Reply {
  first = game.turn()
  game.make(moves) catch refusal { return :refuse(story.explain(game.village, refusal)) }

  var text = ""
  for turn in first..game.turn() { text.add("Turn {turn}: {story.caption(game, turn)}\n") }
  :say(text + situation(game))
}

// Shows the village, and then either what can be done next or how the game ended.
fn situation(game: Game) -> Text {
  drawing = "\n{text_map.draw(game.village, game.position())}\n\n"
  ending = story.ending(game) else return drawing + text_map.summary(game.village, game.position())
  shown = "{drawing}{ending} {win_or_loss(game)}"
  goal = game.missed_goal() else return shown
  "{shown}\n{advice(game, goal)}\n{offer}"
}

fn win_or_loss(game: Game) -> Text {
  if game.position().is_lost() { return "You lose." }
  win = "You win!\nYou saved {game.position().standing()}"
  if game.is_won_at_par() { "{win}. That's par!" } else { "{win}, and par is {game.par}." }
}

fn too_late(game: Game) -> Text { "Nothing can save the village now. {advice(game, :rescue)}" }

table title(goal: Goal) -> Str {
  :rescue => "Rescue"
  :par    => "Par"
}

// Gives the last chance for a goal, and the turn that would have taken it.
fn advice(game: Game, goal: Goal) -> Text {
  chance = game.last_chance(goal) else return "{title(goal)} was never possible."
  turn = "Turn {chance.panel + 1} could have been: {format_next_turn(game, chance.plan)}"
  "{title(goal)} was last possible in panel {chance.panel}. {turn}"
}

fn format_next_turn(game: Game, plan: [Move]) -> Text {
  notation.format(game.village, turns.first(plan))
}
