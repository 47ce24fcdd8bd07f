// Answers what a player types. It uses no ports, so main does the reading and printing.
import ./best
import ./board
import ./game { Game, Rescue }
import ./notation
import ./rules { Move }
import ./solver
import ./story

const help = """
  Get the word to the pot. Type a turn on a line, as in "eat K L, tell B".
    eat K    K takes a spoon and holds back the porridge, but can't speak until they swallow
    tell B   pass the word to a neighbour, or to the pot, and end the turn
    wait     end the turn without passing the word
    hint     ask the solver for this turn's moves
    best     ask how many can still be saved, and how
    solve    let the solver finish the game
    undo     take back this turn's orders, or the last turn
    map      show the village again
    help     show this list
    quit     stop here
  {board.key}
  """

const offer = "Type undo to take back a turn, or quit."

// A line is refused if it isn't understood, or has a move that the rules forbid.
pub type Reply = say(Text) | refuse(reason: Text) | quit

pub fn greeting(game: Game) -> Text {
  "{help}\n\n{story.caption(game, 0)}\n{story.par(game)}\n{scene(game)}"
}

pub fn respond(edit game: Game, line: Str) -> Reply {
  claim (result is :refuse(_)) == (notation.parse failed or Game.make failed)

  :say(match line.trim().lower_ascii() {
    "quit" => return :quit
    "help" => help
    "" | "map" => scene(game)
    "undo" => if game.undo() { scene(game) } else { "There's nothing to take back." }
    "hint" | "best" | "solve" if game.is_won() => "The pot has already stopped."
    "hint" => match solver.solve(game.village, game.position()) {
      some(plan) => "Try: {first_turn(game, plan)}"
      none => too_late(game)
    }
    "best" => match best.win(game.village, game.position()) {
      some(win) => "You can save {win.saved}. Try: {first_turn(game, win.plan)}"
      none => too_late(game)
    }
    "solve" => match solver.solve(game.village, game.position()) {
      some(plan) => return make_moves(edit game, plan)
      none => too_late(game)
    }
    else => {
      moves = notation.parse(game.village, line) catch mistake {
        return :refuse(mistake.explanation())
      }

      return make_moves(edit game, moves)
    }
  })
}

fn make_moves(edit game: Game, moves: [Move]) -> Reply {
  first = game.turn()
  game.make(moves) catch refusal { return :refuse(story.explain(game.village, refusal)) }

  var text = ""
  for turn in first..game.turn() { text.add("Turn {turn}: {story.caption(game, turn)}\n") }
  :say(text + scene(game))
}

fn scene(game: Game) -> Text {
  drawing = "\n{board.draw(game.village, game.position())}\n\n"
  ending = story.ending(game) else return drawing + board.summary(game.village, game.position())
  if game.position().is_lost() {
    "{drawing}{ending} You lose.\n{last_chance(game)}\n{offer}"
  } else {
    "{drawing}{ending} You win!\n{score(game)}"
  }
}

fn score(game: Game) -> Text {
  saved = game.position().standing()
  if game.is_won_at_par() { return "You saved {saved}. That's par!" }
  chance = game.last_chance_for_par() else panic("par can be reached from the opening")
  "You saved {saved}, and par is {game.par}.\n{advice(game, "Par", chance)}\n{offer}"
}

fn too_late(game: Game) -> Text { "Nothing can save the village now. {last_chance(game)}" }

fn last_chance(game: Game) -> Text {
  rescue = game.last_rescue() else return "Rescue was never possible."
  advice(game, "Rescue", rescue)
}

fn advice(game: Game, goal: Str, chance: Rescue) -> Text {
  "{goal} was last possible in panel {chance.panel}. Turn {chance.panel + 1} could have been: {first_turn(game, chance.plan)}"
}

fn first_turn(game: Game, plan: [Move]) -> Text { notation.format_turns(game.village, plan)[0] }
