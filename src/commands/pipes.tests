// A piped game stops at its first refused line, and draws the turns before it.
import server/scenarios { CommandResult, read_file, run_command }
import ../best
import ../builder
import ../comic
import ../game { Game }
import ../main { pipe, with_tool }
import ../model
import ../notation
import ../rules { Move }
import ../samples { SmallSeed }
import ../solver
import ../village

test "a typo stops a piped game at its line, with the comic so far" with scenarios {
  with_tool(() => {
    quitter = run_command("play 3 --out quit.svg", input: "eat L Q, tell B\nquit\n")
    lines =
      "eat L Q, tell B\ntel C\neat L, tell D\neat K, tell J\neat L, tell K\ntell L\ntell pot\n"
    expect run_command("play 3", input: lines) == CommandResult {
      exit_code: 1,
      stdout: "{quitter.stdout}That isn't a move. Type help to see the moves.\n",
      stderr: "The comic is in comic.svg\nmouthful: stopped at line 2\n",
    }

    expect read_file("comic.svg") == read_file("quit.svg")
  })
}

test "a forbidden move stops a piped game, and a blank line or an idle undo is just counted"
    with scenarios {
  with_tool(() => {
    result = run_command("play 3", input: "undo\n\neat L Q\neat X\ntell B\n")
    expect result.exit_code == 1 and result.stderr.ends_with("stopped at line 4\n")
    expect result.stdout.contains("Free spoons: 2\nThere's nothing to take back.\n")
    expect result.stdout.ends_with("Free spoons: 0\nBoth spoons are in use.\n")
  })
}

// What comes next in a piped game. `good` is the solver's next few moves, `finest` is the best win,
// `lose` is waiting until the game is lost, and another `u8` picks from a list.
type Line =
  | good(count: u8)
  | finest
  | lose
  | allowed(u8)
  | any_move(Move)
  | undo
  | solve
  | idle(u8)
  | garbled(u8)

type Lines = List<Line> where it.size <= 12

const idle_lines: [Str] = ["", "  ", "map", "help", "HINT", "best"]
const garbled_lines: [Str] = ["tel B", "tell", "eat zed", "wait, wait", "undo 2", "stop", "é"]

// What has been piped in, and what the model makes of it. `history` has the moves that stand.
data Script {
  place: village.Village,
  par: Int,
  lines: List<Text> = [],
  history: List<Move> = [],
  is_refused: Bool = false,
}

fn Script.plain(self) -> model.Model {
  model.after(@place, @history) else panic("the history has only allowed moves")
}

fn Script.has_ended(self) -> Bool {
  @is_refused or (@plain().is_won() and @plain().unburied().size == @par)
}

fn Script.plan(self) -> List<Move> {
  solver.solve(@place, samples.after(@place, @history)) else []
}

fn Script.best_plan(self) -> List<Move> {
  best.win(@place, samples.after(@place, @history))?.plan else []
}

fn Script.add_move(edit self, move: Move) {
  @lines.push(notation.format(@place, [move]))
  @is_refused = model.after(@place, @history + [move]) is none
  if not @is_refused { @history.push(move) }
}

fn Script.add(edit self, line: Line) {
  match line {
    :good(count) => for move in @plan().first_items(count % 8) { @add_move(move) }
    :finest => for move in @best_plan() { @add_move(move) }
    :lose => while not @plain().is_over() { @add_move(:wait) }
    :allowed(pick) => {
      choices = @plain().allowed_moves()
      @add_move(if choices.is_empty() { :wait } else { choices[pick % choices.size] })
    }
    :any_move(move) => @add_move(move)
    :undo => {
      @lines.push("undo")
      model.undo(edit @history)
    }
    :solve => {
      @lines.push("solve")
      @history += @plan()
    }
    :idle(pick) => @lines.push(idle_lines[pick % idle_lines.size])
    :garbled(pick) => {
      @lines.push(garbled_lines[pick % garbled_lines.size])
      @is_refused = true
    }
  }
}

test "a piped game exits with 0 exactly when no line is refused, and draws the moves that stand" (
  seed: SmallSeed,
  lines: Lines,
) with scenarios {
  place = builder.build(seed)
  var script = Script { place, par: Game.new(place).par }
  for line in lines {
    if not script.has_ended() { script.add(line) }
  }

  with_tool(() => {
    // None of these may be read.
    rest: List<Text> = if script.has_ended() { ["undo", "tel B", "solve"] } else { [] }
    result = pipe(seed, script.lines + rest)
    expect result.exit_code == Int(script.is_refused)
    expect read_file("comic.svg") == comic.draw(samples.game_of(script.place, script.history), seed)
    if script.is_refused {
      expect result.stderr.ends_with("stopped at line {script.lines.size}\n")
      before = pipe(seed, script.lines[..script.lines.size - 1])
      expect result.stdout.strip_prefix(before.stdout) is some(reason) and reason.count("\n") == 1
    } else {
      expect result.stderr == "The comic is in comic.svg\n"
    }
  })
}
