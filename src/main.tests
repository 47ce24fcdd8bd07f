// These tests run the real main on a simulated machine. So do those in commands/, which share the
// helpers and games at the top of this file.
import server/scenarios { CommandResult, read_file, run_command }

pub fn with_tool(steps: fn()) { scenarios.run(main, autostart: false, steps) }

pub fn pipe(seed: Int, lines: [Text]) -> CommandResult {
  run_command("play {seed}", input: lines.map(line => "{line}\n").join(""))
}

pub const solution_of_3 = """
  eat L, eat Q, tell B
  tell C
  eat L, tell D
  eat K, tell J
  eat L, tell K
  tell L
  tell pot

  """

pub const best_of_3 = """
  eat L, eat Q, tell B
  tell C
  eat Q, eat V, tell D
  tell J
  eat Q, tell P
  eat D, tell Q
  tell pot

  """

pub const loss_of_3 = "eat L Q, tell B\ntell C\ntell D\n"
pub const offer = "Type undo to take back a turn, or quit.\n"

test "solve prints a line for each turn" with scenarios {
  with_tool(() => {
    expect run_command("solve 3")
      == CommandResult { stdout: solution_of_3, stderr: "The comic is in comic.svg\n" }
  })
}

const best_of_15 = """
  eat E, eat Q, tell B
  tell H
  eat Q, tell C
  eat V, tell I
  eat Q, tell J
  tell P
  eat I, eat Q, tell Q
  wait
  tell pot

  """

test "best prints the best win, and draws what playing it does" with scenarios {
  with_tool(() => {
    expect run_command("best 3")
      == CommandResult { stdout: best_of_3, stderr: "The comic is in comic.svg\n" }
    expect run_command("best 15 --out top.svg")
      == CommandResult { stdout: best_of_15, stderr: "The comic is in top.svg\n" }
    _ = run_command("play 15", input: best_of_15)
    expect read_file("top.svg") == read_file("comic.svg")
  })
}

test "what solve prints wins when it's typed into play" with scenarios {
  with_tool(() => {
    result = run_command("play 3", input: solution_of_3)
    expect result.exit_code == 0 and result.stdout.contains("You win!")
  })
}

test "playing the solver's moves makes the solver's comic" with scenarios {
  with_tool(() => {
    _ = run_command("solve 3")
    _ = run_command("play 3 --out mine.svg", input: solution_of_3)
    expect read_file("comic.svg") is some(svg) and svg.contains("Lutz tells the pot.")
    expect read_file("mine.svg") == read_file("comic.svg")
  })
}

test "a comic that can't be saved exits with 1" with scenarios {
  with_tool(() => {
    result = run_command("solve 3 -o nowhere/comic.svg")
    expect result.exit_code == 1 and result.stderr.contains("no such file or folder")
    expect result.stdout == solution_of_3 and result.stderr.contains("nowhere/comic.svg")
    expect read_file("nowhere/comic.svg") is none and read_file("comic.svg") is none
  })
}
