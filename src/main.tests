// These tests run the real main on a simulated machine.
import server/scenarios { CommandResult, run_command }

fn with_tool(scene: fn()) { scenarios.run(main, autostart: false, scene) }

const solution_of_3 = """
  eat L, eat Q, tell B
  tell C
  eat L, tell D
  eat K, tell J
  eat L, tell K
  tell L
  tell pot

  """

test "solve prints a line for each turn" with scenarios {
  with_tool(() => {
    expect run_command("solve 3") == CommandResult { stdout: solution_of_3 }
  })
}

test "a wrong command line exits with 2" with scenarios {
  with_tool(() => {
    expect run_command(each("", "solve", "solve x", "dance 3")).exit_code == 2
  })
}

test "what solve prints wins when it's typed into play" with scenarios {
  with_tool(() => {
    result = run_command("play 3", input: solution_of_3)
    expect result.exit_code == 0 and result.stdout.contains("You win!")
  })
}

test "play stops reading at quit, and at the end of the game" with scenarios {
  with_tool(() => {
    expect not run_command("play 3", input: "quit\nsolve\n").stdout.contains("Turn 1:")
    expect not run_command("play 3", input: "wait\nundo\nsolve\n").stdout.contains("You win!")
  })
}
