// These tests run the real main on a simulated machine.
import server/scenarios { CommandResult, read_file, run_command }

fn with_tool(scene: fn()) { scenarios.run(main, autostart: false, scene) }

const solution_of_3 = """
  eat L, eat Q, tell B
  tell C
  eat L, tell D
  eat K, tell J
  eat L, tell K
  tell L
  tell pot

  """

test "solve prints a line for each turn" with scenarios {
  with_tool(() => {
    expect run_command("solve 3")
      == CommandResult { stdout: solution_of_3, stderr: "The comic is in comic.svg\n" }
  })
}

test "a wrong command line exits with 2" with scenarios {
  with_tool(() => {
    expect run_command(each("", "solve", "solve x", "dance 3")).exit_code == 2
  })
}

test "what solve prints wins when it's typed into play" with scenarios {
  with_tool(() => {
    result = run_command("play 3", input: solution_of_3)
    expect result.exit_code == 0 and result.stdout.contains("You win!")
  })
}

test "play stops reading at quit, and at the end of the game" with scenarios {
  with_tool(() => {
    expect not run_command("play 3", input: "quit\nsolve\n").stdout.contains("Turn 1:")
    expect not run_command("play 3", input: "wait\nundo\nsolve\n").stdout.contains("You win!")
  })
}

test "playing the solver's moves makes the solver's comic" with scenarios {
  with_tool(() => {
    _ = run_command("solve 3")
    _ = run_command("play 3 --out mine.svg", input: solution_of_3)
    expect read_file("comic.svg") is some(svg) and svg.contains("Lutz tells the pot.")
    expect read_file("mine.svg") == read_file("comic.svg")
  })
}

test "a comic that can't be saved exits with 1" with scenarios {
  with_tool(() => {
    result = run_command("solve 3 -o nowhere/comic.svg")
    expect result.exit_code == 1 and result.stderr.contains("no such file or folder")
  })
}

test "at a keyboard, the comic is redrawn after each turn" with scenarios {
  with_tool(() => {
    player = scenarios.start_command("play 3", has_terminal: true)
    player.type_text("eat l q tell b\n")
    expect scenarios.becomes_true(1s, () => player.terminal_output().contains("turn 2> "))
    expect read_file("comic.svg") is some(svg) and svg.contains("Old Agnes tells Bram.")
    player.type_text("quit\n")
    expect player.wait_for_exit(1s) == 0
  })
}

test "a typo stops a piped game at its line, with the comic so far" with scenarios {
  with_tool(() => {
    quitter = run_command("play 3 --out quit.svg", input: "eat L Q, tell B\nquit\n")
    lines =
      "eat L Q, tell B\ntel C\neat L, tell D\neat K, tell J\neat L, tell K\ntell L\ntell pot\n"
    expect run_command("play 3", input: lines) == CommandResult {
      exit_code: 1,
      stdout: "{quitter.stdout}That isn't a move. Type help to see the moves.\n",
      stderr: "The comic is in comic.svg\nmouthful: stopped at line 2\n",
    }

    expect read_file("comic.svg") == read_file("quit.svg")
  })
}

test "a forbidden move stops a piped game, and a blank line or an idle undo is just counted"
    with scenarios {
  with_tool(() => {
    result = run_command("play 3", input: "undo\n\neat L Q\neat X\ntell B\n")
    expect result.exit_code == 1 and result.stderr.ends_with("stopped at line 4\n")
    expect result.stdout.contains("Free spoons: 2\nThere's nothing to take back.\n")
    expect result.stdout.ends_with("Free spoons: 0\nBoth spoons are in use.\n")
  })
}

test "at a keyboard, a refused line is explained and the game goes on" with scenarios {
  with_tool(() => {
    player = scenarios.start_command("play 3", has_terminal: true)
    player.type_text("tel B\ntell pot\n{solution_of_3}")
    expect player.wait_for_exit(1s) == 0
    shown = player.terminal_output()
    expect shown.contains("That isn't a move.") and shown.contains("No street leads from")
    expect shown.contains("You win!") and not shown.contains("stopped")
  })
}
