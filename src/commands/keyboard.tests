// At a keyboard, `play` keeps the comic up to date, and reads on after a refused line.
import server/scenarios { read_file, run_command }
import ../main { best_of_3, loss_of_3, with_tool }

test "at a keyboard, the comic is redrawn after each turn" with scenarios {
  with_tool(() => {
    player = scenarios.start_command("play 3", has_terminal: true)
    player.type_text("eat l q tell b\n")
    expect scenarios.becomes_true(1s, () => player.terminal_output().contains("turn 2> "))
    expect read_file("comic.svg") is some(svg) and svg.contains("Old Agnes tells Bram.")
    player.type_text("quit\n")
    expect player.wait_for_exit(1s) == 0
  })
}

test "at a keyboard, a refused line is explained and the game goes on" with scenarios {
  with_tool(() => {
    player = scenarios.start_command("play 3", has_terminal: true)
    player.type_text("tel B\ntell pot\n{best_of_3}")
    expect player.wait_for_exit(1s) == 0
    shown = player.terminal_output()
    expect shown.contains("That isn't a move.") and shown.contains("No street leads from")
    expect shown.contains("You win!") and not shown.contains("stopped")
  })
}

test "at a keyboard, a loss is drawn before the next prompt, and undo rubs it out" with scenarios {
  with_tool(() => {
    _ = run_command("play 3 --out lost.svg", input: loss_of_3)
    _ = run_command("play 3 --out before.svg", input: "eat L Q, tell B\ntell C\n")
    player = scenarios.start_command("play 3", has_terminal: true)
    player.type_text(loss_of_3)
    expect scenarios.becomes_true(1s, () => player.terminal_output().ends_with("turn 4> "))
    expect read_file("comic.svg") == read_file("lost.svg")
    player.type_text("wait\nundo\n")
    expect scenarios.becomes_true(1s, () => player.terminal_output().ends_with("turn 3> "))
    expect player.terminal_output().contains("The game is over.")
    expect read_file("comic.svg") == read_file("before.svg")
    player.type_text("quit\n")
    expect player.wait_for_exit(1s) == 0
  })
}

test "at a keyboard, a win below par is drawn before the next prompt" with scenarios {
  with_tool(() => {
    _ = run_command("solve 3 --out solved.svg")
    player = scenarios.start_command("play 3", has_terminal: true)
    player.type_text("solve\n")
    expect scenarios.becomes_true(1s, () => player.terminal_output().ends_with("turn 8> "))
    expect read_file("comic.svg") == read_file("solved.svg")
    player.type_text("wait\nquit\n")
    expect player.wait_for_exit(1s) == 0 and player.terminal_output().contains("The game is over.")
  })
}

test "at a keyboard, the comic gives the pace before the first prompt" with scenarios {
  with_tool(() => {
    player = scenarios.start_command("play 3 --chew 4", has_terminal: true)
    expect scenarios.becomes_true(1s, () => player.terminal_output().ends_with("turn 1> "))
    expect read_file("comic.svg") is some(svg) and svg.contains("Everyone chews for 4 turns.")
    player.type_text("quit\n")
    expect player.wait_for_exit(1s) == 0
  })
}
