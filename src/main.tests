// These tests run the real main on a simulated machine. So do those in commands/, which share the
// helpers and games at the top of this file.
import server/scenarios { CommandResult, read_file, run_command }

pub fn with_tool(steps: fn()) { scenarios.run(main, autostart: false, steps) }

pub fn pipe(seed: Int, lines: [Text]) -> CommandResult {
  run_command("play {seed}", input: lines.map(line => "{line}\n").join(""))
}

pub const solution_of_3 = """
  eat L, eat Q, tell B
  tell C
  eat L, tell D
  eat K, tell J
  eat L, tell K
  tell L
  tell pot

  """

pub const best_of_3 = """
  eat L, eat Q, tell B
  tell C
  eat Q, eat V, tell D
  tell J
  eat Q, tell P
  eat D, tell Q
  tell pot

  """

pub const loss_of_3 = "eat L Q, tell B\ntell C\ntell D\n"
pub const offer = "Type undo to take back a turn, or quit.\n"

test "solve prints a line for each turn" with scenarios {
  with_tool(() => {
    expect run_command("solve 3")
      == CommandResult { stdout: solution_of_3, stderr: "The comic is in comic.svg\n" }
  })
}

const best_of_15 = """
  eat E, eat Q, tell B
  tell H
  eat Q, tell C
  eat V, tell I
  eat Q, tell J
  tell P
  eat I, eat Q, tell Q
  wait
  tell pot

  """

test "best prints the best win, and draws what playing it does" with scenarios {
  with_tool(() => {
    expect run_command("best 3")
      == CommandResult { stdout: best_of_3, stderr: "The comic is in comic.svg\n" }
    expect run_command("best 15 --out top.svg")
      == CommandResult { stdout: best_of_15, stderr: "The comic is in top.svg\n" }
    _ = run_command("play 15", input: best_of_15)
    expect read_file("top.svg") == read_file("comic.svg")
  })
}

test "a wrong command line exits with 2" with scenarios {
  with_tool(() => {
    expect run_command(each("", "solve", "solve x", "best", "dance 3")).exit_code == 2
  })
}

test "what solve prints wins when it's typed into play" with scenarios {
  with_tool(() => {
    result = run_command("play 3", input: solution_of_3)
    expect result.exit_code == 0 and result.stdout.contains("You win!")
  })
}

test "playing the solver's moves makes the solver's comic" with scenarios {
  with_tool(() => {
    _ = run_command("solve 3")
    _ = run_command("play 3 --out mine.svg", input: solution_of_3)
    expect read_file("comic.svg") is some(svg) and svg.contains("Lutz tells the pot.")
    expect read_file("mine.svg") == read_file("comic.svg")
  })
}

test "a comic that can't be saved exits with 1" with scenarios {
  with_tool(() => {
    result = run_command("solve 3 -o nowhere/comic.svg")
    expect result.exit_code == 1 and result.stderr.contains("no such file or folder")
    expect result.stdout == solution_of_3 and result.stderr.contains("nowhere/comic.svg")
    expect read_file("nowhere/comic.svg") is none and read_file("comic.svg") is none
  })
}

test "at a keyboard, the comic is redrawn after each turn" with scenarios {
  with_tool(() => {
    player = scenarios.start_command("play 3", has_terminal: true)
    player.type_text("eat l q tell b\n")
    expect scenarios.becomes_true(1s, () => player.terminal_output().contains("turn 2> "))
    expect read_file("comic.svg") is some(svg) and svg.contains("Old Agnes tells Bram.")
    player.type_text("quit\n")
    expect player.wait_for_exit(1s) == 0
  })
}

test "at a keyboard, a refused line is explained and the game goes on" with scenarios {
  with_tool(() => {
    player = scenarios.start_command("play 3", has_terminal: true)
    player.type_text("tel B\ntell pot\n{best_of_3}")
    expect player.wait_for_exit(1s) == 0
    shown = player.terminal_output()
    expect shown.contains("That isn't a move.") and shown.contains("No street leads from")
    expect shown.contains("You win!") and not shown.contains("stopped")
  })
}

test "at a keyboard, a loss is drawn before the next prompt, and undo rubs it out" with scenarios {
  with_tool(() => {
    _ = run_command("play 3 --out lost.svg", input: loss_of_3)
    _ = run_command("play 3 --out before.svg", input: "eat L Q, tell B\ntell C\n")
    player = scenarios.start_command("play 3", has_terminal: true)
    player.type_text(loss_of_3)
    expect scenarios.becomes_true(1s, () => player.terminal_output().ends_with("turn 4> "))
    expect read_file("comic.svg") == read_file("lost.svg")
    player.type_text("wait\nundo\n")
    expect scenarios.becomes_true(1s, () => player.terminal_output().ends_with("turn 3> "))
    expect player.terminal_output().contains("The game is over.")
    expect read_file("comic.svg") == read_file("before.svg")
    player.type_text("quit\n")
    expect player.wait_for_exit(1s) == 0
  })
}

test "at a keyboard, a win below par is drawn before the next prompt" with scenarios {
  with_tool(() => {
    _ = run_command("solve 3 --out solved.svg")
    player = scenarios.start_command("play 3", has_terminal: true)
    player.type_text("solve\n")
    expect scenarios.becomes_true(1s, () => player.terminal_output().ends_with("turn 8> "))
    expect read_file("comic.svg") == read_file("solved.svg")
    player.type_text("wait\nquit\n")
    expect player.wait_for_exit(1s) == 0 and player.terminal_output().contains("The game is over.")
  })
}

test "solve and best go by --chew, before or after the command" with scenarios {
  with_tool(() => {
    expect run_command(each("solve 3 --chew 4", "--chew 4 solve 3", "solve --chew=4 3"))
      == CommandResult {
        stdout: "eat L, eat Q, tell B\ntell C\ntell D\ntell J\neat L, tell K\ntell L\nwait\nwait\ntell pot\n",
        stderr: "The comic is in comic.svg\n",
      }

    expect run_command("--chew 2 best 8 --out quick.svg") == CommandResult {
      stdout: """
        eat Q, tell A
        eat W, tell B
        eat Q, tell H
        eat P, tell O
        eat Q, tell P
        eat B, tell Q
        tell pot

        """,
      stderr: "The comic is in quick.svg\n",
    }
  })
}

test "--chew changes nothing in the greeting but the par and the map's chewing times"
    with scenarios {
  (time, par) = each((2, 14), (3, 7), (4, 3))
  with_tool(() => {
    usual = run_command("play 3").stdout
    (help, some(rest)) = usual.cut_text("Par is 14 of 23") else panic("the par is given")
    var map = Text(rest.trim_suffix("Free spoons: 2\n"))
    for own in 2..=4 { map = map.replace("{own}", "{time}") }
    expect run_command("play 3 --chew {time}").stdout
      == "{help}Par is {par} of 23{map}Free spoons: 2\n"
  })
}

test "with --chew, best promises the new par, and a win at it ends the game" with scenarios {
  with_tool(() => {
    lines =
      "best\neat L, eat Q, tell B\ntell C\ntell D\neat L, eat Q, tell J\ntell K\ntell L\ntell pot\n"
    result = run_command("play 3 --chew 3", input: lines + each("", "never read\n"))
    expect result.exit_code == 0
    expect result.stdout.contains("You can save 7. Try: eat L, eat Q, tell B\n")
    expect result.stdout.ends_with("You win!\nYou saved 7. That's par!\n")
  })
}

test "with --chew 4, a quick eater's mouth is still full on the third turn" with scenarios {
  with_tool(() => {
    result = run_command("play 3 --chew 4", input: "eat L Q, tell B\ntell C\neat L, tell D\n")
    expect result.exit_code == 1 and result.stderr.ends_with("stopped at line 3\n")
    expect result.stdout.lines().filter(line => line.starts_with("Chewing"))
      == ["Chewing: L for 3 turns, Q for 3 turns", "Chewing: L for 2 turns, Q for 2 turns"]
    expect result.stdout.ends_with("Not with your mouth full, Lutz!\n")
  })
}

test "hint, solve and the last chance for par go by --chew" with scenarios {
  with_tool(() => {
    result = run_command("play 8 --chew 2", input: "hint\nsolve\nundo\nbest\n")
    expect result.exit_code == 0 and result.stdout.contains("\nTry: eat L, eat Q, tell A\n")
    expect result.stdout.contains("""
      You saved 4, and par is 9.
      Par was last possible in panel 0. Turn 1 could have been: eat Q, tell A
      """)
    expect result.stdout.ends_with("You can save 4. Try: tell pot\n")
  })
}

test "a loss with --chew has its last chance" with scenarios {
  with_tool(() => {
    result = run_command("play 3 --chew 4", input: "eat X, tell G\nwait\n")
    advice = "Rescue was last possible in panel 0. Turn 1 could have been: eat L, eat Q, tell B\n"
    expect result.exit_code == 0 and result.stdout.contains("Chewing: X for 3 turns\n")
    expect result.stdout.ends_with("no way to the pot. You lose.\n{advice}{offer}")
  })
}

test "every command's comic gives the pace, under the title and on each roof" with scenarios {
  (time, par) = each((2, 14), (3, 7), (4, 3))
  with_tool(() => {
    _ = run_command("{each("play", "solve", "best")} 3 --chew {time}")
    svg = read_file("comic.svg") else panic("the comic is saved")
    expect svg.contains("'Village 3. Everyone chews for {time} turns.'")
    expect svg.contains("'Par is {par} of 23 villagers saved.'")
    for initial in "ABCDEFGHIJKLMNOPQSTUVWX".chars {
      for shown in 2..=4 { expect svg.contains("'{initial}{shown}'") == (shown == time) }
    }
  })
}

test "at a keyboard, the comic gives the pace before the first prompt" with scenarios {
  with_tool(() => {
    player = scenarios.start_command("play 3 --chew 4", has_terminal: true)
    expect scenarios.becomes_true(1s, () => player.terminal_output().ends_with("turn 1> "))
    expect read_file("comic.svg") is some(svg) and svg.contains("Everyone chews for 4 turns.")
    player.type_text("quit\n")
    expect player.wait_for_exit(1s) == 0
  })
}

test "both of the comic's marks go by --chew" with scenarios {
  // At his own pace, Lutz would be buried on the third turn of the first game.
  (command, lines, banner) = each<(Str, Text, Str)>(
    ("play 3 --chew 4", "{loss_of_3}tell J\ntell K\n", "Last chance! Next: eat L, tell K"),
    ("solve 8 --chew 2", "", "Last chance for par! Next: eat Q, tell A"),
  )
  with_tool(() => {
    expect run_command(command, input: lines).exit_code == 0
    expect read_file("comic.svg") is some(svg) and svg.contains("'{banner}'")
  })
}

test "a wrong or missing N exits with 2, names --chew and saves no comic" with scenarios {
  command = each("play", "solve", "best")
  option = "--chew" + each(" 1", " 5", " 0", " -3", " 259", " 3.0", " x", "=", "", "=9 --chew 3")
  with_tool(() => {
    result =
      run_command(each("{command} 3 {option}", "{command} {option} 8", "{option} {command} 3"))
    expect result.exit_code == 2 and result.stdout == "" and result.stderr.contains("--chew")
    expect read_file("comic.svg") is none
  })
}

test "a village that can't be won at that pace is refused, and the last comic stays"
    with scenarios {
  (seed, time) = each((35, 2), (4, 3), (1, 4))
  with_tool(() => {
    scenarios.write_file("comic.svg", "an earlier game")
    expect run_command("{each("play", "solve", "best")} {seed} --chew {time}") == CommandResult {
      exit_code: 2,
      stderr: "mouthful: village {seed} can't be won with --chew {time}\n",
    }

    expect read_file("comic.svg") == "an earlier game"
  })
}

test "--help gives --chew" with scenarios {
  with_tool(() => {
    expect run_command(each("--help", "play --help")).stdout.contains("--chew N")
  })
}

// Each of these has all that one game prints.
const loose_spelling: [u8] = embed "transcripts/loose_spelling.txt"
const unknown_name: [u8] = embed "transcripts/unknown_name.txt"
const smothered: [u8] = embed "transcripts/smothered.txt"

test "a game can be typed in either case, by names or initials, with or without commas"
    with scenarios {
  with_tool(() => {
    result = pipe(3, [
      " HELP ",
      "EAT Lutz quinn TELL Bram",
      "tell cleo",
      "eat Quinn,Veit,tell Dirk",
      "tell j",
      "eat q tell Piet",
      "eat Dirk, tell Quinn",
      "tell the pot",
    ])
    expect result.exit_code == 0 and result.stdout == loose_spelling.utf8_lossy()
  })
}

test "the name of whoever would live at the pot's corner stops a piped game" with scenarios {
  with_tool(() => {
    expect pipe(3, ["eat L", "eat Rosa, tell B"]) == CommandResult {
      exit_code: 1,
      stdout: unknown_name.utf8_lossy(),
      stderr: "The comic is in comic.svg\nmouthful: stopped at line 2\n",
    }
  })
}

test "whoever swallows beside the pot and then waits is buried with the word" with scenarios {
  with_tool(() => {
    to_lutz = "eat L Q, tell B\ntell C\neat L, tell D\neat K, tell J\neat L, tell K\ntell L\n"
    result = run_command("play 3", input: "{to_lutz}eat L, wait\nwait\nwait\n")
    expect result.exit_code == 0 and result.stdout == smothered.utf8_lossy()
  })
}

test "the lowest seed is read as a seed, and not as an option" with scenarios {
  with_tool(() => {
    expect run_command("best -9223372036854775808") == CommandResult {
      stdout: """
        eat R, tell H
        eat J, tell N
        tell O
        wait
        eat R, tell U
        eat N, tell P
        tell Q
        tell R
        tell pot

        """,
      stderr: "The comic is in comic.svg\n",
    }
  })
}

test "a command isn't taken for the N of --chew" with scenarios {
  with_tool(() => {
    result = run_command("--chew play 3")
    expect result.exit_code == 2 and result.stdout == ""
    expect result.stderr.contains("--chew needs 2, 3 or 4") and read_file("comic.svg") is none
  })
}

test "a refused pace reads no moves, and saves no comic" with scenarios {
  with_tool(() => {
    expect run_command("play 1 --chew 4", input: "hint\n")
      == CommandResult { exit_code: 2, stderr: "mouthful: village 1 can't be won with --chew 4\n" }
    expect read_file("comic.svg") is none
  })
}
