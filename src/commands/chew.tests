// With --chew, every command goes by the new pace, or refuses a village that can't be won at it.
import server/scenarios { CommandResult, read_file, run_command }
import ../main { loss_of_3, offer, with_tool }

test "solve and best go by --chew, before or after the command" with scenarios {
  with_tool(() => {
    expect run_command(each("solve 3 --chew 4", "--chew 4 solve 3", "solve --chew=4 3"))
      == CommandResult {
        stdout: "eat L, eat Q, tell B\ntell C\ntell D\ntell J\neat L, tell K\ntell L\nwait\nwait\ntell pot\n",
        stderr: "The comic is in comic.svg\n",
      }

    expect run_command("--chew 2 best 8 --out quick.svg") == CommandResult {
      stdout: """
        eat Q, tell A
        eat W, tell B
        eat Q, tell H
        eat P, tell O
        eat Q, tell P
        eat B, tell Q
        tell pot

        """,
      stderr: "The comic is in quick.svg\n",
    }
  })
}

test "--chew changes nothing in the greeting but the par and the map's chewing times"
    with scenarios {
  (time, par) = each((2, 14), (3, 7), (4, 3))
  with_tool(() => {
    usual = run_command("play 3").stdout
    (help, some(rest)) = usual.cut_text("Par is 14 of 23") else panic("the par is given")
    var map = Text(rest.trim_suffix("Free spoons: 2\n"))
    for own in 2..=4 { map = map.replace("{own}", "{time}") }
    expect run_command("play 3 --chew {time}").stdout
      == "{help}Par is {par} of 23{map}Free spoons: 2\n"
  })
}

test "with --chew, best promises the new par, and a win at it ends the game" with scenarios {
  with_tool(() => {
    lines =
      "best\neat L, eat Q, tell B\ntell C\ntell D\neat L, eat Q, tell J\ntell K\ntell L\ntell pot\n"
    result = run_command("play 3 --chew 3", input: lines + each("", "never read\n"))
    expect result.exit_code == 0
    expect result.stdout.contains("You can save 7. Try: eat L, eat Q, tell B\n")
    expect result.stdout.ends_with("You win!\nYou saved 7. That's par!\n")
  })
}

test "with --chew 4, a quick eater's mouth is still full on the third turn" with scenarios {
  with_tool(() => {
    result = run_command("play 3 --chew 4", input: "eat L Q, tell B\ntell C\neat L, tell D\n")
    expect result.exit_code == 1 and result.stderr.ends_with("stopped at line 3\n")
    expect result.stdout.lines().filter(line => line.starts_with("Chewing"))
      == ["Chewing: L for 3 turns, Q for 3 turns", "Chewing: L for 2 turns, Q for 2 turns"]
    expect result.stdout.ends_with("Not with your mouth full, Lutz!\n")
  })
}

test "hint, solve and the last chance for par go by --chew" with scenarios {
  with_tool(() => {
    result = run_command("play 8 --chew 2", input: "hint\nsolve\nundo\nbest\n")
    expect result.exit_code == 0 and result.stdout.contains("\nTry: eat L, eat Q, tell A\n")
    expect result.stdout.contains("""
      You saved 4, and par is 9.
      Par was last possible in panel 0. Turn 1 could have been: eat Q, tell A
      """)
    expect result.stdout.ends_with("You can save 4. Try: tell pot\n")
  })
}

test "a loss with --chew has its last chance" with scenarios {
  with_tool(() => {
    result = run_command("play 3 --chew 4", input: "eat X, tell G\nwait\n")
    advice = "Rescue was last possible in panel 0. Turn 1 could have been: eat L, eat Q, tell B\n"
    expect result.exit_code == 0 and result.stdout.contains("Chewing: X for 3 turns\n")
    expect result.stdout.ends_with("no way to the pot. You lose.\n{advice}{offer}")
  })
}

test "every command's comic gives the pace, under the title and on each roof" with scenarios {
  (time, par) = each((2, 14), (3, 7), (4, 3))
  with_tool(() => {
    _ = run_command("{each("play", "solve", "best")} 3 --chew {time}")
    svg = read_file("comic.svg") else panic("the comic is saved")
    expect svg.contains("'Village 3. Everyone chews for {time} turns.'")
    expect svg.contains("'Par is {par} of 23 villagers saved.'")
    for initial in "ABCDEFGHIJKLMNOPQSTUVWX".chars {
      for shown in 2..=4 { expect svg.contains("'{initial}{shown}'") == (shown == time) }
    }
  })
}

test "both of the comic's marks go by --chew" with scenarios {
  // At his own pace, Lutz would be buried on the third turn of the first game.
  (command, lines, banner) = each<(Str, Text, Str)>(
    ("play 3 --chew 4", "{loss_of_3}tell J\ntell K\n", "Last chance! Next: eat L, tell K"),
    ("solve 8 --chew 2", "", "Last chance for par! Next: eat Q, tell A"),
  )
  with_tool(() => {
    expect run_command(command, input: lines).exit_code == 0
    expect read_file("comic.svg") is some(svg) and svg.contains("'{banner}'")
  })
}

test "a village that can't be won at that pace is refused, and the last comic stays"
    with scenarios {
  (seed, time) = each((35, 2), (4, 3), (1, 4))
  with_tool(() => {
    scenarios.write_file("comic.svg", "an earlier game")
    expect run_command("{each("play", "solve", "best")} {seed} --chew {time}") == CommandResult {
      exit_code: 2,
      stderr: "mouthful: village {seed} can't be won with --chew {time}\n",
    }

    expect read_file("comic.svg") == "an earlier game"
  })
}

test "a refused pace reads no moves, and saves no comic" with scenarios {
  with_tool(() => {
    expect run_command("play 1 --chew 4", input: "hint\n")
      == CommandResult { exit_code: 2, stderr: "mouthful: village 1 can't be won with --chew 4\n" }
    expect read_file("comic.svg") is none
  })
}
