import server/scenarios { CommandResult, read_file, run_command }
import ./main { with_tool }

test "a wrong command line exits with 2" with scenarios {
  with_tool(() => {
    expect run_command(each("", "solve", "solve x", "best", "dance 3")).exit_code == 2
  })
}

test "a wrong or missing N exits with 2, names --chew and saves no comic" with scenarios {
  command = each("play", "solve", "best")
  option = "--chew" + each(" 1", " 5", " 0", " -3", " 259", " 3.0", " x", "=", "", "=9 --chew 3")
  with_tool(() => {
    result =
      run_command(each("{command} 3 {option}", "{command} {option} 8", "{option} {command} 3"))
    expect result.exit_code == 2 and result.stdout == "" and result.stderr.contains("--chew")
    expect read_file("comic.svg") is none
  })
}

test "a command isn't taken for the N of --chew" with scenarios {
  with_tool(() => {
    result = run_command("--chew play 3")
    expect result.exit_code == 2 and result.stdout == ""
    expect result.stderr.contains("--chew needs 2, 3 or 4") and read_file("comic.svg") is none
  })
}

test "--help gives --chew" with scenarios {
  with_tool(() => {
    expect run_command(each("--help", "play --help")).stdout.contains("--chew N")
  })
}

test "the lowest seed is read as a seed, and not as an option" with scenarios {
  with_tool(() => {
    expect run_command("best -9223372036854775808") == CommandResult {
      stdout: """
        eat R, tell H
        eat J, tell N
        tell O
        wait
        eat R, tell U
        eat N, tell P
        tell Q
        tell R
        tell pot

        """,
      stderr: "The comic is in comic.svg\n",
    }
  })
}
