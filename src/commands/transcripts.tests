// Whole games, with all that they print.
import server/scenarios { CommandResult, run_command }
import ../main { pipe, with_tool }

const loose_spelling: [u8] = embed "transcripts/loose_spelling.txt"
const unknown_name: [u8] = embed "transcripts/unknown_name.txt"
const smothered: [u8] = embed "transcripts/smothered.txt"

test "a game can be typed in either case, by names or initials, with or without commas"
    with scenarios {
  with_tool(() => {
    result = pipe(3, [
      " HELP ",
      "EAT Lutz quinn TELL Bram",
      "tell cleo",
      "eat Quinn,Veit,tell Dirk",
      "tell j",
      "eat q tell Piet",
      "eat Dirk, tell Quinn",
      "tell the pot",
    ])
    expect result.exit_code == 0 and result.stdout == loose_spelling.utf8_lossy()
  })
}

test "the name of whoever would live at the pot's corner stops a piped game" with scenarios {
  with_tool(() => {
    expect pipe(3, ["eat L", "eat Rosa, tell B"]) == CommandResult {
      exit_code: 1,
      stdout: unknown_name.utf8_lossy(),
      stderr: "The comic is in comic.svg\nmouthful: stopped at line 2\n",
    }
  })
}

test "whoever swallows beside the pot and then waits is buried with the word" with scenarios {
  with_tool(() => {
    to_lutz = "eat L Q, tell B\ntell C\neat L, tell D\neat K, tell J\neat L, tell K\ntell L\n"
    result = run_command("play 3", input: "{to_lutz}eat L, wait\nwait\nwait\n")
    expect result.exit_code == 0 and result.stdout == smothered.utf8_lossy()
  })
}
