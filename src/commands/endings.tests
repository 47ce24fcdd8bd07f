// What `play` does after a loss or a win: when it reads on, what it advises, and what undo leaves.
import server/scenarios { CommandResult, read_file, run_command }
import ../builder
import ../main { best_of_3, loss_of_3, offer, pipe, solution_of_3, with_tool }
import ../notation
import ../samples

const advice_for_3 = "Rescue was last possible in panel 2. Turn 3 could have been: eat L, tell D\n"

const short_win_of_3 = """
  You win!
  You saved 6, and par is 14.
  Par was last possible in panel 2. Turn 3 could have been: eat Q, eat V, tell D
  {offer}
  """

test "play stops reading at quit, and at a win at par" with scenarios {
  with_tool(() => {
    expect not run_command("play 3", input: "quit\nsolve\n").stdout.contains("Turn 1:")
    result = run_command("play 3", input: "{best_of_3}this line is never read\n")
    expect result.exit_code == 0
      and result.stdout.ends_with("You win!\nYou saved 14. That's par!\n")
    expect run_command("play 18", input: "solve\nundo\n").stdout
      .ends_with("You win!\nYou saved 1. That's par!\n")
  })
}

test "a loss offers undo, and keeps its ending and its mark if it's left" with scenarios {
  with_tool(() => {
    result = run_command("play 3", input: loss_of_3 + each("", "quit\nundo\n"))
    expect result.exit_code == 0 and result.stdout.ends_with("You lose.\n{advice_for_3}{offer}")
    expect read_file("comic.svg") is some(svg)
      and svg.contains("no way to the pot.")
      and svg.contains("Last chance! Next: eat L, tell D")
  })
}

test "the last chance can be tried after a loss, and wins the solver's comic" with scenarios {
  with_tool(() => {
    _ = run_command("solve 3 --out solved.svg")
    rescue = "undo\neat L, tell D\neat K, tell J\neat L, tell K\ntell L\ntell pot\n"
    result = run_command("play 3", input: "{loss_of_3}{rescue}")
    expect result.exit_code == 0 and result.stdout.ends_with(short_win_of_3)
    expect read_file("comic.svg") == read_file("solved.svg")
  })
}

test "after a loss, a hint finds no rescue, map shows the loss, and a move is refused"
    with scenarios {
  with_tool(() => {
    loss = run_command("play 3 --out lost.svg", input: loss_of_3).stdout
    lost_map = loss.cut_text("Turn 3: Cleo tells Dirk.\n").1 else panic("turn 3 is played")
    expect run_command("play 3", input: "{loss_of_3}hint\nmap\nwait\nundo\n") == CommandResult {
      exit_code: 1,
      stdout: "{loss}Nothing can save the village now. {advice_for_3}{lost_map}The game is over.\n",
      stderr: "The comic is in comic.svg\nmouthful: stopped at line 6\n",
    }

    expect read_file("comic.svg") == read_file("lost.svg")
  })
}

test "a loss on the first turn is undone to the opening" with scenarios {
  with_tool(() => {
    result = run_command("play 3", input: "tell B\nsolve\nundo\nundo\nhint\nquit\nwait\n")
    advice = "Rescue was last possible in panel 0. Turn 1 could have been: eat L, eat Q, tell B\n"
    expect result.exit_code == 0
    expect result.stdout.contains("{advice}{offer}Nothing can save the village now. {advice}")
    expect result.stdout.ends_with("There's nothing to take back.\nTry: eat L, eat Q, tell B\n")
  })
}

test "after a win below par, the driver reads on until quit or a refused line" with scenarios {
  with_tool(() => {
    quitter = run_command("play 3", input: "{loss_of_3}best\nundo\nbest\nsolve\nquit\nwait\n")
    expect quitter.exit_code == 0 and quitter.stdout.ends_with(short_win_of_3)
    typo = run_command("play 3", input: "{solution_of_3}this line is read\n")
    expect typo.exit_code == 1 and typo.stderr.ends_with("stopped at line 8\n")

    result = run_command("play 2", input: "solve\nwait\nundo\n")
    expect result.exit_code == 1 and result.stderr.ends_with("stopped at line 2\n")
    expect result.stdout.ends_with("""
      You saved 1, and par is 5.
      Par was last possible in panel 0. Turn 1 could have been: eat L, eat Q, tell A
      {offer}The game is over.

      """)
  })
}

test "a win below par needs no hint, is shown again by map, and can be undone and bettered"
    with scenarios {
  with_tool(() => {
    win = run_command("play 1", input: "solve\n").stdout
    won_map = win.cut_text("Turn 9: Klara tells the pot.\n").1 else panic("turn 9 is played")
    expect won_map.ends_with("""
      You saved 12, and par is 14.
      Par was last possible in panel 6. Turn 7 could have been: eat K, eat P, tell K
      {offer}
      """)

    lines = "solve\nhint\nbest\nsolve\nmap\nundo\nundo\nbest\nundo\nbest\neat K, eat P, tell K\nwait\ntell pot\n"
    result = run_command("play 1", input: lines)
    expect result.stdout.starts_with(win + "The pot has already stopped.\n".repeat(3) + won_map)
    expect result.stdout.lines().filter(line => line.starts_with("You can save"))
      == ["You can save 13. Try: eat U, wait", "You can save 14. Try: eat K, eat P, tell K"]
    expect result.exit_code == 0 and result.stdout.ends_with("You saved 14. That's par!\n")
  })
}

// Pipes in two games that should come to the same point, and then asks the same of each. Expects
// the same answers and the same comic, and returns all that each game printed.
fn expect_no_trace(seed: Int, undone: [Text], never_played: [Text], last: Text) -> (Text, Text) {
  questions: List<Text> = ["help", "map", "hint", last]
  expected = pipe(seed, never_played + questions)
  comic_without = read_file("comic.svg")
  result = pipe(seed, undone + questions)
  expect result.exit_code == 0 and after_help(result) == after_help(expected)
  expect read_file("comic.svg") == comic_without
  (result.stdout, expected.stdout)
}

// Returns what was printed after the last `help`.
fn after_help(result: CommandResult) -> Text {
  result.stdout.split_text("is porridge.\n").list().last() else panic("a split has a part")
}

fn undos(count: Size) -> List<Text> { List.filled(count, Text("undo")) }

test "any loss that's undone leaves the game and the comic as if its turn had never been played"
    with scenarios {
  seed = each(0..12)
  place = builder.build(seed)
  moves = samples.losing_moves(place, seed)

  // The orders to eat have lines of their own, and still go with the turn.
  lost = moves.map(move => notation.format(place, [move]))
  turns = notation.format_turns(place, moves)
  count = min(each(1, 2), turns.size)
  with_tool(() => {
    undone = lost + ["map", "solve"] + undos(count)
    (shown, shown_without) =
      expect_no_trace(seed, undone, turns[..turns.size - count], last: "solve")
    expect shown.count("You lose.") == 2

    // The last `solve` offers undo too, if it wins below par.
    expect shown.count(offer) == 2 + shown_without.count("Par was last possible")
  })
}

test "a win below par that's undone leaves no trace" with scenarios {
  (seed, count) = (each(1, 2, 3), each(1, 3))
  place = builder.build(seed)
  turns = notation.format_turns(place, samples.winning_moves(place))
  with_tool(() => {
    _ = expect_no_trace(seed, turns + undos(count), turns[..turns.size - count], last: "best")
  })
}
