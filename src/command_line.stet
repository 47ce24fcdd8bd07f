// Reads the command line. The comments on Options and Command are what --help prints.
import cli
import ./village { ChewingTime }

// Not With Your Mouth Full: get the word to the porridge pot before the village is buried.
pub data Options {
  out: cli.File?,      // where to save the comic, if not in comic.svg
  chew: ChewingTime?,  // let everyone chew for N turns
  command: Command,
}

pub type Command =
  | play(seed: Int)   // type your own moves
  | solve(seed: Int)  // print the moves that win
  | best(seed: Int)   // print the moves that save the most villagers

Options is cli.Cli {
  out as "-o --out FILE", chew as "--chew N", command as "COMMAND"
}

pub fn Options.seed(self) -> Int {
  match @command {
    :play(number) | :solve(number) | :best(number) => number
  }
}

// `--chew` is read twice, first by `has_wrong_chew` and then by cli, so the two have to agree on
// its name and its type. The message below spells out that type's range.
pub fn read() -> Options {
  if has_wrong_chew(Env.args().map(word => "{word}")) {
    fail cli.invalid("mouthful", "--chew needs 2, 3 or 4 after it")
  }

  cli.read<Options>("mouthful")
}

// cli would take "play" for the N of `--chew play 3`, and then blame the 3 for not being a command.
fn has_wrong_chew(words: [Text]) -> Bool {
  for at, word in words {
    (name, joined) = word.cut('=')
    if name != "--chew" { continue }
    value = joined else words.get(at + 1) else return true
    number = value.to_int() else return true
    if ChewingTime.of(number) is none { return true }
  }

  false
}
