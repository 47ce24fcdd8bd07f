import cli
import ./builder
import ./notation
import ./rules
import ./solver

// Not With Your Mouth Full: get the word to the porridge pot before the village is buried.
type Command =
  | solve(seed: Int)  // print the moves that win a village

Command is cli.Cli

fn solve(seed: Int) {
  village = builder.build(seed)
  plan = solver.solve(village, rules.opening(village)) else panic("every village can be won")
  for line in notation.format_turns(village, plan) { Console.print(line) }
}

fn main() -> u8 {
  command = cli.read<Command>("mouthful") catch e { return cli.report(e) }
  match command {
    :solve(seed) => solve(seed)
  }

  0
}
