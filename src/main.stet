import cli
import io
import ./builder
import ./driver
import ./game { Game }
import ./notation
import ./rules
import ./solver

// Not With Your Mouth Full: get the word to the porridge pot before the village is buried.
type Command =
  | play(seed: Int)   // type your moves
  | solve(seed: Int)  // print the moves that win a village

Command is cli.Cli

fn play(seed: Int) {
  var game = Game.new(builder.build(seed)), input = io.stdin()
  Console.print(driver.greeting(game))
  while not game.is_over() {
    if Terminal.is_terminal(:input) { io.write_stdout("turn {game.turn()}> ") }
    line = input.read_line() else break
    :say(text) = driver.respond(edit game, line.utf8_lossy()) else break
    Console.print(text)
  }
}

fn solve(seed: Int) {
  village = builder.build(seed)
  plan = solver.solve(village, rules.opening(village)) else panic("every village can be won")
  for line in notation.format_turns(village, plan) { Console.print(line) }
}

fn main() -> u8 {
  command = cli.read<Command>("mouthful") catch e { return cli.report(e) }
  match command {
    :play(seed) => play(seed)
    :solve(seed) => solve(seed)
  }

  0
}
