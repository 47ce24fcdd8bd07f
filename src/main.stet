import cli
import io
import ./builder
import ./comic
import ./driver
import ./game { Game }
import ./notation
import ./rules
import ./solver

// Not With Your Mouth Full: get the word to the porridge pot before the village is buried.
data Options {
  out: cli.File?,  // where to save the comic, if not in comic.svg
  command: Command,
}

type Command =
  | play(seed: Int)   // type your own moves
  | solve(seed: Int)  // print the moves that win

Options is cli.Cli { out as "-o --out FILE", command as "COMMAND" }

fn play(seed: Int, out: Path) -> Game {
  var game = Game.new(builder.build(seed)), input = io.stdin()
  Console.print(driver.greeting(game))
  while not game.is_over() {
    // Someone at a keyboard can keep the comic open, and use it as their board.
    if Terminal.is_terminal(:input) {
      io.save(out, comic.draw(game, seed))
      io.write_stdout("turn {game.turn()}> ")
    }

    line = input.read_line() else break
    :say(text) = driver.respond(edit game, line.utf8_lossy()) else break
    Console.print(text)
  }

  game
}

fn solve(seed: Int) -> Game {
  var game = Game.new(builder.build(seed))
  plan = solver.solve(game.village, game.position()) else panic("every village can be won")
  game.make(plan) catch _ { panic("the rules allow the solver's moves") }
  for line in notation.format_turns(game.village, plan) { Console.print(line) }
  game
}

fn run(options: Options) {
  out: Path = options.out?.path() else "comic.svg"
  (game, seed) = match options.command {
    :play(seed) => (play(seed, out), seed)
    :solve(seed) => (solve(seed), seed)
  }

  io.save(out, comic.draw(game, seed))
  io.print_error("The comic is in {out}")
}

fn main() -> u8 {
  options = cli.read<Options>("mouthful") catch e { return cli.report(e) }
  run(options) catch e { return io.report(1, "mouthful: {e}") }
  0
}
