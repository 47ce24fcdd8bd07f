import cli
import io
import ./best
import ./builder
import ./comic
import ./driver
import ./game { Game }
import ./notation
import ./rules { Move, Position }
import ./solver
import ./village { ChewingTime, Village }

// Not With Your Mouth Full: get the word to the porridge pot before the village is buried.
data Options {
  out: cli.File?,      // where to save the comic, if not in comic.svg
  chew: ChewingTime?,  // let everyone chew for N turns
  command: Command,
}

type Command =
  | play(seed: Int)   // type your own moves
  | solve(seed: Int)  // print the moves that win
  | best(seed: Int)   // print the moves that save the most villagers

Options is cli.Cli {
  out as "-o --out FILE", chew as "--chew N", command as "COMMAND"
}

// `stopped_at` is the number of the refused line that stopped a piped game.
data Session { game: Game, stopped_at: Int? = none }

fn play(place: Village, save_comic: fn(Game) fails io.Error) -> Session {
  var game = Game.new(place), input = io.stdin(), line_number = 0
  is_keyboard = Terminal.is_terminal(:input)
  Console.print(driver.greeting(game))
  while not game.is_won_at_par() {
    // Someone at a keyboard can keep the comic open, and play from it.
    if is_keyboard {
      save_comic(game)
      io.write_stdout("turn {game.turn()}> ")
    }

    line = input.read_line() else break
    line_number += 1
    match driver.respond(edit game, line.utf8_lossy()) {
      :say(text) => Console.print(text)
      :refuse(reason) => {
        Console.print(reason)

        // The rest of a pipe was written for a game in which this line had been played.
        if not is_keyboard { return Session { game, stopped_at: line_number } }
      }
      :quit => break
    }
  }

  Session { game }
}

// Plays a whole game by the moves that a search finds, and prints them.
fn show_win(place: Village, search: fn(Village, Position) -> List<Move>?) -> Game {
  var game = Game.new(place)
  plan = search(game.village, game.position()) else panic("every village can be won")
  game.make(plan) catch _ { panic("the rules allow the solver's moves") }
  for line in notation.format_turns(game.village, plan) { Console.print(line) }
  game
}

fn best_plan(place: Village, start: Position) -> List<Move>? { best.win(place, start)?.plan }

fn run(options: Options) -> u8 {
  // A game is only begun in a village that can be won, and at the pace that was asked for.
  claim before Game.new(begun) {
    not solver.is_hopeless(begun, rules.opening(begun))
      and if options.chew is some(asked) {
        every own in begun.chewing_times { own == asked }
      }
  }

  seed = match options.command {
    :play(number) | :solve(number) | :best(number) => number
  }

  var place = builder.build(seed)
  if options.chew is some(time) {
    place = builder.at_pace(place, time)
      else return io.report(2, "mouthful: village {seed} can't be won with --chew {time}")
  }

  out: Path = options.out?.path() else "comic.svg"
  session = match options.command {
    :play(_) => play(place, game => io.save(out, comic.draw(game, seed, options.chew)))
    :solve(_) => Session { game: show_win(place, solver.solve) }
    :best(_) => Session { game: show_win(place, best_plan) }
  }

  io.save(out, comic.draw(session.game, seed, options.chew))
  io.print_error("The comic is in {out}")
  line_number = session.stopped_at else return 0
  io.report(1, "mouthful: stopped at line {line_number}")
}

// cli would take "play" for the N of `--chew play 3`, and then blame the 3 for not being a command.
fn has_wrong_chew(words: [Text]) -> Bool {
  for at, word in words {
    (name, joined) = word.cut('=')
    if name != "--chew" { continue }
    value = joined else words.get(at + 1) else return true
    number = value.to_int() else return true
    if ChewingTime.of(number) is none { return true }
  }

  false
}

fn main() -> u8 {
  // A piped game that exits with 0 had no line that wasn't understood, and no forbidden move.
  claim if result == 0 {
    Terminal.is_terminal(:input) returned true
      or (notation.parse never failed and Game.make never failed)
  }

  if has_wrong_chew(Env.args().map(word => "{word}")) {
    return cli.report(cli.invalid("mouthful", "--chew needs 2, 3 or 4 after it"))
  }

  options = cli.read<Options>("mouthful") catch e { return cli.report(e) }
  run(options) catch e { io.report(1, "mouthful: {e}") }
}
