import cli
import io
import ./best
import ./builder
import ./comic
import ./command_line { Options }
import ./driver
import ./game { Game }
import ./notation
import ./rules { Move, Position }
import ./solver
import ./village { ChewingTime, Village }

fn main() -> u8 {
  // A piped game that exits with 0 had no line that wasn't understood, and no forbidden move.
  claim if result == 0 {
    Terminal.is_terminal(:input) returned true
      or (notation.parse never failed and Game.make never failed)
  }

  options = command_line.read() catch e { return cli.report(e) }
  run(options) catch e { io.report(1, "mouthful: {e}") }
}

fn run(options: Options) -> u8 {
  // A game is only begun in a village that can be won, and at the pace that was asked for.
  claim before Game.new(begun) {
    not solver.is_hopeless(begun, rules.opening(begun))
      and if options.chew is some(asked) {
        every own in begun.chewing_times { own == asked }
      }
  }

  place = pick_village(options) catch Unwinnable { seed, pace } {
    return io.report(2, "mouthful: village {seed} can't be won with --chew {pace}")
  }

  var game = Game.new(place), stopped_at: Int? = none
  match options.command {
    :play(_) => stopped_at = play(edit game, options)
    :solve(_) => show_win(edit game, solver.solve)
    :best(_) => show_win(edit game, best_plan)
  }

  save_comic(game, options)
  report(options, stopped_at)
}

type Unwinnable { seed: Int, pace: ChewingTime }

fn pick_village(options: Options) -> Village {
  seed = options.seed()
  place = builder.build(seed)
  pace = options.chew else return place
  builder.at_pace(place, pace) else fail Unwinnable { seed, pace }
}

// Plays the lines of standard input. If a refused one stops a piped game, returns its number.
fn play(edit game: Game, options: Options) -> Int? {
  var input = io.stdin(), line_number = 0
  is_keyboard = Terminal.is_terminal(:input)
  Console.print(driver.greeting(game))
  while not game.is_won_at_par() {
    // Someone at a keyboard can keep the comic open, and play from it.
    if is_keyboard {
      save_comic(game, options)
      io.write_stdout("turn {game.turn()}> ")
    }

    line = input.read_line() else break
    line_number += 1
    match driver.respond(edit game, line.utf8_lossy()) {
      :say(text) => Console.print(text)
      :refuse(reason) => {
        Console.print(reason)

        // The rest of a pipe was written for a game in which this line had been played.
        if not is_keyboard { return line_number }
      }
      :quit => break
    }
  }

  none
}

// Plays a whole game by the moves that a search finds, and prints them.
fn show_win(edit game: Game, search: fn(Village, Position) -> List<Move>?) {
  plan = search(game.village, game.position()) else panic("every village can be won")
  game.make(plan) catch _ { panic("the rules allow the solver's moves") }
  for line in notation.format_turns(game.village, plan) { Console.print(line) }
}

fn best_plan(place: Village, start: Position) -> List<Move>? { best.win(place, start)?.plan }

fn comic_path(options: Options) -> Path { options.out?.path() else "comic.svg" }

fn save_comic(game: Game, options: Options) {
  io.save(comic_path(options), comic.draw(game, options.seed(), options.chew))
}

// Says where the comic is and where a piped game stopped, and returns the exit code.
fn report(options: Options, stopped_at: Int?) -> u8 {
  io.print_error("The comic is in {comic_path(options)}")
  line_number = stopped_at else return 0
  io.report(1, "mouthful: stopped at line {line_number}")
}
