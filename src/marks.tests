// The comic's red and blue marks: which panel has one, what it advises, and what it leaves legible.
import ./best
import ./builder
import ./comic { captions_of, page_of }
import ./model
import ./notation
import ./pen { Ink }
import ./readback { Mark }
import ./rules { Move, Position }
import ./samples { eat, game_of, lane, tell, typed }
import ./solver
import ./village { Village, all_corners }

fn marks_in_village_3(lines: Str) -> List<Mark> {
  (game, _) = typed(builder.build(3), lines.split(';').map(line => Text(line)))
  readback.marks(page_of(game, 3))
}

test "after a loss, the last panel with a rescue is marked, and no other" {
  captions = captions_of(game_of(lane(), [eat('C'), tell('B'), tell('C'), :wait]))
  expect captions.count(line => line.starts_with("Last chance")) == 1
  expect captions[2..4] == ["Bram tells Cleo.", "Last chance! Next: tell pot"]
}

test "a mistake on the first turn marks the opening, however long the loss takes" {
  expect marks_in_village_3(each("wait", "eat L, wait; tell B; eat L, tell C"))
    == [Mark { panel: 0, banner: "Last chance! Next: eat L, eat Q, tell B", circled: "BLQ" }]
}

test "the mark comes before an earlier mistake, and circles only the next turn's villagers" {
  expect marks_in_village_3("eat L Q, tell B; tell C; eat L, tell D; wait; wait")
    == [Mark { panel: 3, banner: "Last chance! Next: eat K, tell J", circled: "JK" }]
}

test "a mistake that was undone isn't marked, and nor is a good turn that was" {
  lines = each(
    "eat L, wait; undo; eat L Q, tell B; tell C; eat L, tell D; wait; wait",
    "eat L Q, tell B; tell C; eat L, tell D; eat K, tell J; eat L; undo; undo; tell pot; wait; wait",
  )
  expect marks_in_village_3(lines)
    == [Mark { panel: 3, banner: "Last chance! Next: eat K, tell J", circled: "JK" }]
}

test "the pot is circled when it only had to be told" {
  expect marks_in_village_3(
    "eat L Q, tell B; tell C; eat L, tell D; eat K, tell J; eat L, tell K; tell L; wait"
  ) == [Mark { panel: 6, banner: "Last chance! Next: tell pot", circled: "R" }]
}

test "the solver's win is marked in blue where it fell short, unless that's undone" {
  expect marks_in_village_3("solve") == [
    Mark {
      panel: 2,
      banner: "Last chance for par! Next: eat Q, eat V, tell D",
      circled: "DQV",
      inks: [:blue],
    },
  ]

  var game = game_of(builder.build(3), samples.winning_moves(builder.build(3)))
  expect game.undo() and readback.marks(page_of(game, 3)).is_empty()
}

test "a game that misses par and is then lost has only the red mark" {
  expect marks_in_village_3("eat L Q, tell B; tell C; eat L, tell D; wait; wait")
      .map(mark => (mark.panel, mark.inks))
    == [(3, [Ink.red])]
}

test "a game that's won at par has no mark" {
  expect not comic.draw(game_of(lane(), [eat('C'), tell('B'), tell('C'), tell('D')]), 5)
    .contains("Last chance")
}

fn expect_circles(mark: Mark, moves: [Move]) {
  for corner in all_corners {
    expect mark.circled.contains(village.initial(corner))
      == (moves.has(:eat(corner)) or moves.has(:tell(corner)))
  }
}

// How the driver and the comic name a goal, and the ink that it's marked in.
data Wording { title: Text, warning: Text, ink: Ink }

// Expects a finished game to have one legible mark, whose banner has the driver's advice. Returns
// where the game stands after typing the banner at that panel, and after the turn that was played.
fn type_banner(place: Village, seed: Int, moves: [Move], wording: Wording) -> (Position, Position) {
  lines = notation.format_turns(place, moves)
  (game, reply) = typed(place, lines)
  sheet = page_of(game, seed)
  [mark] = readback.marks(sheet) else panic("one panel should be marked")
  advice = mark.banner.trim_prefix("{wording.warning} Next: ")
  expect reply.lines().last_items(2) == [
    "{wording.title} was last possible in panel {mark.panel}. Turn {mark.panel + 1} could have been: {advice}",
    "Type undo to take back a turn, or quit.",
  ]

  inset = sheet.insets[mark.panel]
  expect mark.is_framed and mark.inks == [wording.ink] and readback.shows_whole_village(inset)
  expect_circles(mark, notation.parse(place, advice))
  readback.expect_clear_of_banner(sheet, inset)
  readback.expect_legible_page(sheet)
  readback.expect_panel(sheet, model.turns_of(place, moves), mark.panel)

  (mended, _) = typed(place, lines[..mark.panel] + [advice])
  expect mended.turn() == mark.panel + 2
  (mended.position(), typed(place, lines[..=mark.panel]).0.position())
}

test "after any loss, typing the banner in place of the next turn saves the game" {
  set_time_limit(120s)
  seed = each(0..40)
  place = builder.build(seed)
  wording = Wording { title: "Rescue", warning: "Last chance!", ink: :red }
  (mended, played) = type_banner(place, seed, samples.losing_moves(place, seed), wording)
  expect solver.solve(place, mended) is not none and solver.solve(place, played) is none
}

test "after any win below par, typing the banner in place of the next turn keeps par in reach" {
  set_time_limit(120s)
  seed = each(0..30)
  place = builder.build(seed)

  // Following the best win for a while brings the mark to the later panels, which would close in.
  var moves = samples.best_moves(place)
  moves.truncate(seed % 12)
  moves += solver.solve(place, samples.after(place, moves)) else panic("the game can be won")
  game = game_of(place, moves)
  if game.is_won_at_par() { return }

  wording = Wording { title: "Par", warning: "Last chance for par!", ink: :blue }
  (mended, played) = type_banner(place, seed, moves, wording)
  expect best.win(place, mended)?.saved == game.par
  expect best.win(place, played)?.saved is some(saved) and saved < game.par
}

test "the banner doesn't cover the badge of an eater in the bottom row" {
  eater = "STUVWX"[each(0..6)]
  place = samples.village_of("ABCDE{Char(eater)}", pot: 'D')
  sheet = page_of(game_of(place, [eat('C'), tell('B'), eat(eater), tell('C'), :wait]), 5)
  expect readback.marks(sheet).map(mark => mark.panel) == [2]
  expect sheet.insets[2].picture.labels.any(label => label.text == "1")
  readback.expect_clear_of_banner(sheet, sheet.insets[2])
}

test "the banner doesn't cover the gulp of a swallower in the bottom row" {
  eater = "STUVWX"[each(0..6)]
  place = samples.village_of("ABCD D{Char(eater)}", pot: 'D')
  moves = [eat('C'), eat(eater), tell('B'), tell('C'), :wait]
  sheet = page_of(game_of(place, moves), 5)
  turns = model.turns_of(place, moves)
  expect readback.marks(sheet).map(mark => mark.panel) == [2]
  readback.expect_arrow_and_gulps(sheet, sheet.insets[2], turns[1], turns[2])
}

test "the circle around a chewing listener doesn't strike out their badge" {
  (game, _) = typed(builder.build(7), [
    "eat L Q, tell M",
    "tell N",
    "tell O",
    "eat P Q, tell I",
    "tell J",
    "tell D",
  ])
  sheet = page_of(game, 7)
  expect readback.marks(sheet)
    == [Mark { panel: 5, banner: "Last chance! Next: tell P", circled: "P" }]
  picture = sheet.insets[5].picture
  [badge] = picture.labels.filter(label => label.text == "2") else panic("Piet has two turns left")
  expect not picture.strikes_out(badge)
}
