import ./best
import ./builder
import ./model { Model }
import ./readback { Mark }
import ./rules { Move }
import ./samples { eat, game_of, lane, tell, typed }
import ./solver
import ./svg { Area, Inset, Page }
import ./village { Village, all_corners }

// Draws a game's comic, and reads it back. The tests of the comic's parts use these too.
pub fn page_of(game: Game, seed: Int, pace: ChewingTime? = none) -> Page {
  svg.parse(draw(game, seed, pace))
}

pub fn solved_panel(seed: Int, number: Size) -> svg.Picture {
  place = builder.build(seed)
  page_of(game_of(place, samples.winning_moves(place)), seed).insets[number].picture
}

fn captions_of(game: Game) -> List<Text> {
  svg.lines_of(draw(game, 5)).filter(line => line.contains(" "))[3..]
}

test "the comic has the opening, and then a panel for each turn" {
  expect captions_of(game_of(lane(), [eat('C'), tell('B'), tell('C')])) == [
    "The pot boils over! Only Old Agnes knows the word.",
    "Cleo tucks in. Old Agnes tells Bram.",
    "Bram tells Cleo.",
  ]
}

test "after a loss, the last panel with a rescue is marked, and no other" {
  captions = captions_of(game_of(lane(), [eat('C'), tell('B'), tell('C'), :wait]))
  expect captions.count(line => line.starts_with("Last chance")) == 1
  expect captions[2..4] == ["Bram tells Cleo.", "Last chance! Next: tell pot"]
}

test "a game that's won at par has no mark" {
  expect not draw(game_of(lane(), [eat('C'), tell('B'), tell('C'), tell('D')]), 5)
    .contains("Last chance")
}

test "the same game makes the same comic" {
  game = game_of(lane(), [eat('C'), :wait])
  expect draw(game, Int.min_value()) == draw(game, Int.min_value())
}

test "a finished game closes with its ending, in a narrow panel or a wide one" {
  place = samples.village_of("ABCD", pot: 'D', chewing_time: each(2, 3))
  var start: List<Move> = [eat('C'), tell('B'), tell('C')]
  if place.chewing_times[2] == 3 { start.push(:wait) }
  (last, ending) = each(
    (tell('D'), "The pot stops. Nobody wants supper."),
    (Move.wait, "The porridge swallows Cleo, word and all."),
  )
  expect captions_of(game_of(place, start + [last])).last() == ending
  expect captions_of(game_of(lane(), [:wait])).last()
    == "Old Agnes has the word, but no way to the pot."
}

// The strip above a picture has the panel's number, its caption and the free spoons.
fn expect_heading(sheet: Page, game: Game, number: Size, plain: Model) {
  area = sheet.insets[number].area
  strip = Area { low: area.low - xy(0, caption_height), size: xy(area.size.x, caption_height) }
  expect sheet.picture.labels.filter(label => strip.has(label.at)).map(label => label.text)
    == [story.caption(game, number), "{number}"]

  // A spoon is a handle and a bowl.
  expect sheet.picture.shapes.count(shape => shape.fill == :grey and strip.has(shape.middle()))
    == 2 * (2 - all_corners.count(corner => plain.is_full(corner)))
}

fn expect_reading_order(sheet: Page) {
  for number, inset in sheet.insets {
    paper = Area { low: xy(0, 0), size: sheet.size }
    expect paper.has(inset.area.low) and paper.has(inset.area.low + inset.area.size)
    if number == 0 { continue }
    before = sheet.insets[number - 1].area
    offset = inset.area.low - before.low
    expect offset.y > before.size.y + caption_height or (offset.y == 0 and offset.x > before.size.x)
  }
}

test "each panel of a seeded village reads back as the game, whether won, lost or left" {
  set_time_limit(120s)

  // In 11 the bubble comes near a gulp, and in 25 it points at a sunken roof. In 31 red-haired Veit
  // gets the close-up, and in 76 a lump of porridge comes near a dry house. In 104 a red circle
  // crosses a short street to the pot, and in 623 a badge lies between the arrow and the bubble.
  seed = each(0, 1, 2, 3, 4, 5, 6, 7, 8, 9, 11, 25, 31, 76, 104, 623)
  expect_games_read_back(builder.build(seed), seed, pace: none)
}

test "each panel reads back as the game when everyone chews for the same time" {
  set_time_limit(120s)

  // At 4 turns a mouthful, the best win of 859 takes 17 turns.
  (seed, time) = (each(0, 2, 3, 8, 10, 859), ChewingTime(each(2..=4)))
  expect_games_read_back(samples.all_chewing_for(builder.build(seed), time), seed, pace: time)
}

fn expect_games_read_back(place: Village, seed: Int, pace: ChewingTime?) {
  plan = samples.winning_moves(place)
  moves = each(
    plan,
    samples.best_moves(place),
    samples.losing_moves(place, seed),
    copy plan[..plan.size - 3],
  )
  game = game_of(place, moves)
  sheet = page_of(game, seed, pace)
  turns = model.turns_of(place, moves)
  last = turns[turns.size - 1]
  expect sheet.insets.size == turns.size + Int(last.is_over())
  expect last.is_won() or readback.shows_whole_village(sheet.insets[turns.size - 1])
  inks: List<Ink> = if last.is_won() {
    if last.unburied().size < game.par { [:blue] } else { [] }
  } else {
    if last.is_over() { [:red] } else { [] }
  }

  expect readback.marks(sheet).flat_map(mark => mark.inks) == inks
  expect sheet.picture.labels[1].text == "Par is {game.par} of 23 villagers saved."
  expect sheet.picture.labels[0].at.y < sheet.picture.labels[1].at.y
  if last.is_won() {
    readback.expect_score(sheet.insets[turns.size], last, game.par)
  }

  expect_reading_order(sheet)
  readback.expect_legible_page(sheet)
  for number, plain in turns {
    holder = if plain.is_won() { turns[number - 1].word } else { plain.word }
    readback.expect_scene(sheet.insets[number].picture, plain, holder)
    readback.expect_arrow_and_gulps(sheet, sheet.insets[number], turns[max(number - 1, 0)], plain)
    expect_heading(sheet, game, number, plain)
  }
}

fn marks_in_village_3(lines: Str) -> List<Mark> {
  (game, _) = typed(builder.build(3), lines.split(';').map(line => Text(line)))
  readback.marks(page_of(game, 3))
}

test "a mistake on the first turn marks the opening, however long the loss takes" {
  expect marks_in_village_3(each("wait", "eat L, wait; tell B; eat L, tell C"))
    == [Mark { panel: 0, banner: "Last chance! Next: eat L, eat Q, tell B", circled: "BLQ" }]
}

test "the mark comes before an earlier mistake, and circles only the next turn's villagers" {
  expect marks_in_village_3("eat L Q, tell B; tell C; eat L, tell D; wait; wait")
    == [Mark { panel: 3, banner: "Last chance! Next: eat K, tell J", circled: "JK" }]
}

test "a mistake that was undone isn't marked, and nor is a good turn that was" {
  lines = each(
    "eat L, wait; undo; eat L Q, tell B; tell C; eat L, tell D; wait; wait",
    "eat L Q, tell B; tell C; eat L, tell D; eat K, tell J; eat L; undo; undo; tell pot; wait; wait",
  )
  expect marks_in_village_3(lines)
    == [Mark { panel: 3, banner: "Last chance! Next: eat K, tell J", circled: "JK" }]
}

test "the pot is circled when it only had to be told" {
  expect marks_in_village_3(
    "eat L Q, tell B; tell C; eat L, tell D; eat K, tell J; eat L, tell K; tell L; wait"
  ) == [Mark { panel: 6, banner: "Last chance! Next: tell pot", circled: "R" }]
}

fn can_be_won_after(place: Village, lines: [Text]) -> Bool {
  solver.solve(place, typed(place, lines).0.position()) is not none
}

test "after any loss, typing the banner in place of the next turn saves the game" {
  seed = each(0..40)
  place = builder.build(seed)
  lines = notation.format_turns(place, samples.losing_moves(place, seed))
  (game, reply) = typed(place, lines)
  sheet = page_of(game, seed)
  [mark] = readback.marks(sheet) else panic("one panel should be marked")
  advice = mark.banner.trim_prefix("Last chance! Next: ")
  expect mark.is_framed and readback.shows_whole_village(sheet.insets[mark.panel])
  readback.expect_clear_of_banner(sheet, sheet.insets[mark.panel])
  readback.expect_legible(sheet.insets[mark.panel].picture)
  expect reply.lines().last_items(2) == [
    "Rescue was last possible in panel {mark.panel}. Turn {mark.panel + 1} could have been: {advice}",
    "Type undo to take back a turn, or quit.",
  ]

  mended = lines[..mark.panel] + [advice]
  expect typed(place, mended).0.turn() == mark.panel + 2
  expect can_be_won_after(place, mended) and not can_be_won_after(place, lines[..=mark.panel])

  expect_circles(mark, notation.parse(place, advice))
}

fn expect_circles(mark: Mark, moves: [Move]) {
  for corner in all_corners {
    expect mark.circled.contains(village.initial(corner))
      == (moves.has(:eat(corner)) or moves.has(:tell(corner)))
  }
}

test "the solver's win is marked in blue where it fell short, unless that's undone" {
  expect marks_in_village_3("solve") == [
    Mark {
      panel: 2,
      banner: "Last chance for par! Next: eat Q, eat V, tell D",
      circled: "DQV",
      inks: [:blue],
    },
  ]

  var game = game_of(builder.build(3), samples.winning_moves(builder.build(3)))
  expect game.undo() and readback.marks(page_of(game, 3)).is_empty()
}

test "a game that misses par and is then lost has only the red mark" {
  expect marks_in_village_3("eat L Q, tell B; tell C; eat L, tell D; wait; wait")
      .map(mark => (mark.panel, mark.inks))
    == [(3, [Ink.red])]
}

fn most_saved_after(place: Village, lines: [Text]) -> Int? {
  best.win(place, typed(place, lines).0.position())?.saved
}

test "after any win below par, typing the banner in place of the next turn keeps par in reach" {
  set_time_limit(120s)
  seed = each(0..30)
  place = builder.build(seed)

  // Following the best win for a while brings the mark to the later panels, which would close in.
  var moves = samples.best_moves(place)
  moves.truncate(seed % 12)
  moves += solver.solve(place, samples.after(place, moves)) else panic("the game can be won")
  lines = notation.format_turns(place, moves)
  (game, reply) = typed(place, lines)
  if game.is_won_at_par() { return }

  sheet = page_of(game, seed)
  [mark] = readback.marks(sheet) else panic("one panel should be marked")
  advice = mark.banner.trim_prefix("Last chance for par! Next: ")
  expect reply.lines().has(
    "Par was last possible in panel {mark.panel}. Turn {mark.panel + 1} could have been: {advice}"
  )
  expect most_saved_after(place, lines[..mark.panel] + [advice]) == game.par
  expect most_saved_after(place, lines[..=mark.panel]) is some(saved) and saved < game.par
  expect_circles(mark, notation.parse(place, advice))

  inset = sheet.insets[mark.panel]
  turns = model.turns_of(place, moves)
  plain = turns[mark.panel]
  expect mark.is_framed and mark.inks == [:blue] and readback.shows_whole_village(inset)
  readback.expect_clear_of_banner(sheet, inset)
  readback.expect_legible_page(sheet)
  readback.expect_scene(inset.picture, plain, plain.word)
  readback.expect_arrow_and_gulps(sheet, inset, turns[max(mark.panel - 1, 0)], plain)
}

test "the banner doesn't cover the badge of an eater in the bottom row" {
  eater = "STUVWX"[each(0..6)]
  place = samples.village_of("ABCDE{Char(eater)}", pot: 'D')
  sheet = page_of(game_of(place, [eat('C'), tell('B'), eat(eater), tell('C'), :wait]), 5)
  expect readback.marks(sheet).map(mark => mark.panel) == [2]
  expect sheet.insets[2].picture.labels.any(label => label.text == "1")
  readback.expect_clear_of_banner(sheet, sheet.insets[2])
}

test "the circle around a chewing listener doesn't strike out their badge" {
  (game, _) = typed(builder.build(7), [
    "eat L Q, tell M",
    "tell N",
    "tell O",
    "eat P Q, tell I",
    "tell J",
    "tell D",
  ])
  sheet = page_of(game, 7)
  expect readback.marks(sheet)
    == [Mark { panel: 5, banner: "Last chance! Next: tell P", circled: "P" }]
  picture = sheet.insets[5].picture
  [badge] = picture.labels.filter(label => label.text == "2") else panic("Piet has two turns left")
  expect not picture.strikes_out(badge)
}

test "the title can be read, however long the seed is" {
  seed = each(0, Int.min_value(), Int.max_value())
  (pace, chewing) = each<(ChewingTime?, Str)>(
    (none, "Each roof shows an initial and a chewing time."),
    (2, "Everyone chews for 2 turns."),
  )

  // Everyone in the lane chews for 2 turns anyway, so only the player's choice can change the line.
  sheet = page_of(Game.new(lane()), seed, pace)
  expect sheet.picture.labels[2].text == "Village {seed}. {chewing}"
  readback.expect_legible_page(sheet)
}

test "the banner doesn't cover the gulp of a swallower in the bottom row" {
  eater = "STUVWX"[each(0..6)]
  place = samples.village_of("ABCD D{Char(eater)}", pot: 'D')
  moves = [eat('C'), eat(eater), tell('B'), tell('C'), :wait]
  sheet = page_of(game_of(place, moves), 5)
  turns = model.turns_of(place, moves)
  expect readback.marks(sheet).map(mark => mark.panel) == [2]
  readback.expect_arrow_and_gulps(sheet, sheet.insets[2], turns[1], turns[2])
}
