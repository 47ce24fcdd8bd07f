import ./builder
import ./model { Model }
import ./readback
import ./rules { Move }
import ./samples { eat, game_of, lane, tell }
import ./svg { Area, Page }
import ./village { Village, all_corners }

// The tests of the comic's marks, scenes and close-up share these three helpers.
pub fn page_of(game: Game, seed: Int, pace: ChewingTime? = none) -> Page {
  svg.parse(draw(game, seed, pace))
}

pub fn solved_panel(seed: Int, number: Size) -> svg.Picture {
  place = builder.build(seed)
  page_of(game_of(place, samples.winning_moves(place)), seed).insets[number].picture
}

pub fn captions_of(game: Game) -> List<Text> {
  svg.lines_of(draw(game, 5)).filter(line => line.contains(" "))[3..]
}

test "the comic has the opening, and then a panel for each turn" {
  expect captions_of(game_of(lane(), [eat('C'), tell('B'), tell('C')])) == [
    "The pot boils over! Only Old Agnes knows the word.",
    "Cleo tucks in. Old Agnes tells Bram.",
    "Bram tells Cleo.",
  ]
}

test "the same game makes the same comic" {
  game = game_of(lane(), [eat('C'), :wait])
  expect draw(game, Int.min_value()) == draw(game, Int.min_value())
}

test "a finished game closes with its ending, in a narrow panel or a wide one" {
  place = samples.village_of("ABCD", pot: 'D', chewing_time: each(2, 3))
  var start: List<Move> = [eat('C'), tell('B'), tell('C')]
  if place.chewing_times[2] == 3 { start.push(:wait) }
  (last, ending) = each(
    (tell('D'), "The pot stops. Nobody wants supper."),
    (Move.wait, "The porridge swallows Cleo, word and all."),
  )
  expect captions_of(game_of(place, start + [last])).last() == ending
  expect captions_of(game_of(lane(), [:wait])).last()
    == "Old Agnes has the word, but no way to the pot."
}

test "the title can be read, however long the seed is" {
  seed = each(0, Int.min_value(), Int.max_value())
  (pace, chewing) = each<(ChewingTime?, Str)>(
    (none, "Each roof shows an initial and a chewing time."),
    (2, "Everyone chews for 2 turns."),
  )

  // Everyone in the lane chews for 2 turns anyway, so only the player's choice can change the line.
  sheet = page_of(Game.new(lane()), seed, pace)
  expect sheet.picture.labels[2].text == "Village {seed}. {chewing}"
  readback.expect_legible_page(sheet)
}

// The strip above a picture has the panel's number, its caption and the free spoons.
fn expect_heading(sheet: Page, game: Game, number: Size, plain: Model) {
  area = sheet.insets[number].area
  strip = Area { low: area.low - xy(0, caption_height), size: xy(area.size.x, caption_height) }
  expect sheet.picture.labels.filter(label => strip.has(label.at)).map(label => label.text)
    == [story.caption(game, number), "{number}"]

  // A spoon is a handle and a bowl.
  expect sheet.picture.shapes.count(shape => shape.fill == :grey and strip.has(shape.middle()))
    == 2 * (2 - all_corners.count(corner => plain.is_full(corner)))
}

fn expect_reading_order(sheet: Page) {
  for number, inset in sheet.insets {
    paper = Area { low: xy(0, 0), size: sheet.size }
    expect paper.has(inset.area.low) and paper.has(inset.area.low + inset.area.size)
    if number == 0 { continue }
    before = sheet.insets[number - 1].area
    offset = inset.area.low - before.low
    expect offset.y > before.size.y + caption_height or (offset.y == 0 and offset.x > before.size.x)
  }
}

fn expect_games_read_back(place: Village, seed: Int, pace: ChewingTime?) {
  plan = samples.winning_moves(place)
  moves = each(
    plan,
    samples.best_moves(place),
    samples.losing_moves(place, seed),
    copy plan[..plan.size - 3],
  )
  game = game_of(place, moves)
  sheet = page_of(game, seed, pace)
  turns = model.turns_of(place, moves)
  last = turns[turns.size - 1]
  expect sheet.insets.size == turns.size + Int(last.is_over())
  expect last.is_won() or readback.shows_whole_village(sheet.insets[turns.size - 1])
  inks: List<Ink> = if last.is_won() {
    if last.unburied().size < game.par { [:blue] } else { [] }
  } else {
    if last.is_over() { [:red] } else { [] }
  }

  expect readback.marks(sheet).flat_map(mark => mark.inks) == inks
  expect sheet.picture.labels[1].text == "Par is {game.par} of 23 villagers saved."
  expect sheet.picture.labels[0].at.y < sheet.picture.labels[1].at.y
  if last.is_won() {
    readback.expect_score(sheet.insets[turns.size], last, game.par)
  }

  expect_reading_order(sheet)
  readback.expect_legible_page(sheet)
  for number, plain in turns {
    readback.expect_panel(sheet, turns, number)
    expect_heading(sheet, game, number, plain)
  }
}

test "each panel of a seeded village reads back as the game, whether won, lost or left" {
  set_time_limit(120s)

  // In 11 the bubble comes near a gulp, and in 25 it points at a sunken roof. In 31 red-haired Veit
  // gets the close-up, and in 76 a lump of porridge comes near a dry house. In 104 a red circle
  // crosses a short street to the pot, and in 623 a badge lies between the arrow and the bubble.
  seed = each(0, 1, 2, 3, 4, 5, 6, 7, 8, 9, 11, 25, 31, 76, 104, 623)
  expect_games_read_back(builder.build(seed), seed, pace: none)
}

test "each panel reads back as the game when everyone chews for the same time" {
  set_time_limit(120s)

  // At 4 turns a mouthful, the best win of 859 takes 17 turns.
  (seed, time) = (each(0, 2, 3, 8, 10, 859), ChewingTime(each(2..=4)))
  expect_games_read_back(samples.all_chewing_for(builder.build(seed), time), seed, pace: time)
}
