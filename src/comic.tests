import ./rules { Move }
import ./samples { eat, game_of, lane, tell }

// Returns each line of lettering, in the order in which it's drawn.
fn lines_of(svg: Str) -> List<Text> {
  svg.split_text("aria-label='").list()[1..].map(part => Text(part.cut('\'').0))
}

fn captions_of(game: Game) -> List<Text> {
  lines_of(draw(game, 5)).filter(line => line.contains(" "))[2..]
}

test "the comic has the opening, and then a panel for each turn" {
  expect captions_of(game_of(lane(), [eat('C'), tell('B'), tell('C')])) == [
    "The pot boils over! Only Old Agnes knows the word.",
    "Cleo tucks in. Old Agnes tells Bram.",
    "Bram tells Cleo.",
  ]
}

test "after a loss, the last panel with a rescue is marked, and no other" {
  captions = captions_of(game_of(lane(), [eat('C'), tell('B'), tell('C'), :wait]))
  expect captions.count(line => line.starts_with("Last chance")) == 1
  expect captions[2..4] == ["Bram tells Cleo.", "Last chance! Next: tell pot"]
}

test "a won game has no mark" {
  expect not draw(game_of(lane(), [eat('C'), tell('B'), tell('C'), tell('D')]), 5)
    .contains("Last chance")
}

test "the same game makes the same comic" {
  game = game_of(lane(), [eat('C'), :wait])
  expect draw(game, Int.min_value()) == draw(game, Int.min_value())
}

test "a finished game closes with its ending, in a narrow panel or a wide one" {
  place = samples.village_of("ABCD", pot: 'D', chewing_time: each(2, 3))
  var start: List<Move> = [eat('C'), tell('B'), tell('C')]
  if place.chewing_times[2] == 3 { start.push(:wait) }
  (last, ending) = each(
    (tell('D'), "The pot stops. Nobody wants supper."),
    (Move.wait, "The porridge swallows Cleo, word and all."),
  )
  expect captions_of(game_of(place, start + [last])).last() == ending
  expect captions_of(game_of(lane(), [:wait])).last()
    == "Old Agnes has the word, but no way to the pot."
}
