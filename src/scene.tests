import ./readback
import ./rules { Move }
import ./samples { Slope, eat, game_of, lane, lattice, tell }
import ./svg
import ./village { Street, Village, all_corners }

fn last_scene(game: Game) -> Text { draw(game, game.panels.size - 1).into_text() }

fn bubbles(svg: Str) -> List<Text> {
  words: List<Text> = ["Stop!", "Mmph!", "Blub!", "Stop?"]
  words.flat_map(word => List.filled(svg.count("aria-label='{word}'"), word))
}

test "a scene has one bubble, which says the word only if it can be spoken" {
  start = [eat('C'), tell('B'), tell('C')]
  expect bubbles(last_scene(game_of(lane(), []))) == ["Stop!"]
  expect bubbles(last_scene(game_of(lane(), start + [eat('C'), :wait]))) == ["Mmph!"]
  expect bubbles(last_scene(game_of(lane(), start + [tell('D')]))) == ["Stop!"]
  expect bubbles(last_scene(game_of(lane(), start + [:wait]))) == ["Blub!"]
  expect bubbles(last_scene(game_of(lane(), [:wait]))) == ["Stop?"]
}

test "a villager has a badge while they chew, and a gulp when they swallow" {
  game = game_of(lane(), [eat('C'), :wait, :wait])
  expect last_scene(game_of(lane(), [eat('C'), :wait])).contains("aria-label='1'")
  expect List.filled_by(3, number => draw(game, number).text().count("'Gulp'")) == [0, 0, 1]
}

test "roofs, badges and the bubble can be read, whoever chews and whoever is circled" {
  slopes: [Slope; 2] = each([:missing, :missing], [:rising, :falling], [:falling, :rising])
  var place = Village { ..lattice(slopes), pot: 23 }

  // The word comes from any side. The pot is next door to everyone else, so that anyone may eat.
  eater = each(0..23)
  place.old_woman =
    each(place.neighbours[eater].filter(from => from != 23 and not place.has_street(from, 23)))
  for corner in all_corners {
    if corner != place.old_woman { place.neighbours[corner].push_unique(23) }
  }

  game = game_of(place, [:eat(eater), :tell(eater)])
  circles = Circles { corners: all_corners, ink: :red }
  readback.expect_legible(svg.picture_of(draw(game, 1, circles).text()))
}

test "the bubble clears the roof of whoever is buried with the word, however it tilts" {
  (holder, waits) = (each(1..22), each(0..4))
  old_woman = lattice([:rising, :falling]).neighbours[holder][0]
  streets = [(old_woman, 22), (22, 23), (old_woman, holder), (holder, 23)].map(
    ((from, to)) => Street { from, to }
  )
  place = Village { ..lane(), neighbours: village.neighbours_along(streets), pot: 23, old_woman }

  // Each panel shakes the pen its own way, so the pot's neighbours put the end off for a while.
  var moves = List<Move>()
  for _ in 0..waits { moves += [:eat(22), :eat(holder), :wait, :wait] }
  game = game_of(place, moves + [:tell(holder)])
  expect game.position().outcome == :smothered
  readback.expect_legible(svg.picture_of(last_scene(game)))
}
