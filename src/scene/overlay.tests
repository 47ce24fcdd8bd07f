import ../comic { page_of, solved_panel }
import ../model
import ../readback
import ../samples { game_of }

test "a gulp doesn't cover the head of the arrow that comes up to the swallower" {
  picture = solved_panel(1, 6)
  expect readback.gulps(picture).size == 2
  expect readback.arrow(picture) is some(arrow) and arrow.shows_head(picture)
}

test "the bubble doesn't cover the gulp of the villager above it" {
  picture = solved_panel(58, 5)
  expect readback.gulps(picture) is [gulp] and readback.shows_whole(picture, gulp)
}

test "however crowded a panel is, it shows the arrow, the gulps, the labels and the ways to the pot" {
  seed = each(0..60)
  place = samples.crowded(seed)
  moves = samples.wandering_moves(place, seed)
  sheet = page_of(game_of(place, moves), seed)
  turns = model.turns_of(place, moves)
  for number in 0..turns.size { readback.expect_panel(sheet, turns, number) }
}
