import ../builder
import ../samples { game_of }

test "a close view stays in the scene, and shows the word, the pot and every eater" {
  place = builder.build(each(1..=6))
  game = game_of(place, samples.winning_moves(place))
  for number, panel in game.panels {
    view = close_view(game, number)
    high = view.low + view.size
    expect view.low.min(xy(0, 0)) == xy(0, 0) and high.x < size.x + 0.01 and high.y < size.y + 0.01
    for corner, house in panel.position.houses {
      if house.is_chewing() or corner == panel.position.word or corner == place.pot {
        at = spot(corner)
        expect view.low.x + 60 < at.x < high.x - 60 and view.low.y + 60 < at.y < high.y - 60
      }
    }
  }
}
