// Chooses the part of a scene that a panel shows.
import ../game { Game }
import ../pen { Point, xy }
import ./room { Disc }
import ./stage { size, spot }

const closest_zoom = 1.9

pub data View { low: Point, size: Point }

pub const whole = View { low: xy(0, 0), size }

pub fn View.holds(self, disc: Disc) -> Bool {
  margins = (disc.centre - @low).min(@low + @size - disc.centre)
  min(margins.x, margins.y) >= disc.radius
}

// A player has to see the whole village to choose a move, or to see why the game was lost.
pub fn view_of(game: Game, number: Size) -> View {
  is_last = number == game.panels.size - 1
  if is_last and game.position().outcome is not :won { whole } else { close_view(game, number) }
}

// Closes in on the word and the pot as they near each other, and keeps every eater in sight until
// they have swallowed.
fn close_view(game: Game, number: Size) -> View {
  position = game.panels[number].position
  before = game.panels[max(number - 1, 0)].position
  var low = spot(game.village.pot), high = low
  for corner, house in position.houses {
    is_eater = house.is_chewing() or before.houses[corner].is_chewing()
    if is_eater or corner == position.word or corner == before.word {
      low = low.min(spot(corner))
      high = high.max(spot(corner))
    }
  }

  // These margins leave room for the bubble.
  low -= xy(160, 140)
  high += xy(160, 100)
  zoom = min(size.x / (high.x - low.x), size.y / (high.y - low.y)).clamp(1, closest_zoom)
  shown = size.scale(1 / zoom)
  centred = low.mix(high, 0.5) - shown.scale(0.5)
  View { low: centred.min(size - shown).max(xy(0, 0)), size: shown }
}
