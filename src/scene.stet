// Draws the village from above, as it stands at the end of one turn.
import markup
import ./game { Game }
import ./pen { Ink, Pen, ring, xy }
import ./scene/ground
import ./scene/houses
import ./scene/overlay
import ./scene/stage { spot }
import ./village { Corner }

// Rings around the corners that a mark draws attention to.
pub data Circles { corners: List<Corner>, ink: Ink }

pub fn draw(game: Game, number: Size, circles: Circles? = none) -> Html {
  village = game.village
  position = game.panels[number].position
  before = game.panels[max(number - 1, 0)].position
  var pen = Pen.new(number, shake: 3)
  ground.draw(edit pen, village, position)
  houses.draw(edit pen, number, village, before, position)
  if circles is some(shown) { draw_circles(edit pen, shown) }

  // The overlay goes over the circles, which pass through the same place.
  overlay.draw(edit pen, number, village, before, position)
  pen.finish()
}

fn draw_circles(edit pen: Pen, circles: Circles) {
  for corner in circles.corners {
    circle = ring(spot(corner) + xy(0, -14), xy(64, 70), 8)
    pen.curve(circle + circle[..3], circles.ink, 10)
  }
}
