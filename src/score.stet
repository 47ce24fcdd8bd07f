// The score, as the close-up of a win shows it.
import ./figures
import ./game { Game }
import ./lettering { Style }
import ./pen { Ink, Pen, Point, box, polar, xy }
import ./village { all_corners }

const strip_height = 132.0
const widest_roof = 76.0

// Draws the score on a strip across the foot of a panel, with a roof for each villager that par
// would save.
pub fn draw(edit pen: Pen, game: Game, size: Point) {
  position = game.position()
  saved = all_corners.filter(corner => not position.houses[corner].is_buried)
  (middle, top) = (size.x / 2, size.y - strip_height)
  pen.polygon(box(xy(-20, top), size + xy(20, 20)), :white, 9)
  lettering.write(edit pen, "Saved {saved.size}. Par is {game.par}.", xy(middle, top + 33), Style {
    height: 30,
    ink: :blue,
  })

  pitch = min(widest_roof, (size.x - 40) / F64(game.par))
  for place in 0..game.par {
    at = xy(middle + pitch * (F64(place) - F64(game.par - 1) / 2), top + 89)
    pen.place(figures.small_roof(place, saved.get(place)), at, pitch / 200)
  }
}

// Throws confetti over a panel. It's drawn before the figures, so it hides none of them.
pub fn draw_confetti(edit pen: Pen, size: Point) {
  inks: [Ink] = [:red, :blue, :orange, :purple, :green, :white]
  var x = 0.0, count = 0
  while x < size.x {
    at = xy(x, size.y / 2 + pen.stray(size.y / 2))
    half = polar(13, pen.stray(3))
    pen.zigzag([at - half, at + half], inks[count % inks.size], 14)
    x += 5
    count += 1
  }
}

pub fn draw_cheer(edit pen: Pen, centre: Point) {
  pen.place(figures.starburst(2, xy(135, 100), :green), centre)
  lettering.write(edit pen, "Par!", centre, Style {
    height: 50,
    ink: :white,
    halo: :black,
    tilt: -10,
  })
}
