// The "Gulp" beside a villager who has just swallowed.
import ../lettering { Style }
import ../pen { Pen, Point, xy }
import ../rules { Position }
import ../village { Corner, Village, all_corners }
import ./camera { View }
import ./room { Disc }
import ./stage { spot }

data Gulp { centre: Point, height: F64 }

// A gulp goes under the swallower's chin if there's room, and otherwise shrinks and moves around
// their house. These are measured from the house.
const gulp_choices: [Gulp] = [
  Gulp { centre: xy(0, 46), height: 21 },
  Gulp { centre: xy(0, 39), height: 15 },
  Gulp { centre: xy(28, 40), height: 15 },
  Gulp { centre: xy(-28, 40), height: 15 },
  Gulp { centre: xy(42, 36), height: 15 },
  Gulp { centre: xy(-42, 36), height: 15 },
  Gulp { centre: xy(54, 35), height: 15 },
  Gulp { centre: xy(-54, 35), height: 15 },
  Gulp { centre: xy(54, -50), height: 15 },
  Gulp { centre: xy(-54, -50), height: 15 },
]

const gulp_tilt = -8.0

// The panel's border lies over the sides of a scene, and the last chance's banner over its foot.
const clear_area = View { low: xy(12, 12), size: stage.size - xy(24, 48) }

// Draws a gulp for each villager who has swallowed since the panel before, clear of what's taken.
pub fn draw(
  edit pen: Pen,
  village: Village,
  before: Position,
  position: Position,
  edit taken: List<Disc>,
) {
  taken += large_figures(village, position)
  for corner in swallowers(before, position) { draw_gulp(edit pen, corner, edit taken) }
}

fn swallowers(before: Position, position: Position) -> List<Corner> {
  all_corners.filter(corner => {
    before.houses[corner].is_chewing() and not position.houses[corner].is_chewing()
  })
}

// The pot and bulging cheeks reach out to where a neighbour's gulp would seem to be theirs.
fn large_figures(village: Village, position: Position) -> List<Disc> {
  var discs: List<Disc> = [Disc { centre: spot(village.pot) + xy(0, -10), radius: 64 }]
  for corner, house in position.houses {
    if house.is_chewing() {
      discs += room.band(spot(corner) + xy(-40, 25), spot(corner) + xy(40, 25), 40)
    }
  }

  discs
}

fn draw_gulp(edit pen: Pen, corner: Corner, edit taken: List<Disc>) {
  choices = gulp_choices
    .map(choice => Gulp { ..choice, centre: spot(corner) + choice.centre })
    .filter(choice => choice.discs().all(disc => clear_area.holds(disc)))
  gulp = room.clearest(choices, taken, choice => choice.discs())
  style = Style { height: gulp.height, ink: :white, halo: :black, weight: 4.6, tilt: gulp_tilt }
  lettering.write(edit pen, "Gulp", gulp.centre, style)
  taken += gulp.discs()
}

fn Gulp.discs(self) -> List<Disc> {
  half = pen.polar(lettering.width_of("Gulp", @height) / 2 - 0.3 * @height, gulp_tilt.to_radians())
  room.band(@centre - half, @centre + half, 0.75 * @height)
}
