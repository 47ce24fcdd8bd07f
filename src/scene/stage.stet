// How large a scene is, and where each corner of the village lies in it.
import ../pen { Point, xy }
import ../village { Corner, column_of, row_of }

pub const size = xy(940, 690)

const block = 150.0

// Each house stands a little off the grid, so that the streets aren't ruler-straight.
pub fn spot(corner: Corner) -> Point {
  on_grid = xy(95 + block * F64(column_of(corner)), 145 + block * F64(row_of(corner)))
  on_grid + pen.polar(7, 2.4 * F64(corner))
}
