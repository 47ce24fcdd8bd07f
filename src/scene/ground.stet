// Paints what the houses stand on: the grass, the streets and the porridge.
import ../pen { Pen, Point, ring, xy }
import ../rules { Position }
import ../village { Street, Village, columns, corner_at, rows }
import ./stage { spot }

pub fn draw(edit pen: Pen, village: Village, position: Position) {
  pen.scribble(stage.size, :grass)
  ways = ways_to_pot(village, position)
  draw_streets(edit pen, streets_of(village).filter(street => not ways.has(street)))
  draw_porridge(edit pen, village, position)
  draw_streets(edit pen, ways)
}

fn streets_of(village: Village) -> List<Street> {
  var streets = List<Street>()
  for from, neighbours in village.neighbours {
    for to in neighbours {
      if from < to { streets.push(Street { from, to }) }
    }
  }

  streets
}

// Returns the streets of those who could tell the pot, which are laid over the porridge.
pub fn ways_to_pot(village: Village, position: Position) -> List<Street> {
  village.neighbours[village.pot]
    .filter(corner => position.houses[corner].can_speak())
    .map(corner => Street { from: min(corner, village.pot), to: max(corner, village.pot) })
}

fn draw_streets(edit pen: Pen, streets: [Street]) {
  pen.puddle(streets.map(street => strip(spot(street.from), spot(street.to), 12)), :paper, 4)
}

// Returns the outline of a straight band with round ends.
fn strip(from: Point, to: Point, radius: F64) -> List<Point> {
  along = (to - from).normalize_or_zero().scale(radius)
  across = along.perpendicular()
  middle = from.mix(to, 0.5)
  [
    from - along,
    from + across,
    middle + across,
    to + across,
    to + along,
    to - across,
    middle - across,
    from - across,
  ]
}

fn draw_porridge(edit pen: Pen, village: Village, position: Position) {
  var pools = List<Point>(), shapes = List<List<Point>>()
  for corner, house in position.houses {
    if not house.is_buried { continue }
    pools.push(spot(corner) + xy(0, -8))

    // A tongue of porridge runs up each street, as far as the next door.
    for next in village.neighbours[corner] {
      shapes.push(
        if position.houses[next].is_buried {
          strip(spot(corner), spot(next), 52)
        } else {
          strip(spot(corner), spot(corner).mix(spot(next), 0.72), 23)
        }
      )
    }
  }

  for pool in pools {
    shapes.push(ring(pool, xy(66, 66), 8))
    for lump in ring(pool, xy(54, 54), 7) {
      shapes.push(ring(lump + xy(pen.stray(8), pen.stray(8)), xy(26, 26), 6))
    }
  }

  shapes += patches(position)
  pen.puddle(shapes, :porridge, 5)
  for pool in pools {
    for place in [xy(-40, 34), xy(8, 52), xy(46, 24)] {
      at = pool + place + xy(pen.stray(8), pen.stray(8))
      pen.curve([at + xy(-11, 3), at + xy(0, -5), at + xy(11, 3)], :honey, 5)
    }
  }
}

// Returns shapes that fill the gap in each block that has three or four buried corners.
fn patches(position: Position) -> List<List<Point>> {
  var shapes = List<List<Point>>()
  for row in 1..rows {
    for column in 1..columns {
      var total = xy(0, 0), count = 0
      for (left, up) in [(0, 0), (1, 0), (0, 1), (1, 1)] {
        corner = corner_at(column - left, row - up)
        if not position.houses[corner].is_buried { continue }
        total += spot(corner)
        count += 1
      }

      radius: F64 = if count == 4 { 92 } else { 66 }
      if count >= 3 {
        shapes.push(ring(total.scale(1 / F64(count)), xy(radius, radius), 8))
      }
    }
  }

  shapes
}
