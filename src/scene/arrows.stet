// The red arrow that shows where the word has just gone.
import ../pen { Pen, Point, xy }
import ../village { Corner, columns }
import ./room { Disc }
import ./stage { spot }

pub type Arrow { tail: Point, tip: Point }

// Returns a fat arrow down the street that the word has just taken, or none if it hasn't moved.
pub fn between(speaker: Corner, listener: Corner) -> Arrow? {
  if speaker == listener { return none }
  (from, to) = (spot(speaker), spot(listener))

  // An upright street is open only from the chin above it to the roof below.
  (chin, roof) = (xy(0, 31), xy(0, -63))
  if is_above(speaker, listener) { return Arrow { tail: from + chin, tip: to + roof } }
  if is_above(listener, speaker) { return Arrow { tail: from + roof, tip: to + chin } }
  half = (to - from).normalize_or_zero().scale(35)
  Arrow { tail: from.mix(to, 0.5) - half, tip: from.mix(to, 0.5) + half }
}

fn is_above(corner: Corner, other: Corner) -> Bool { corner + columns == other }

fn Arrow.outline(self) -> List<Point> {
  along = (@tip - @tail).normalize_or_zero()
  end = -(@tip - @tail).length()
  points = [xy(end, -8), xy(-28, -8), xy(-32, -22), xy(0, 0), xy(-32, 22), xy(-28, 8), xy(end, 8)]
  points.map(point => @tip + point.rotate(along))
}

pub fn Arrow.discs(self) -> List<Disc> {
  points = @outline()
  var discs = List<Disc>()
  for i in 1..points.size { discs += room.band(points[i - 1], points[i], 6) }
  discs
}

pub fn draw(edit pen: Pen, arrow: Arrow) { pen.polygon(arrow.outline(), :red, 4) }
