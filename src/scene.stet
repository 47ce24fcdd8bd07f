// Draws the village from above, as it stands at the end of one turn.
import markup
import ./figures { Mood }
import ./game { Game }
import ./lettering { Style }
import ./pen { Ink, Pen, Point, ring, xy }
import ./room { Disc }
import ./rules { Position }
import ./village {
  Corner, Street, Village, column_of, columns, corner_at, corner_count, initial, row_of, rows,
}

pub const size = xy(940, 690)

const block = 150.0
const figure_scale = 0.28
const closest_zoom = 1.9

// Each house stands a little off the grid, so that the streets aren't ruler-straight.
pub fn spot(corner: Corner) -> Point {
  on_grid = xy(95 + block * F64(column_of(corner)), 145 + block * F64(row_of(corner)))
  on_grid + pen.polar(7, 2.4 * F64(corner))
}

// `circled` has the corners to draw attention to, and `ink` is for their circles.
pub fn draw(game: Game, number: Size, circled: [Corner], ink: Ink = :red) -> Html {
  village = game.village
  position = game.panels[number].position
  before = game.panels[max(number - 1, 0)].position
  var pen = Pen.new(number, shake: 3)
  pen.scribble(size, :grass)
  ways = ways_to_pot(village, position)
  draw_streets(edit pen, streets_of(village).filter(street => not ways.has(street)))
  draw_porridge(edit pen, village, position)
  draw_streets(edit pen, ways)
  pot = figures.pot(number, is_cooking: position.outcome is not :won)
  pen.place(pot, spot(village.pot), 0.29)
  for corner in 0..corner_count {
    if corner == village.pot { continue }
    has_spoken = corner == before.word and corner != position.word
    draw_home(edit pen, number * corner_count + corner, village, position, corner, has_spoken)
  }

  for corner in circled {
    circle = ring(spot(corner) + xy(0, -14), xy(64, 70), 8)
    pen.curve(circle + circle[..3], ink, 10)
  }

  // These go over the circles, which pass through the same place.
  draw_marks(edit pen, number, village, before, position)
  pen.finish()
}

// Draws the badges, the bubble, the arrow and the gulps. The arrow and the ways to the pot have
// fixed places, and each of the rest finds room among those that have theirs already.
fn draw_marks(edit pen: Pen, seed: Int, village: Village, before: Position, position: Position) {
  arrow = arrow_for(before.word, position.word)
  var taken = arrow?.discs() else []
  for way in ways_to_pot(village, position) { taken += room.band(spot(way.from), spot(way.to), 12) }

  // The pot can't hold the word, so the winning bubble stays with whoever said it.
  speaker = if position.outcome is :won { before.word } else { position.word }
  choices = bubble_choices(village, speaker, is_sunk: position.houses[speaker].is_buried)
  bubble = room.best(choices, taken, choice => choice.balloon())
  taken += bubble.balloon() + bubble.tail()
  for corner, house in position.houses {
    if house.is_chewing() { draw_badge(edit pen, corner, house.mouthful, edit taken) }
  }

  draw_bubble(edit pen, seed, bubble, utterance(position))

  // The arrow and the gulps come last, so that nothing can cover them.
  if arrow is some(shown) { pen.polygon(shown.outline(), :red, 4) }
  taken += large_figures(village, position)
  for corner in swallowers(before, position) { draw_gulp(edit pen, corner, edit taken) }
}

fn swallowers(before: Position, position: Position) -> List<Corner> {
  List.filled_by(corner_count, corner => Corner(corner)).filter(corner => {
    before.houses[corner].is_chewing() and not position.houses[corner].is_chewing()
  })
}

fn streets_of(village: Village) -> List<Street> {
  var streets = List<Street>()
  for from, neighbours in village.neighbours {
    for to in neighbours {
      if from < to { streets.push(Street { from, to }) }
    }
  }

  streets
}

// Returns the streets of those who could tell the pot, which are laid over the porridge.
fn ways_to_pot(village: Village, position: Position) -> List<Street> {
  village.neighbours[village.pot]
    .filter(corner => position.houses[corner].can_speak())
    .map(corner => Street { from: min(corner, village.pot), to: max(corner, village.pot) })
}

fn draw_streets(edit pen: Pen, streets: [Street]) {
  pen.puddle(streets.map(street => strip(spot(street.from), spot(street.to), 12)), :paper, 4)
}

// Returns the outline of a straight band with round ends.
fn strip(from: Point, to: Point, radius: F64) -> List<Point> {
  along = (to - from).normalize_or_zero().scale(radius)
  across = along.perpendicular()
  middle = from.mix(to, 0.5)
  [
    from - along,
    from + across,
    middle + across,
    to + across,
    to + along,
    to - across,
    middle - across,
    from - across,
  ]
}

fn draw_porridge(edit pen: Pen, village: Village, position: Position) {
  var pools = List<Point>(), shapes = List<List<Point>>()
  for corner, house in position.houses {
    if not house.is_buried { continue }
    pools.push(spot(corner) + xy(0, -8))

    // A tongue of porridge runs up each street, as far as the next door.
    for next in village.neighbours[corner] {
      shapes.push(
        if position.houses[next].is_buried {
          strip(spot(corner), spot(next), 52)
        } else {
          strip(spot(corner), spot(corner).mix(spot(next), 0.72), 23)
        }
      )
    }
  }

  for pool in pools {
    shapes.push(ring(pool, xy(66, 66), 8))
    for lump in ring(pool, xy(54, 54), 7) {
      shapes.push(ring(lump + xy(pen.stray(8), pen.stray(8)), xy(26, 26), 6))
    }
  }

  shapes += patches(position)
  pen.puddle(shapes, :porridge, 5)
  for pool in pools {
    for place in [xy(-40, 34), xy(8, 52), xy(46, 24)] {
      at = pool + place + xy(pen.stray(8), pen.stray(8))
      pen.curve([at + xy(-11, 3), at + xy(0, -5), at + xy(11, 3)], :honey, 5)
    }
  }
}

// Returns shapes that fill the gap in each block that has three or four buried corners.
fn patches(position: Position) -> List<List<Point>> {
  var shapes = List<List<Point>>()
  for row in 1..rows {
    for column in 1..columns {
      var total = xy(0, 0), count = 0
      for (left, up) in [(0, 0), (1, 0), (0, 1), (1, 1)] {
        corner = corner_at(column - left, row - up)
        if not position.houses[corner].is_buried { continue }
        total += spot(corner)
        count += 1
      }

      radius: F64 = if count == 4 { 92 } else { 66 }
      if count >= 3 {
        shapes.push(ring(total.scale(1 / F64(count)), xy(radius, radius), 8))
      }
    }
  }

  shapes
}

data Arrow { tail: Point, tip: Point }

// Returns a fat arrow down the street that the word has just taken, or none if it hasn't moved.
fn arrow_for(speaker: Corner, listener: Corner) -> Arrow? {
  if speaker == listener { return none }
  (from, to) = (spot(speaker), spot(listener))

  // An upright street is open only from the chin above it to the roof below.
  (chin, roof) = (xy(0, 31), xy(0, -63))
  if is_above(speaker, listener) { return Arrow { tail: from + chin, tip: to + roof } }
  if is_above(listener, speaker) { return Arrow { tail: from + roof, tip: to + chin } }
  half = (to - from).normalize_or_zero().scale(35)
  Arrow { tail: from.mix(to, 0.5) - half, tip: from.mix(to, 0.5) + half }
}

fn is_above(corner: Corner, other: Corner) -> Bool { corner + columns == other }

fn Arrow.outline(self) -> List<Point> {
  along = (@tip - @tail).normalize_or_zero()
  end = -(@tip - @tail).length()
  points = [xy(end, -8), xy(-28, -8), xy(-32, -22), xy(0, 0), xy(-32, 22), xy(-28, 8), xy(end, 8)]
  points.map(point => @tip + point.rotate(along))
}

fn Arrow.discs(self) -> List<Disc> {
  points = @outline()
  var discs = List<Disc>()
  for i in 1..points.size { discs += room.band(points[i - 1], points[i], 6) }
  discs
}

fn draw_home(
  edit pen: Pen,
  seed: Int,
  village: Village,
  position: Position,
  corner: Corner,
  has_spoken: Bool,
) {
  at = spot(corner)
  house = position.houses[corner]
  roof = figures.roof(seed, corner, "{initial(corner)}{village.chewing_times[corner]}")
  if house.is_buried {
    tilt = pen.stray(14)
    pen.place(roof, at + xy(0, 16), figure_scale, tilt)
    pen.place(figures.waterline(seed), at + xy(0, 16), figure_scale, tilt)
    pen.place(figures.peeping_eyes(seed), at + xy(0, 16), figure_scale, tilt)
    return
  }

  pen.place(figures.wall(seed), at, figure_scale)
  pen.place(roof, at, figure_scale)
  looks = figures.looks_of(corner, is_old_woman: corner == village.old_woman)
  head = figures.head(seed, looks, mood(village, position, corner, has_spoken))
  if not house.is_chewing() {
    pen.place(head, at, figure_scale, pen.stray(7))
    return
  }

  pen.place(figures.spoon(seed, is_full: true), at + xy(40, 26), 0.34, 18)
  pen.place(head, at + xy(0, 10), 0.36, pen.stray(7))
}

// Shows how many turns of chewing are left, under the cheek that has room.
fn draw_badge(edit pen: Pen, corner: Corner, turns: u8, edit taken: List<Disc>) {
  choices = [xy(-44, 50), xy(44, 50), xy(-30, 46), xy(30, 46)].map(offset => Disc {
    centre: spot(corner) + offset,
    radius: 20,
  })

  badge = room.best(choices, taken, choice => [choice])
  pen.oval(badge.centre, xy(17, 17), :red, 4)
  lettering.write(edit pen, "{turns}", badge.centre, Style { height: 17, ink: :white, weight: 5 })
  taken.push(badge)
}

// The pot and bulging cheeks reach out to where a neighbour's gulp would seem to be theirs.
fn large_figures(village: Village, position: Position) -> List<Disc> {
  var discs: List<Disc> = [Disc { centre: spot(village.pot) + xy(0, -10), radius: 64 }]
  for corner, house in position.houses {
    if house.is_chewing() {
      discs += room.band(spot(corner) + xy(-40, 25), spot(corner) + xy(40, 25), 40)
    }
  }

  discs
}

data Gulp { centre: Point, height: F64 }

// A gulp goes under the swallower's chin if there's room, and otherwise shrinks and moves around
// their house. These are measured from the house.
const gulp_choices: [Gulp] = [
  Gulp { centre: xy(0, 46), height: 21 },
  Gulp { centre: xy(0, 39), height: 15 },
  Gulp { centre: xy(28, 40), height: 15 },
  Gulp { centre: xy(-28, 40), height: 15 },
  Gulp { centre: xy(42, 36), height: 15 },
  Gulp { centre: xy(-42, 36), height: 15 },
  Gulp { centre: xy(54, 35), height: 15 },
  Gulp { centre: xy(-54, 35), height: 15 },
  Gulp { centre: xy(54, -50), height: 15 },
  Gulp { centre: xy(-54, -50), height: 15 },
]

const gulp_tilt = -8.0

// The panel's border lies over the sides of a scene, and the last chance's banner over its foot.
const clear_area = View { low: xy(12, 12), size: size - xy(24, 48) }

fn Gulp.discs(self) -> List<Disc> {
  half = pen.polar(lettering.width_of("Gulp", @height) / 2 - 0.3 * @height, gulp_tilt.to_radians())
  room.band(@centre - half, @centre + half, 0.75 * @height)
}

fn draw_gulp(edit pen: Pen, corner: Corner, edit taken: List<Disc>) {
  choices = gulp_choices
    .map(choice => Gulp { ..choice, centre: spot(corner) + choice.centre })
    .filter(choice => choice.discs().all(disc => clear_area.holds(disc)))
  gulp = room.best(choices, taken, choice => choice.discs())
  style = Style { height: gulp.height, ink: :white, halo: :black, weight: 4.6, tilt: gulp_tilt }
  lettering.write(edit pen, "Gulp", gulp.centre, style)
  taken += gulp.discs()
}

fn mood(village: Village, position: Position, corner: Corner, has_spoken: Bool) -> Mood {
  house = position.houses[corner]
  if house.is_chewing() { return :chewing(house.mouthful) }
  if position.outcome is :won {
    return if has_spoken { :shouting } else { :glad }
  }

  if corner == position.word { return :shouting }
  if rules.has_porridge_at_door(village, position.houses, corner) { :worried } else { :calm }
}

// Returns what the word sounds like, from whoever has it.
pub fn utterance(position: Position) -> Str {
  // Until the pot has it, the word is heard exactly from an empty mouth in an unburied house.
  claim if position.outcome is not :won {
    (result == "Stop!" or result == "Stop?")
      == (position.houses[position.word].mouthful == 0
        and not position.houses[position.word].is_buried)
  }

  if position.outcome is :won { return "Stop!" }
  house = position.houses[position.word]
  if house.is_buried { return "Blub!" }
  if house.is_chewing() { return "Mmph!" }
  if position.outcome is :cut_off { "Stop?" } else { "Stop!" }
}

// `mouth` is where the tail ends, measured from the centre before the bubble is scaled.
data Bubble { centre: Point, mouth: Point, scale: F64, tilt: F64 = 0 }

// Lists the places for a bubble, best first. It trails behind the word, unless it would hide a
// street or leave the panel, and in each place it can shrink to make way.
fn bubble_choices(village: Village, speaker: Corner, is_sunk: Bool) -> List<Bubble> {
  var in_open = List<Bubble>(), squeezed = List<Bubble>()
  for side in [-1, 1].filter(side => 0 <= column_of(speaker) + side < columns) {
    match diagonal_above(village, speaker, side) {
      some(street) => squeezed += bubbles_above(street, speaker, lean: F64(side))
      none => in_open += bubbles_in_block(speaker, lean: F64(side), is_sunk)
    }
  }

  in_open + squeezed
}

// The tail stops short of a sunken roof, whose label is where the mouth was.
fn bubbles_in_block(speaker: Corner, lean: F64, is_sunk: Bool) -> List<Bubble> {
  mouth = if is_sunk { xy(-lean * 150, 150) } else { xy(-lean * 140, 245) }
  large = Bubble { centre: spot(speaker) + xy(lean * 75, -88), mouth, scale: 0.29, tilt: lean * 5 }
  [large, Bubble { ..large, centre: large.centre + xy(lean * 5, 0), scale: 0.24 }]
}

// A bubble that has no block to itself fits above the diagonal street.
fn bubbles_above(street: Street, speaker: Corner, lean: F64) -> List<Bubble> {
  (foot, top) = (spot(street.from), spot(street.to))
  away = xy(if foot.x < top.x { -1 } else { 1 }, -1)
  fits: [(F64, F64, F64)] = [(0.58, 27, 0.22), (0.58, 33, 0.19), (0.64, 27, 0.19)]
  fits.map(((part_way, lift, scale)) => {
    centre = foot.mix(top, part_way) + away.scale(lift)
    Bubble { centre, mouth: (spot(speaker) + xy(lean * 30, -48) - centre).scale(1 / scale), scale }
  })
}

// Returns the street that climbs across the block above a corner, to its left (-1) or right (1).
fn diagonal_above(village: Village, corner: Corner, side: Int) -> Street? {
  (column, row) = (column_of(corner), row_of(corner))
  if row == 0 { return none }
  diagonals = [
    Street { from: corner, to: corner_at(column + side, row - 1) },
    Street { from: corner_at(column + side, row), to: corner_at(column, row - 1) },
  ]
  diagonals.first_where(street => village.has_street(street.from, street.to))
}

// This is wide enough for the longest thing that a bubble says.
fn Bubble.balloon(self) -> List<Disc> {
  half = pen.polar(120 * @scale, @tilt.to_radians())
  room.band(@centre - half, @centre + half, 110 * @scale)
}

fn Bubble.tail(self) -> List<Disc> {
  room.band(@centre, @centre + @mouth.rotate(pen.polar(@scale, @tilt.to_radians())), 40 * @scale)
}

fn draw_bubble(edit pen: Pen, seed: Int, bubble: Bubble, words: Str) {
  pen.place(figures.bubble(seed, words, bubble.mouth), bubble.centre, bubble.scale, bubble.tilt)
}

// The part of the scene that a panel shows.
pub data View { low: Point, size: Point }

pub const whole = View { low: xy(0, 0), size }

fn View.holds(self, disc: Disc) -> Bool {
  margins = (disc.centre - @low).min(@low + @size - disc.centre)
  min(margins.x, margins.y) >= disc.radius
}

// Closes in on the word and the pot as they near each other, and keeps every eater in sight until
// they have swallowed.
pub fn close_view(game: Game, number: Size) -> View {
  position = game.panels[number].position
  before = game.panels[max(number - 1, 0)].position
  var low = spot(game.village.pot), high = low
  for corner, house in position.houses {
    is_eater = house.is_chewing() or before.houses[corner].is_chewing()
    if is_eater or corner == position.word or corner == before.word {
      low = low.min(spot(corner))
      high = high.max(spot(corner))
    }
  }

  // These margins leave room for the bubble.
  low -= xy(160, 140)
  high += xy(160, 100)
  zoom = min(size.x / (high.x - low.x), size.y / (high.y - low.y)).clamp(1, closest_zoom)
  shown = size.scale(1 / zoom)
  centred = low.mix(high, 0.5) - shown.scale(0.5)
  View { low: centred.min(size - shown).max(xy(0, 0)), size: shown }
}
