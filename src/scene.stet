// Draws the village from above, as it stands at the end of one turn.
import markup
import ./figures
import ./game { Game }
import ./lettering { Style }
import ./pen { Ink, Pen, Point, ring, xy }
import ./room { Disc }
import ./rules { Position }
import ./scene/camera { View }
import ./scene/ground
import ./scene/houses
import ./scene/stage { size, spot }
import ./village { Corner, Street, Village, column_of, columns, corner_at, corner_count, row_of }

// `circled` has the corners to draw attention to, and `ink` is for their circles.
pub fn draw(game: Game, number: Size, circled: [Corner], ink: Ink = :red) -> Html {
  village = game.village
  position = game.panels[number].position
  before = game.panels[max(number - 1, 0)].position
  var pen = Pen.new(number, shake: 3)
  ground.draw(edit pen, village, position)
  houses.draw(edit pen, number, village, before, position)
  for corner in circled {
    circle = ring(spot(corner) + xy(0, -14), xy(64, 70), 8)
    pen.curve(circle + circle[..3], ink, 10)
  }

  // These go over the circles, which pass through the same place.
  draw_marks(edit pen, number, village, before, position)
  pen.finish()
}

// Draws the badges, the bubble, the arrow and the gulps. The arrow and the ways to the pot have
// fixed places, and each of the rest finds room among those that have theirs already.
fn draw_marks(edit pen: Pen, seed: Int, village: Village, before: Position, position: Position) {
  arrow = arrow_for(before.word, position.word)
  var taken = arrow?.discs() else []
  for way in ground.ways_to_pot(village, position) {
    taken += room.band(spot(way.from), spot(way.to), 12)
  }

  // The pot can't hold the word, so the winning bubble stays with whoever said it.
  speaker = if position.outcome is :won { before.word } else { position.word }
  choices = bubble_choices(village, speaker, is_sunk: position.houses[speaker].is_buried)
  bubble = room.best(choices, taken, choice => choice.balloon())
  taken += bubble.balloon() + bubble.tail()
  for corner, house in position.houses {
    if house.is_chewing() { draw_badge(edit pen, corner, house.mouthful, edit taken) }
  }

  draw_bubble(edit pen, seed, bubble, utterance(position))

  // The arrow and the gulps come last, so that nothing can cover them.
  if arrow is some(shown) { pen.polygon(shown.outline(), :red, 4) }
  taken += large_figures(village, position)
  for corner in swallowers(before, position) { draw_gulp(edit pen, corner, edit taken) }
}

fn swallowers(before: Position, position: Position) -> List<Corner> {
  List.filled_by(corner_count, corner => Corner(corner)).filter(corner => {
    before.houses[corner].is_chewing() and not position.houses[corner].is_chewing()
  })
}

data Arrow { tail: Point, tip: Point }

// Returns a fat arrow down the street that the word has just taken, or none if it hasn't moved.
fn arrow_for(speaker: Corner, listener: Corner) -> Arrow? {
  if speaker == listener { return none }
  (from, to) = (spot(speaker), spot(listener))

  // An upright street is open only from the chin above it to the roof below.
  (chin, roof) = (xy(0, 31), xy(0, -63))
  if is_above(speaker, listener) { return Arrow { tail: from + chin, tip: to + roof } }
  if is_above(listener, speaker) { return Arrow { tail: from + roof, tip: to + chin } }
  half = (to - from).normalize_or_zero().scale(35)
  Arrow { tail: from.mix(to, 0.5) - half, tip: from.mix(to, 0.5) + half }
}

fn is_above(corner: Corner, other: Corner) -> Bool { corner + columns == other }

fn Arrow.outline(self) -> List<Point> {
  along = (@tip - @tail).normalize_or_zero()
  end = -(@tip - @tail).length()
  points = [xy(end, -8), xy(-28, -8), xy(-32, -22), xy(0, 0), xy(-32, 22), xy(-28, 8), xy(end, 8)]
  points.map(point => @tip + point.rotate(along))
}

fn Arrow.discs(self) -> List<Disc> {
  points = @outline()
  var discs = List<Disc>()
  for i in 1..points.size { discs += room.band(points[i - 1], points[i], 6) }
  discs
}

// Shows how many turns of chewing are left, under the cheek that has room.
fn draw_badge(edit pen: Pen, corner: Corner, turns: u8, edit taken: List<Disc>) {
  choices = [xy(-44, 50), xy(44, 50), xy(-30, 46), xy(30, 46)].map(offset => Disc {
    centre: spot(corner) + offset,
    radius: 20,
  })

  badge = room.best(choices, taken, choice => [choice])
  pen.oval(badge.centre, xy(17, 17), :red, 4)
  lettering.write(edit pen, "{turns}", badge.centre, Style { height: 17, ink: :white, weight: 5 })
  taken.push(badge)
}

// The pot and bulging cheeks reach out to where a neighbour's gulp would seem to be theirs.
fn large_figures(village: Village, position: Position) -> List<Disc> {
  var discs: List<Disc> = [Disc { centre: spot(village.pot) + xy(0, -10), radius: 64 }]
  for corner, house in position.houses {
    if house.is_chewing() {
      discs += room.band(spot(corner) + xy(-40, 25), spot(corner) + xy(40, 25), 40)
    }
  }

  discs
}

data Gulp { centre: Point, height: F64 }

// A gulp goes under the swallower's chin if there's room, and otherwise shrinks and moves around
// their house. These are measured from the house.
const gulp_choices: [Gulp] = [
  Gulp { centre: xy(0, 46), height: 21 },
  Gulp { centre: xy(0, 39), height: 15 },
  Gulp { centre: xy(28, 40), height: 15 },
  Gulp { centre: xy(-28, 40), height: 15 },
  Gulp { centre: xy(42, 36), height: 15 },
  Gulp { centre: xy(-42, 36), height: 15 },
  Gulp { centre: xy(54, 35), height: 15 },
  Gulp { centre: xy(-54, 35), height: 15 },
  Gulp { centre: xy(54, -50), height: 15 },
  Gulp { centre: xy(-54, -50), height: 15 },
]

const gulp_tilt = -8.0

// The panel's border lies over the sides of a scene, and the last chance's banner over its foot.
const clear_area = View { low: xy(12, 12), size: size - xy(24, 48) }

fn Gulp.discs(self) -> List<Disc> {
  half = pen.polar(lettering.width_of("Gulp", @height) / 2 - 0.3 * @height, gulp_tilt.to_radians())
  room.band(@centre - half, @centre + half, 0.75 * @height)
}

fn draw_gulp(edit pen: Pen, corner: Corner, edit taken: List<Disc>) {
  choices = gulp_choices
    .map(choice => Gulp { ..choice, centre: spot(corner) + choice.centre })
    .filter(choice => choice.discs().all(disc => clear_area.holds(disc)))
  gulp = room.best(choices, taken, choice => choice.discs())
  style = Style { height: gulp.height, ink: :white, halo: :black, weight: 4.6, tilt: gulp_tilt }
  lettering.write(edit pen, "Gulp", gulp.centre, style)
  taken += gulp.discs()
}

// Returns what the word sounds like, from whoever has it.
pub fn utterance(position: Position) -> Str {
  // Until the pot has it, the word is heard exactly from an empty mouth in an unburied house.
  claim if position.outcome is not :won {
    (result == "Stop!" or result == "Stop?")
      == (position.houses[position.word].mouthful == 0
        and not position.houses[position.word].is_buried)
  }

  if position.outcome is :won { return "Stop!" }
  house = position.houses[position.word]
  if house.is_buried { return "Blub!" }
  if house.is_chewing() { return "Mmph!" }
  if position.outcome is :cut_off { "Stop?" } else { "Stop!" }
}

// `mouth` is where the tail ends, measured from the centre before the bubble is scaled.
data Bubble { centre: Point, mouth: Point, scale: F64, tilt: F64 = 0 }

// Lists the places for a bubble, best first. It trails behind the word, unless it would hide a
// street or leave the panel, and in each place it can shrink to make way.
fn bubble_choices(village: Village, speaker: Corner, is_sunk: Bool) -> List<Bubble> {
  var in_open = List<Bubble>(), squeezed = List<Bubble>()
  for side in [-1, 1].filter(side => 0 <= column_of(speaker) + side < columns) {
    match diagonal_above(village, speaker, side) {
      some(street) => squeezed += bubbles_above(street, speaker, lean: F64(side))
      none => in_open += bubbles_in_block(speaker, lean: F64(side), is_sunk)
    }
  }

  in_open + squeezed
}

// The tail stops short of a sunken roof, whose label is where the mouth was.
fn bubbles_in_block(speaker: Corner, lean: F64, is_sunk: Bool) -> List<Bubble> {
  mouth = if is_sunk { xy(-lean * 150, 150) } else { xy(-lean * 140, 245) }
  large = Bubble { centre: spot(speaker) + xy(lean * 75, -88), mouth, scale: 0.29, tilt: lean * 5 }
  [large, Bubble { ..large, centre: large.centre + xy(lean * 5, 0), scale: 0.24 }]
}

// A bubble that has no block to itself fits above the diagonal street.
fn bubbles_above(street: Street, speaker: Corner, lean: F64) -> List<Bubble> {
  (foot, top) = (spot(street.from), spot(street.to))
  away = xy(if foot.x < top.x { -1 } else { 1 }, -1)
  fits: [(F64, F64, F64)] = [(0.58, 27, 0.22), (0.58, 33, 0.19), (0.64, 27, 0.19)]
  fits.map(((part_way, lift, scale)) => {
    centre = foot.mix(top, part_way) + away.scale(lift)
    Bubble { centre, mouth: (spot(speaker) + xy(lean * 30, -48) - centre).scale(1 / scale), scale }
  })
}

// Returns the street that climbs across the block above a corner, to its left (-1) or right (1).
fn diagonal_above(village: Village, corner: Corner, side: Int) -> Street? {
  (column, row) = (column_of(corner), row_of(corner))
  if row == 0 { return none }
  diagonals = [
    Street { from: corner, to: corner_at(column + side, row - 1) },
    Street { from: corner_at(column + side, row), to: corner_at(column, row - 1) },
  ]
  diagonals.first_where(street => village.has_street(street.from, street.to))
}

// This is wide enough for the longest thing that a bubble says.
fn Bubble.balloon(self) -> List<Disc> {
  half = pen.polar(120 * @scale, @tilt.to_radians())
  room.band(@centre - half, @centre + half, 110 * @scale)
}

fn Bubble.tail(self) -> List<Disc> {
  room.band(@centre, @centre + @mouth.rotate(pen.polar(@scale, @tilt.to_radians())), 40 * @scale)
}

fn draw_bubble(edit pen: Pen, seed: Int, bubble: Bubble, words: Str) {
  pen.place(figures.bubble(seed, words, bubble.mouth), bubble.centre, bubble.scale, bubble.tilt)
}
