// The speech bubble of whoever has the word: what it says, and where it goes.
import ../figures
import ../pen { Pen, Point, xy }
import ../rules { Position }
import ../village { Corner, Street, Village, column_of, columns, corner_at, row_of }
import ./room { Disc }
import ./stage { spot }

// Returns what the word sounds like, from whoever has it.
pub fn utterance(position: Position) -> Str {
  // Until the pot has it, the word is heard exactly from an empty mouth in an unburied house.
  claim if position.outcome is not :won {
    (result == "Stop!" or result == "Stop?")
      == (position.houses[position.word].mouthful == 0
        and not position.houses[position.word].is_buried)
  }

  if position.outcome is :won { return "Stop!" }
  house = position.houses[position.word]
  if house.is_buried { return "Blub!" }
  if house.is_chewing() { return "Mmph!" }
  if position.outcome is :cut_off { "Stop?" } else { "Stop!" }
}

// `mouth` is where the tail ends, measured from the centre before the bubble is scaled.
pub type Bubble { centre: Point, mouth: Point, scale: F64, tilt: F64 = 0 }

// Chooses a place for the bubble, and adds it to what's taken.
pub fn find_room(
  village: Village,
  before: Position,
  position: Position,
  edit taken: List<Disc>,
) -> Bubble {
  // The pot can't hold the word, so the winning bubble stays with whoever said it.
  speaker = if position.outcome is :won { before.word } else { position.word }
  choices = bubble_choices(village, speaker, is_sunk: position.houses[speaker].is_buried)
  bubble = room.clearest(choices, taken, choice => choice.balloon())
  taken += bubble.balloon() + bubble.tail()
  bubble
}

// Lists the places for a bubble, in order of preference. It trails behind the word, unless it would
// hide a street or leave the panel, and in each place it can shrink to make way.
fn bubble_choices(village: Village, speaker: Corner, is_sunk: Bool) -> List<Bubble> {
  var in_open = List<Bubble>(), squeezed = List<Bubble>()
  for side in [-1, 1].filter(side => 0 <= column_of(speaker) + side < columns) {
    match diagonal_above(village, speaker, side) {
      some(street) => squeezed += bubbles_above(street, speaker, lean: F64(side))
      none => in_open += bubbles_in_block(speaker, lean: F64(side), is_sunk)
    }
  }

  in_open + squeezed
}

// The tail stops short of a sunken roof, whose label is where the mouth was.
fn bubbles_in_block(speaker: Corner, lean: F64, is_sunk: Bool) -> List<Bubble> {
  mouth = if is_sunk { xy(-lean * 150, 150) } else { xy(-lean * 140, 245) }
  large = Bubble { centre: spot(speaker) + xy(lean * 75, -88), mouth, scale: 0.29, tilt: lean * 5 }
  [large, Bubble { ..large, centre: large.centre + xy(lean * 5, 0), scale: 0.24 }]
}

// A place above a diagonal street. `part_way` goes from 0 at the street's foot to 1 at its top, and
// `lift` is how far the bubble's centre stands off from there, both upward and sideways.
data Perch { part_way: F64, lift: F64, scale: F64 }

// The bubble has only the triangle above the street, and each of these fits it without hiding a
// street. The smaller two make way for the arrow, or for a way to the pot.
const perches: [Perch] = [
  Perch { part_way: 0.58, lift: 27, scale: 0.22 },  // the usual place
  Perch { part_way: 0.58, lift: 33, scale: 0.19 },  // farther from the street
  Perch { part_way: 0.64, lift: 27, scale: 0.19 },  // farther up it
]

// A bubble that has no block to itself fits above the diagonal street.
fn bubbles_above(street: Street, speaker: Corner, lean: F64) -> List<Bubble> {
  (foot, top) = (spot(street.from), spot(street.to))
  away = xy(if foot.x < top.x { -1 } else { 1 }, -1)
  perches.map(perch => {
    Perch { part_way, lift, scale } = perch
    centre = foot.mix(top, part_way) + away.scale(lift)
    Bubble { centre, mouth: (spot(speaker) + xy(lean * 30, -48) - centre).scale(1 / scale), scale }
  })
}

// Returns the street that climbs across the block above a corner, to its left (-1) or right (1).
fn diagonal_above(village: Village, corner: Corner, side: Int) -> Street? {
  (column, row) = (column_of(corner), row_of(corner))
  if row == 0 { return none }
  diagonals = [
    Street { from: corner, to: corner_at(column + side, row - 1) },
    Street { from: corner_at(column + side, row), to: corner_at(column, row - 1) },
  ]
  diagonals.first_where(street => village.has_street(street.from, street.to))
}

// This is wide enough for the longest thing that a bubble says.
fn Bubble.balloon(self) -> List<Disc> {
  half = pen.polar(120 * @scale, @tilt.to_radians())
  room.band(@centre - half, @centre + half, 110 * @scale)
}

fn Bubble.tail(self) -> List<Disc> {
  room.band(@centre, @centre + @mouth.rotate(pen.polar(@scale, @tilt.to_radians())), 40 * @scale)
}

pub fn draw(edit pen: Pen, seed: Int, bubble: Bubble, words: Str) {
  pen.place(figures.bubble(seed, words, bubble.mouth), bubble.centre, bubble.scale, bubble.tilt)
}
