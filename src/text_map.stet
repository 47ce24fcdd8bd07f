// Draws a position as text, for the driver.
import ./notation
import ./rules { Position }
import ./village {
  Corner, Village, column_of, columns, corner_at, corner_count, initial, row_of, rows,
}

pub const key =
  "B3 is villager B, who chews for 3 turns. * has the word, ( ) a full mouth, ~~~~ is porridge."

// Corners are this many characters and lines apart, and the middle of the first is at `margin`.
const pitch = 10
const line_pitch = 3
const margin = 4

pub fn draw(village: Village, position: Position) -> Text {
  var canvas = List.filled(line_pitch * (rows - 1) + 1, List.filled(columns * pitch, u8(' ')))
  for from, neighbours in village.neighbours {
    for to in neighbours {
      is_sunk = position.houses[from].is_buried and position.houses[to].is_buried
      if from < to and not is_sunk { draw_street(edit canvas, from, to) }
    }
  }

  for corner in 0..corner_count {
    (x, y) = place(corner)
    text = " {corner_text(village, position, corner)} "
    for i, byte in text.bytes { canvas[y][x - (text.size - 1) / 2 + i] = byte }
  }

  canvas.map(line => Text(line.utf8_lossy().trim_end())).join("\n")
}

fn place(corner: Corner) -> (Int, Int) {
  (margin + pitch * column_of(corner), line_pitch * row_of(corner))
}

fn draw_street(edit canvas: List<List<u8>>, from: Corner, to: Corner) {
  (from_x, y) = place(from)
  (to_x, to_y) = place(to)
  if y == to_y {
    for x in from_x..to_x { canvas[y][x] = '-' }
    return
  }

  stroke: u8 = if from_x == to_x { '|' } else if from_x < to_x { '\\' } else { '/' }
  for down in 1..line_pitch {
    canvas[y + down][from_x + (to_x - from_x) * down / line_pitch] = stroke
  }
}

fn corner_text(village: Village, position: Position, corner: Corner) -> Text {
  house = position.houses[corner]
  star = if corner == position.word { "*" } else { "" }
  if corner == village.pot { return "{star}POT" }
  if house.is_buried {
    return if corner == position.word { "~~*~" } else { "~~~~" }
  }

  villager = "{initial(corner)}{village.chewing_times[corner]}"
  if house.is_chewing() { "{star}({villager})" } else { "{star}{villager}" }
}

// Lists what a player needs to know to choose a move.
pub fn summary(village: Village, position: Position) -> Text {
  var chewing = List<Text>(), threatened = List<Str>()
  for corner, house in position.houses {
    if house.is_chewing() {
      chewing.push("{initial(corner)} for {Int(house.mouthful).with_noun("turn", "turns")}")
    } else if not house.is_buried and rules.has_porridge_at_door(village, position.houses, corner) {
      threatened.push(initial(corner))
    }
  }

  var listeners = List<Str>()
  for corner in 0..corner_count {
    _ = rules.step(village, position, :tell(corner)) catch _ { continue }
    listeners.push(notation.label(village, corner))
  }

  holder = village.name(position.word)
  var lines: List<Text> = [
    if listeners.is_empty() {
      "{holder} has the word, but can't speak."
    } else {
      "{holder} can tell: {listeners.join(" ")}"
    },
  ]

  if not chewing.is_empty() { lines.push("Chewing: {chewing.join(", ")}") }
  if not threatened.is_empty() {
    lines.push("Buried this turn unless they eat: {threatened.join(" ")}")
  }

  lines.push("Free spoons: {position.free_spoons()}")
  lines.join("\n")
}
