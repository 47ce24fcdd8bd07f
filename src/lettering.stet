// Hand lettering in capitals. The letters are pen strokes, so the comic needs no font.
import markup
import ./pen { Ink, Pen, Point, xy }

// Letters are drawn this tall and this far apart, and then scaled.
const letter_height = 20.0
const gap = 6.5

// Returns a letter's width and its strokes, as an SVG path.
table glyph(letter: u8) -> (F64, Str)? {
  ' '  => (5, "")
  'A'  => (15, "M0 20Q4 8 7 0Q12 10 15 20M3 14L12 13")
  'B'  => (13, "M1 0V20M0 1C14-3 15 9 3 9C18 8 16 22 0 20")
  'C'  => (13, "M13 2C-3-6-5 27 13 18")
  'D'  => (14, "M1 0V20M0 0C18-1 19 20 0 20")
  'E'  => (12, "M12 0L1 1L0 20L12 19M1 10L10 9")
  'F'  => (11, "M12 0L1 1L0 20M1 11L9 10")
  'G'  => (15, "M13 2C-3-6-5 24 10 20Q15 18 14 11L8 12")
  'H'  => (13, "M0 0L1 20M13 0L12 20M0 11L13 10")
  'I'  => (8, "M4 0V20M0 0H8M0 20H8")
  'J'  => (12, "M11 0V13C11 22 1 22 0 15")
  'K'  => (13, "M1 0L0 20M12 0L1 12M5 9L13 20")
  'L'  => (11, "M1 0L0 20L11 19")
  'M'  => (18, "M0 20L2 0L9 14L16 0L18 20")
  'N'  => (14, "M0 20L1 0L13 20L14 0")
  'O'  => (16, "M8 0C-2 0-3 20 8 20C18 20 19 0 7 0")
  'P'  => (12, "M1 0V20M0 1C16-4 17 13 1 12")
  'Q'  => (16, "M8 0C-2 0-3 20 8 20C18 20 19 0 7 0M9 14L17 22")
  'R'  => (13, "M1 0V20M0 1C16-4 16 11 2 11L13 20")
  'S'  => (12, "M11 2C2-4-4 6 5 9C17 13 11 24 0 18")
  'T'  => (14, "M0 1L14 0M7 1V20")
  'U'  => (14, "M0 0C-1 26 15 27 14 0")
  'V'  => (14, "M0 0L7 20L14 0")
  'W'  => (20, "M0 0L5 20L10 6L15 20L20 0")
  'X'  => (13, "M0 0L13 20M13 0L0 20")
  'Y'  => (14, "M0 0L7 11L14 0M7 11L6 20")
  'Z'  => (13, "M0 1L13 0L0 20L13 19")
  '0'  => (12, "M6 0C-2 0-2 20 6 20C14 20 14 0 6 0")
  '1'  => (7, "M0 5L6 0V20")
  '2'  => (12, "M0 4C4-4 21 1 0 20L13 19")
  '3'  => (12, "M1 2C12-4 15 8 4 9C17 9 13 25 0 18")
  '4'  => (13, "M10 20V0L0 14H14")
  '5'  => (12, "M11 0H2L1 9C17 4 15 25 0 19")
  '6'  => (12, "M10 0C-2 3-3 20 6 20C15 20 14 5 1 11")
  '7'  => (12, "M0 1L12 0L4 20")
  '8'  => (12, "M6 0C-10 4 23 16 6 20C-10 16 21 3 6 0")
  '9'  => (12, "M11 9C-2 15-3 0 6 0C15 0 13 14 6 20")
  '.'  => (1, "M0 19v1")
  ','  => (2, "M2 18L0 23")
  ':'  => (1, "M0 7v1M0 18v1")
  '!'  => (3, "M2 0L1 12M1 19v1")
  '?'  => (11, "M0 3C7-5 18 5 5 10V13M5 19v1")
  '-'  => (9, "M0 11L9 10")
  else => none
}

fn glyphs(text: Str) -> List<(F64, Str)> {
  text.upper_ascii().bytes
    .map(letter => glyph(letter) else panic("the comic uses only letters that have a glyph"))
}

pub fn width_of(text: Str, height: F64) -> F64 {
  var width = -gap
  for (letter_width, _) in glyphs(text) { width += letter_width + gap }
  width * height / letter_height
}

// The weight is the width of a stroke, where a letter is 20 tall. A halo is an outline in another
// ink.
pub data Style { height: F64, ink: Ink = :black, weight: F64 = 4, halo: Ink? = none, tilt: F64 = 0 }

// Writes one line, centred on a point.
pub fn write(edit pen: Pen, text: Str, centre: Point, style: Style) {
  var strokes = List<Html>(), x = -width_of(text, letter_height) / 2
  for (width, path) in glyphs(text) {
    y = pen.stray(0.9) - letter_height / 2
    transform = "translate({x.to_fixed(1)},{y.to_fixed(1)}) rotate({pen.stray(4).to_fixed(0)})"
    strokes.push("<path d='{path}' transform='{transform}'/>")
    x += width + gap
  }

  var layers = List<Html>()
  if style.halo is some(halo) { layers.push(inked(strokes, halo, style.weight + 4.5)) }
  layers.push(inked(strokes, style.ink, style.weight))
  line: Html = "<g role='img' aria-label='{text}' fill='none'>{layers}</g>"
  pen.place(line, centre, style.height / letter_height, style.tilt)
}

// Writes smaller than the style asks, if that's what it takes to fit.
pub fn write_within(edit pen: Pen, text: Str, centre: Point, width: F64, style: Style) {
  height = min(style.height, width / width_of(text, 1))
  write(edit pen, text, centre, Style { ..style, height })
}

fn inked(strokes: [Html], ink: Ink, weight: F64) -> Html {
  "<g stroke='{ink.color}' stroke-width='{weight.to_fixed(1)}'>{strokes}</g>"
}
