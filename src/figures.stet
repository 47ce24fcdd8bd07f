// The cast. Each figure is drawn around its origin, at a size where a head has a radius of 100.
import markup
import math { pi, tau }
import ./lettering { Style }
import ./pen { Ink, Pen, Point, box, polar, ring, xy }
import ./village { Corner, initial }

const outline = 14.0
const shake = 4.0
const sides: [F64] = [-1, 1]

// `chewing` holds the turns that are left, and the cheeks go down as they run out.
pub type Mood = calm | worried | chewing(u8) | shouting | glad

type Hair = tuft | curls | fringe | cap | headscarf

pub type Looks { skin: Ink, hair: Hair, hair_ink: Ink }

// A villager looks the same in every panel.
pub fn looks_of(corner: Corner, is_old_woman: Bool) -> Looks {
  skins: [Ink] = [:peach, :tan, :peach, :cocoa, :peach]
  styles: [Hair] = [:fringe, :tuft, :curls, :cap]
  inks: [Ink] = [:brown, :orange, :iron, :honey, :grey, :red]
  if is_old_woman {
    return Looks { skin: :peach, hair: :headscarf, hair_ink: :purple }
  }

  Looks { skin: skins[corner % 5], hair: styles[corner % 4], hair_ink: inks[corner / 4] }
}

pub fn head(seed: Int, looks: Looks, mood: Mood) -> Html {
  var pen = Pen.new(seed, shake)
  if looks.hair is :headscarf {
    pen.polygon(
      [xy(0, 100), xy(-62, 150), xy(-10, 158), xy(0, 110), xy(20, 160), xy(66, 142)],
      looks.hair_ink,
      outline,
    )
    pen.oval(xy(0, 2), xy(126, 118), looks.hair_ink, outline)
  }

  if mood is :chewing(turns) {
    draw_cheeks(edit pen, looks.skin, 60 + 12 * F64(turns))
  } else {
    pen.oval(xy(0, 0), xy(98, 98), looks.skin, outline)
    for side in sides { pen.dot(xy(side * 60, 26), 15, :pink) }
  }

  draw_hair(edit pen, looks)
  if looks.hair is :headscarf {
    for side in sides { pen.oval(xy(side * 37, -16), xy(33, 31), :white, 9) }
  }

  draw_features(edit pen, mood)
  pen.finish()
}

fn draw_cheeks(edit pen: Pen, skin: Ink, size: F64) {
  var shapes: List<List<Point>> = [ring(xy(0, 0), xy(92, 102), 8)]
  for side in sides {
    shapes.push(ring(xy(side * (size + 8), 42), xy(size, size * 0.88), 8))
  }

  pen.puddle(shapes, skin, outline)
  for side in sides {
    centre = xy(side * (size + 22), 46)
    pen.oval(centre, xy(size * 0.58, size * 0.5), :pink, 0)
    pen.dot(centre + xy(side * 14, -16), 10, :white)
    pen.curve([xy(side * 46, 18), xy(side * 33, 52), xy(side * 46, 86)], :black, 10)
  }
}

fn draw_hair(edit pen: Pen, looks: Looks) {
  ink = looks.hair_ink
  match looks.hair {
    :tuft => pen.zigzag(
      [
        xy(-55, -72),
        xy(-40, -112),
        xy(-18, -74),
        xy(2, -116),
        xy(20, -74),
        xy(44, -110),
        xy(56, -70),
      ],
      ink,
      22,
    )
    :curls => {
      curls = List.filled_by(6, i => ring(polar(92, pi * (1.1 + 0.16 * F64(i))), xy(27, 27), 5))
      pen.puddle(curls, ink, 10)
    }
    :fringe => pen.blob(
      [
        xy(-102, 0),
        xy(-80, -78),
        xy(0, -108),
        xy(80, -78),
        xy(102, 0),
        xy(66, -52),
        xy(8, -72),
        xy(-62, -52),
      ],
      ink,
      11,
    )
    :cap => pen.blob(
      [xy(-112, -48), xy(-66, -92), xy(0, -112), xy(70, -92), xy(94, -56), xy(0, -62)],
      ink,
      11,
    )
    :headscarf => pen.blob(
      [xy(-84, -44), xy(-54, -88), xy(0, -102), xy(54, -88), xy(84, -44), xy(0, -70)],
      :white,
      9,
    )
  }
}

fn draw_features(edit pen: Pen, mood: Mood) {
  for side in sides {
    eye = xy(side * 35, -16)
    match mood {
      :calm | :shouting => pen.dot(eye, 12, :black)
      :glad => pen.curve([eye + xy(-17, 8), eye + xy(0, -10), eye + xy(17, 8)], :black, 12)
      :worried | :chewing(_) => {
        pen.oval(eye + xy(0, -6), xy(27, 31), :white, 9)
        pen.dot(eye + if mood is :worried { xy(0, 2) } else { xy(side * -9, -4) }, 10, :black)
      }
    }
  }

  match mood {
    :calm => pen.curve([xy(-28, 42), xy(0, 58), xy(28, 42)], :black, 12)
    :worried => pen.curve([xy(-36, 60), xy(-18, 46), xy(0, 58), xy(18, 46), xy(36, 60)], :black, 11)
    :shouting => {
      pen.oval(xy(0, 48), xy(38, 36), :black, 8)
      pen.oval(xy(0, 66), xy(22, 13), :red, 0)
    }
    :glad => pen.blob([xy(-46, 28), xy(0, 34), xy(46, 28), xy(28, 68), xy(-28, 68)], :red, 11)
    :chewing(_) => {
      pen.blob([xy(-2, 58), xy(16, 58), xy(30, 100), xy(16, 118), xy(0, 102)], :porridge, 8)
      pen.oval(xy(0, 52), xy(17, 13), :red, 9)
    }
  }
}

// The wall of a house, which a head fits in front of.
pub fn wall(seed: Int) -> Html {
  var pen = Pen.new(seed, shake)
  pen.polygon(box(xy(-118, -110), xy(118, 112)), :white, outline)
  pen.finish()
}

fn roof_ink(corner: Corner) -> Ink {
  inks: [Ink] = [:red, :blue, :orange, :purple, :green]
  inks[corner % 5]
}

pub fn roof(seed: Int, corner: Corner, label: Str) -> Html {
  var pen = Pen.new(seed, shake)
  pen.polygon([xy(-150, -98), xy(-84, -222), xy(84, -222), xy(150, -98)], roof_ink(corner), outline)
  lettering.write(edit pen, label, xy(0, -162), Style { height: 68, ink: :white, weight: 4.8 })
  pen.finish()
}

// This roof is steeper, so that its initial can be read in a long row. Nobody's is just an outline.
pub fn small_roof(seed: Int, owner: Corner?) -> Html {
  var pen = Pen.new(seed, shake)
  fill: Ink = if owner is some(corner) { roof_ink(corner) } else { :clear }
  pen.polygon([xy(-90, 66), xy(-56, -66), xy(56, -66), xy(90, 66)], fill, 11)
  if owner is some(corner) {
    lettering.write(edit pen, initial(corner), xy(0, 0), Style {
      height: 80,
      ink: :white,
      weight: 4.4,
    })
  }

  pen.finish()
}

// The porridge that laps at a sunken roof.
pub fn waterline(seed: Int) -> Html {
  var pen = Pen.new(seed, shake)
  wave: List<Point> = [
    xy(-190, -96),
    xy(-120, -120),
    xy(-50, -100),
    xy(40, -112),
    xy(120, -102),
    xy(190, -124),
  ]
  pen.blob(wave + [xy(170, -50), xy(-170, -50)], :porridge, 0)
  pen.curve(wave, :honey, outline)
  pen.finish()
}

// All that shows of a buried villager is their eyes, under the eaves.
pub fn peeping_eyes(seed: Int) -> Html {
  var pen = Pen.new(seed, shake)
  glance = xy(pen.stray(10), pen.stray(8))
  for side in sides {
    pen.oval(xy(side * 34, -50), xy(29, 32), :white, 11)
    pen.dot(xy(side * 34, -50) + glance, 11, :black)
  }

  pen.finish()
}

// The origin is the end of the handle.
pub fn spoon(seed: Int, is_full: Bool) -> Html {
  var pen = Pen.new(seed, shake)
  pen.puddle([box(xy(-9, -130), xy(9, 0)), ring(xy(0, -165), xy(42, 54), 8)], :grey, 12)
  pen.oval(xy(0, -168), xy(27, 38), if is_full { :porridge } else { :white }, 0)
  pen.finish()
}

pub fn pot(seed: Int, is_cooking: Bool) -> Html {
  var pen = Pen.new(seed, shake)
  for side in sides {
    pen.curve(
      [xy(side * 120, -40), xy(side * 182, -30), xy(side * 176, 20), xy(side * 130, 30)],
      :black,
      20,
    )
    pen.zigzag([xy(side * 70, 100), xy(side * 92, 152)], :black, 30)
  }

  pen.oval(xy(0, 14), xy(146, 118), :iron, outline)
  if is_cooking { draw_boiling(edit pen) } else { draw_sleeping(edit pen) }
  pen.finish()
}

fn draw_boiling(edit pen: Pen) {
  var froth: List<List<Point>> = [
    ring(xy(0, -92), xy(140, 36), 8),
    ring(xy(-112, -48), xy(20, 52), 6),
    ring(xy(116, -58), xy(18, 40), 6),
  ]
  for i in 0..5 {
    froth.push(ring(xy(F64(i - 2) * 48, F64((i - 2).abs()) * 22 - 160), xy(46, 52), 6))

    // No drop flies straight up, where it would hide the street to the house above.
    if i != 2 {
      froth.push(ring(polar(255, pi * (1.22 + 0.14 * F64(i))), xy(13, 17), 5))
    }
  }

  pen.puddle(froth, :butter, outline)
  for side in sides {
    pen.oval(xy(side * 44, 0), xy(28, 28), :white, 0)
    pen.dot(xy(side * 44 - 8, 4), 12, :black)
    pen.zigzag([xy(side * 76, -36), xy(side * 16, -14)], :black, 16)
  }

  pen.blob([xy(-76, 48), xy(0, 58), xy(76, 48), xy(44, 98), xy(-44, 98)], :white, 10)
}

fn draw_sleeping(edit pen: Pen) {
  pen.oval(xy(0, -152), xy(24, 20), :red, outline)
  pen.blob(
    [xy(-138, -70), xy(-80, -122), xy(0, -138), xy(80, -122), xy(138, -70), xy(0, -62)],
    :grey,
    outline,
  )
  for side in sides {
    pen.curve([xy(side * 76, 0), xy(side * 48, 20), xy(side * 20, 0)], :white, 13)
  }

  pen.oval(xy(0, 68), xy(16, 18), :pink, 0)
}

// The bubble's middle is the origin, and its tail points at `mouth`.
pub fn bubble(seed: Int, words: Str, mouth: Point) -> Html {
  var pen = Pen.new(seed, shake)
  style = Style { height: 74, ink: :red, weight: 4.8 }
  radii = xy(lettering.width_of(words, style.height) * 0.54 + 42, 96)
  across = mouth.normalize_or_zero().perpendicular().scale(46)
  tail = [
    across,
    mouth.scale(0.55) + across.scale(0.6),
    mouth,
    mouth.scale(0.5) - across.scale(0.4),
    across.scale(-1),
  ]
  pen.puddle([ring(xy(0, 0), radii, 10), tail], :white, outline)
  lettering.write(edit pen, words, xy(0, 0), style)
  pen.finish()
}

pub fn starburst(seed: Int, radii: Point, fill: Ink) -> Html {
  var pen = Pen.new(seed, shake)
  points = List.filled_by(
    28,
    i => polar(if i % 2 == 0 { 1 } else { 0.78 }, tau * F64(i) / 28).times(radii),
  )
  pen.polygon(points, fill, outline)
  pen.finish()
}
