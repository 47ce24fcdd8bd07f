// Reads the comic's SVG back into shapes and lettering, so that tests can ask what's drawn where.
// It knows only the SVG that the pen writes, and nothing about the game.
import ./pen { Ink, Point, xy }

// A curve's control points are taken as part of its outline, since they lie close to it.
// `reach` is half the width of its line.
pub data Shape { points: List<Point>, fill: Ink, stroke: Ink, reach: F64, low: Point, high: Point }

// `layer` is the number of shapes that were drawn before it, and `along` is the way that it runs.
pub data Label { text: Text, at: Point, size: Point, along: Point, layer: Size }

pub data Picture { shapes: List<Shape> = [], labels: List<Label> = [] }

pub data Area { low: Point, size: Point }

// A nested picture, in its own coordinates. `view` is the part of it that fills `area` on the page.
pub data Inset { area: Area, view: Area, picture: Picture = Picture {} }

pub data Page { size: Point, picture: Picture = Picture {}, insets: List<Inset> = [] }

pub fn Shape.middle(self) -> Point { @low.mix(@high, 0.5) }

pub fn Shape.surrounds(self, point: Point) -> Bool {
  if not (@low.x < point.x < @high.x and @low.y < point.y < @high.y) { return false }
  var is_inside = false, from = @points[@points.size - 1]
  for to in @points {
    if (from.y > point.y) != (to.y > point.y) {
      crossing = from.mix(to, (point.y - from.y) / (to.y - from.y))
      if crossing.x > point.x { is_inside = not is_inside }
    }

    from = to
  }

  is_inside
}

pub fn Shape.covers(self, point: Point) -> Bool { @fill != :clear and @surrounds(point) }

// Returns whether the shape's line runs over a point.
pub fn Shape.strikes(self, point: Point) -> Bool {
  for i in 1..@points.size {
    (from, to) = (@points[i - 1], @points[i])
    along = (point - from).dot((to - from).normalize_or_zero()).clamp(0, (to - from).length())
    nearest = from + (to - from).normalize_or_zero().scale(along)
    if (point - nearest).length() < @reach { return true }
  }

  false
}

// Returns whether the shape puts any ink on a point.
pub fn Shape.inks(self, point: Point) -> Bool {
  gap = (@low - point).max(point - @high)
  max(gap.x, gap.y) <= @reach and (@covers(point) or @strikes(point))
}

// Returns whether any fill, line or lettering from a layer up lies on a point.
pub fn Picture.hides(self, layer: Size, point: Point) -> Bool {
  @shapes[layer..].any(shape => shape.inks(point))
    or @labels.any(label => label.layer >= layer and label.inks(point))
}

// Returns the colour on top at a point, leaving out lines and lettering.
pub fn Picture.fill_at(self, point: Point) -> Ink {
  @shapes.last_where(shape => shape.covers(point))?.fill else :clear
}

// Returns whether a label's middle and edges are clear of all that was drawn after it.
pub fn Picture.shows(self, label: Label) -> Bool {
  [xy(0, 0), xy(-0.5, 0), xy(0.5, 0), xy(0, -0.5), xy(0, 0.5)].all(part => {
    point = label.at + label.size.times(part)
    not @shapes[label.layer..].any(shape => shape.covers(point))
  })
}

// Returns whether a later line runs through a label. One that only grazes its edge doesn't count.
pub fn Picture.strikes_out(self, label: Label) -> Bool {
  half = label.size.scale(0.5)
  @shapes[label.layer..].any(shape => {
    gap = (shape.low - label.at - half).max(label.at - half - shape.high)
    max(gap.x, gap.y) < shape.reach and label.core().any(point => shape.strikes(point))
  })
}

// Returns whether no later fill, line or lettering spoils a label.
pub fn Picture.is_legible(self, label: Label) -> Bool {
  @shows(label)
    and not @strikes_out(label)
    and @labels.all(
      other => other == label or other.layer < label.layer or not other.overlaps(label)
    )
}

pub fn Label.has(self, point: Point) -> Bool {
  Area { low: @at - @size.scale(0.5), size: @size }.has(point)
}

// The strokes of the letters, and their halo, stand out by a fifth of their height.
fn Label.inked_size(self) -> Point { @size + xy(0.4, 0.4).scale(@size.y) }

pub fn Label.inks(self, point: Point) -> Bool {
  offset = point - @at
  half = @inked_size().scale(0.5)
  offset.dot(@along).abs() < half.x and offset.cross(@along).abs() < half.y
}

// Returns a grid of points over the whole of a label, out to its edges.
pub fn Label.points(self) -> List<Point> {
  List.filled_by(65, i => {
    @at + @inked_size().times(xy(F64(i / 5 - 6) / 12, F64(i % 5 - 2) / 4)).rotate(@along)
  })
}

fn Label.overlaps(self, other: Label) -> Bool {
  room = (@size + other.size).scale(0.5)
  (@at.x - other.at.x).abs() < room.x and (@at.y - other.at.y).abs() < room.y
}

// Returns a grid of points over the middle three fifths of a label's height, from end to end.
fn Label.core(self) -> List<Point> {
  List.filled_by(33, i => @at + @size.times(xy(0.1 * F64(i / 3 - 5), 0.3 * F64(i % 3 - 1))))
}

pub fn Area.has(self, point: Point) -> Bool {
  0 <= point.x - @low.x <= @size.x and 0 <= point.y - @low.y <= @size.y
}

pub fn Inset.on_page(self, point: Point) -> Point {
  @area.low + (point - @view.low).times(@area.size.over(@view.size))
}

// `axis` is where a step along x goes, which gives both the scale and the tilt.
data Transform { origin: Point = xy(0, 0), axis: Point = xy(1, 0) }

fn Transform.apply(self, point: Point) -> Point { @origin + point.rotate(@axis) }

fn Transform.then(self, steps: Str) -> Transform {
  var next = self
  for step in steps.words() {
    (name, some(argument)) = step.trim_suffix(")").cut('(') else panic("a step has brackets")
    match name {
      "translate" => next.origin = next.apply(point_of(argument))
      "rotate" => next.axis = next.axis.rotate(pen.polar(1, number(argument).to_radians()))
      "scale" => next.axis = next.axis.scale(number(argument))
      else => panic("the pen writes no other transform")
    }
  }

  next
}

pub fn parse(source: Str) -> Page {
  tags = source.split('<').list()
  var page = Page { size: view_of(tags[1]).size }, open: List<Transform> = [Transform {}]
  var is_in_inset = false
  for tag in tags[2..] {
    here = open[open.size - 1].then(attribute(tag, "transform") else "")
    if tag.starts_with("svg") {
      size = xy(number(required(tag, "width")), number(required(tag, "height")))
      page.insets.push(Inset { area: Area { low: here.origin, size }, view: view_of(tag) })
      open.push(Transform {})
      is_in_inset = true
    } else if tag.starts_with("/") {
      _ = open.pop()
      if tag.starts_with("/svg") { is_in_inset = false }
    } else {
      if tag.starts_with("g") { open.push(here) }
      edit picture = if is_in_inset {
        page.insets[page.insets.size - 1].picture
      } else {
        page.picture
      }

      picture.add(tag, here)
    }
  }

  expect open.is_empty()
  page
}

// Returns each line of lettering, in the order in which it's drawn.
pub fn lines_of(source: Str) -> List<Text> {
  source.split_text("aria-label='").list()[1..].map(part => Text(part.cut('\'').0))
}

// Reads a drawing that isn't a whole page.
pub fn picture_of(drawing: Str) -> Picture {
  parse("<svg viewBox='0 0 1 1'>{drawing}</svg>").picture
}

fn Picture.add(edit self, tag: Str, here: Transform) {
  if attribute(tag, "aria-label") is some(text) {
    size = xy(0, 20 * here.axis.length())
    along = here.axis.normalize_or_zero()
    @labels.push(Label { text, at: here.origin, size, along, layer: @shapes.size })
  } else if tag.starts_with("path") and attribute(tag, "fill") is none {
    // This is a letter. A label is centred, so its first letter gives its width.
    edit label = @labels[@labels.size - 1]
    label.size.x = max(label.size.x, 2 * (label.at.x - here.origin.x))
  } else if tag.starts_with("path") {
    @shapes.push(shape_of(tag, here))
  }
}

const path_separators = ascii_set("MCQZ ")

fn shape_of(tag: Str, here: Transform) -> Shape {
  pairs = required(tag, "d").trim_suffix("h.1").split_in(path_separators)
  points = pairs.filter(pair => not pair.is_empty()).map(pair => here.apply(point_of(pair)))
  var low = points[0], high = points[0]
  for point in points {
    low = low.min(point)
    high = high.max(point)
  }

  reach = number(required(tag, "stroke-width")) * here.axis.length() / 2
  Shape { points, fill: ink_of(tag, "fill"), stroke: ink_of(tag, "stroke"), reach, low, high }
}

fn ink_of(tag: Str, name: Str) -> Ink {
  color = required(tag, name)
  Ink.all.first_where(ink => ink.color == color) else panic("the pen has no other ink")
}

fn view_of(tag: Str) -> Area {
  numbers = required(tag, "viewBox").words().map(word => number(word))
  Area { low: xy(numbers[0], numbers[1]), size: xy(numbers[2], numbers[3]) }
}

fn attribute(tag: Str, name: Str) -> Str? { (try tag.cut_text(" {name}='").1).cut('\'').0 }

fn required(tag: Str, name: Str) -> Str {
  attribute(tag, name) else panic("an attribute is missing")
}

fn point_of(pair: Str) -> Point {
  (x, some(y)) = pair.cut(',') else panic("a point has a comma")
  xy(number(x), number(y))
}

fn number(text: Str) -> F64 { text.to_float() else panic("this should be a number") }
