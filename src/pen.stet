// A fat felt-tip pen, held in an unsteady hand. The same seed always shakes it the same way.
import markup
import math { tau }
import random { Rng }
import vectors { Vec2 }

pub type Point = Vec2<F64>

pub fn xy(x: F64, y: F64) -> Point { Point { x, y } }

pub fn polar(radius: F64, angle: F64) -> Point { xy(angle.cos(), angle.sin()).scale(radius) }

pub table Ink | color: Str {
  clear       | "none"
  black       | "#2a1f24"
  white       | "#ffffff"
  paper       | "#fffaf0"
  grey        | "#aab0bb"
  iron        | "#4b4a63"
  porridge    | "#ffd766"
  honey       | "#e89b22"
  butter      | "#fff1b8"
  grass       | "#a9e07c"
  green       | "#35a853"
  sky         | "#9adcf7"
  blue        | "#2f7fe0"
  purple      | "#9a62d6"
  red         | "#e8322f"
  pink        | "#ff8f9c"
  orange      | "#ff8033"
  brown       | "#8a5230"
  peach       | "#ffd9b8"
  tan         | "#eab183"
  cocoa       | "#c48a5c"
}

// `shake` is how far a point may stray from where it was meant to be.
pub type Pen { rng: Rng, shake: F64, drawn: Html = "" }

pub fn Pen.new(seed: Int, shake: F64) -> Pen { Pen { rng: random.new(seed), shake } }

pub fn Pen.finish(take self) -> Html { @drawn }

// Returns a number between -size and size.
pub fn Pen.stray(edit self, size: F64) -> F64 { (@rng.float() * 2 - 1) * size }

pub fn Pen.add(edit self, drawing: Html) { @drawn.add(drawing) }

// Adds a drawing with its origin at a point. The tilt is in degrees, clockwise.
pub fn Pen.place(edit self, drawing: Html, at: Point, scale: F64 = 1, tilt: F64 = 0) {
  transform = "translate({pair(at)}) rotate({tilt.to_fixed(0)}) scale({scale.to_fixed(2)})"
  @drawn.add("<g transform='{transform}'>{drawing}</g>\n")
}

// Draws a smooth line through some points.
pub fn Pen.curve(edit self, points: [Point], ink: Ink, width: F64) {
  path = smooth_path(@shaken(points), is_closed: false)
  @draw(path, :clear, ink, width)
}

// Draws a line with sharp corners.
pub fn Pen.zigzag(edit self, points: [Point], ink: Ink, width: F64) {
  path = @bowed_path(points)
  @draw(path, :clear, ink, width)
}

// Draws a rounded shape through some points. It has a black outline, unless the width is 0.
pub fn Pen.blob(edit self, points: [Point], fill: Ink, width: F64) {
  path = smooth_path(@shaken(points), is_closed: true)
  @draw(path, fill, :black, width)
}

pub fn Pen.polygon(edit self, points: [Point], fill: Ink, width: F64) {
  path = @bowed_path(points + [points[0]])
  @draw("{path}Z", fill, :black, width)
}

pub fn Pen.oval(edit self, centre: Point, radii: Point, fill: Ink, width: F64) {
  @blob(ring(centre, radii, 8), fill, width)
}

// A dot is too small for the hand's shake to show.
pub fn Pen.dot(edit self, centre: Point, radius: F64, ink: Ink) {
  @draw("M{pair(centre)}h.1", :clear, ink, 2 * radius)
}

// Draws shapes that run together, with one outline around them all.
pub fn Pen.puddle(edit self, shapes: [List<Point>], fill: Ink, width: F64) {
  paths = shapes.map(shape => smooth_path(@shaken(shape), is_closed: true))
  for path in paths { @draw(path, :clear, :black, 2 * width) }
  for path in paths { @draw(path, fill, :black, 0) }
}

// Colours in a box as a child would, so that the strokes show where they overlap.
pub fn Pen.scribble(edit self, size: Point, ink: Ink) {
  var strokes = Pen.new(@rng.below(1 << 32), shake: 7), y = -20.0
  while y < size.y + 90 {
    strokes.curve([xy(-20, y), xy(size.x / 2, y - 45), xy(size.x + 20, y - 80)], ink, 40)
    y += 33
  }

  @drawn.add("<g stroke-opacity='.55'>{strokes.finish()}</g>")
}

pub fn ring(centre: Point, radii: Point, count: Size) -> List<Point> {
  List.filled_by(count, i => centre + polar(1, tau * F64(i) / F64(count)).times(radii))
}

pub fn box(low: Point, high: Point) -> List<Point> {
  [low, xy(high.x, low.y), high, xy(low.x, high.y)]
}

fn Pen.draw(edit self, path: Str, fill: Ink, ink: Ink, width: F64) {
  @drawn.add(
    "<path d='{path}' fill='{fill.color}' stroke='{ink.color}' stroke-width='{width.to_fixed(0)}'/>"
  )
}

fn Pen.shaken(edit self, points: [Point]) -> List<Point> {
  points.map(point => point + xy(@stray(@shake), @stray(@shake)))
}

// Joins points by strokes that are each a little bent.
fn Pen.bowed_path(edit self, points: [Point]) -> Text {
  corners = @shaken(points)
  var path = "M{pair(corners[0])}"
  for i in 1..corners.size {
    middle = corners[i - 1].mix(corners[i], 0.5) + xy(@stray(2 * @shake), @stray(2 * @shake))
    path.add("Q{pair(middle)} {pair(corners[i])}")
  }

  path
}

// Returns a Catmull-Rom spline, which passes through each of the points.
fn smooth_path(points: [Point], is_closed: Bool) -> Text {
  require points.size >= 2

  last = points[points.size - 1]
  guides = if is_closed { [last] + points + points[..2] } else { [points[0]] + points + [last] }
  var path = "M{pair(points[0])}"
  for i in 1..(guides.size - 2) {
    leaving = guides[i] + (guides[i + 1] - guides[i - 1]).scale(0.18)
    arriving = guides[i + 1] - (guides[i + 2] - guides[i]).scale(0.18)
    path.add("C{pair(leaving)} {pair(arriving)} {pair(guides[i + 1])}")
  }

  path
}

fn pair(point: Point) -> Text { "{point.x.to_fixed(0)},{point.y.to_fixed(0)}" }
