// Looks at a panel as a player does, and expects to see the model's game in it.
import ./model { Model }
import ./pen { Ink, Point, xy }
import ./scene/stage { spot }
import ./svg { Area, Inset, Label, Page, Picture, Shape }
import ./village { Corner, all_corners }

pub fn corner_near(point: Point) -> Corner {
  all_corners.min_by(corner => (spot(corner) - point).length()) else panic("there are corners")
}

fn farthest(shape: Shape, from: Point) -> Point {
  shape.points.max_by(point => (point - from).length()) else panic("a shape has points")
}

// Returns the corners at the two ends of each band of bare paper.
fn streets(picture: Picture) -> List<(Int, Int)> {
  picture.shapes.filter(shape => shape.fill == :paper).map(band => {
    start = farthest(band, band.middle())
    end = farthest(band, start)
    (from, to) = (corner_near(start), corner_near(end))
    expect (start - spot(from)).length() < 30 and (end - spot(to)).length() < 30
    (Int(min(from, to)), Int(max(from, to)))
  })
}

fn roofs(picture: Picture) -> List<Label> { picture.labels.filter(label => label.text.size == 2) }

// A badge counts the turns until a villager has swallowed.
fn badges(picture: Picture) -> List<Label> { picture.labels.filter(label => label.text.size == 1) }

pub fn bubble(picture: Picture) -> Label {
  bubbles = picture.labels.filter(label => says_word(label) or label.text is "Mmph!" | "Blub!")
  expect bubbles.size == 1
  bubbles[0]
}

fn says_word(label: Label) -> Bool { label.text.starts_with("Stop") }

pub fn expect_speech(picture: Picture, game: Model, holder: Int) {
  expect says_word(bubble(picture)) == not (game.is_full(holder) or game.flooded.has(holder))
}

// Bulging cheeks are the only patches of pink on skin, as the blush of a thin face is a dot.
fn cheeks(picture: Picture) -> List<Point> {
  var found = List<Point>()
  for layer, shape in picture.shapes {
    if shape.fill != :pink { continue }
    under = picture.shapes[..layer].last_where(lower => lower.covers(shape.middle()))
    if under?.fill is some(:peach | :tan | :cocoa) { found.push(shape.middle()) }
  }

  found
}

pub fn full_mouths(picture: Picture) -> Int { cheeks(picture).size / 2 }

// The close-up shows the same moment as the last panel. A roof there has just an initial, and
// whoever isn't buried sits on top of theirs. Returns the corners that have a roof in it.
pub fn expect_close_up(picture: Picture, game: Model, holder: Int) -> List<Int> {
  expect_speech(picture, game, holder)
  var shown = List<Int>()
  for roof in picture.labels.filter(label => label.text.size == 1 and not is_small(label)) {
    corner = Int(roof.text[0] - 'A')
    seat = roof.at + xy(-15, -130)
    expect layers_at(picture, seat).any(ink => ink is :peach | :tan | :cocoa)
      == not game.flooded.has(corner)
    expect cheeks(picture).any(cheek => (cheek - seat).length() < 200) == game.is_full(corner)
    shown.push(corner)
  }

  expect game.is_won() or shown == [holder]
  expect full_mouths(picture) == shown.count(corner => game.is_full(corner))
  shown
}

fn is_small(initial: Label) -> Bool { initial.size.y < 50 }

// A win's close-up has the score, and under it a row of roofs: one with each saved villager's
// initial, and then an empty outline for each that the win fell short by.
pub fn expect_score(close_up: Inset, game: Model, par: Int) {
  picture = close_up.picture
  saved = game.unburied()
  [score] =
    picture.labels.filter(label => label.text.starts_with("Saved")) else panic("there's one score")
  expect score.text == "Saved {saved.size}. Par is {par}."
  expect picture.labels.any(label => label.text == "Par!") == (saved.size == par)
  expect picture.labels.filter(label => not picture.is_legible(label)).map(label => label.text)
    == []

  row = picture.shapes[score.layer..]
  expect row.size == par
  for place, roof in row {
    expect close_up.view.has(roof.low - xy(8, 8)) and close_up.view.has(roof.high + xy(8, 8))
    expect roof.low.y > score.at.y + score.size.y / 2 and roof.stroke == :black and roof.reach > 0
    expect place == 0 or row[place - 1].high.x < roof.low.x
    initials = picture.labels.filter(label => roof.surrounds(label.at))
    if saved.get(place) is some(corner) {
      expect initials is [initial]
        and initial.text == game.roof(corner)[..1]
        and initial.size.y >= 15
      expect roof.fill is not :clear | :white
    } else {
      expect initials.is_empty() and roof.fill == :clear
    }
  }
}

// The bubble points at its speaker. It may cross a street, but mustn't hide more than a sixth of
// it.
pub fn expect_bubble(picture: Picture, speaker: Int, paved: [(Int, Int)]) {
  word = bubble(picture)
  [balloon, tail] = picture.shapes[..word.layer].last_items(2) else panic("a bubble is two shapes")
  expect balloon.covers(word.at) and picture.shows(word)
  expect corner_near(farthest(tail, word.at)) == speaker
  for (from, to) in paved {
    expect points_along(from, to).count(point => balloon.covers(point) or tail.covers(point)) <= 10
  }
}

fn texts_at(labels: [Label], corner: Corner) -> Text {
  labels.filter(label => corner_near(label.at) == corner).map(label => label.text).join(" ")
}

// `holder` is whoever has the word, or has just said it to the pot.
fn expect_scene(picture: Picture, game: Model, holder: Int) {
  expect streets(picture).sorted() == game.streets().sorted()
  for corner in all_corners {
    expect_corner(picture, game, corner)
    if not game.flooded.has(corner) { expect_doorstep(picture, game, corner) }
  }

  expect_nothing_hidden(picture, game)
  expect_ways_to_pot(picture, game, holder)
  expect_bubble(picture, holder, game.streets())
  expect_speech(picture, game, holder)
  expect full_mouths(picture) == all_corners.count(corner => game.is_full(corner))
  expect (bubble(picture).text == "Stop!")
    == (game.is_won() or not (game.is_over() or game.is_full(holder)))
}

// A player needs to read every roof, every badge and the bubble.
pub fn expect_legible(picture: Picture) {
  needed = roofs(picture) + badges(picture) + [bubble(picture)]
  expect needed.filter(label => not picture.is_legible(label)).map(label => label.text) == []
}

// This is the lettering outside the pictures: the title, captions, numbers and the banner.
pub fn expect_legible_page(page: Page) {
  spoiled = page.picture.labels.filter(label => not page.picture.is_legible(label))
  expect spoiled.map(label => label.text) == []
}

fn expect_nothing_hidden(picture: Picture, game: Model) {
  expect_legible(picture)

  // Only porridge and bulging cheeks may cover a street. The word's red arrow counts as one.
  for (from, to) in game.streets() {
    eaters = [from, to].count(end => game.is_full(end))
    if game.flooded.has(from) or game.flooded.has(to) or eaters == 2 { continue }
    in_sight = points_along(from, to).filter(point => picture.fill_at(point) is :paper | :red)
    expect eaters == 1 or in_sight.size >= 10

    // The word could take this street, so some of it shows past the cheeks and any lettering.
    expect in_sight.count(point => not picture.labels.any(label => label.has(point))) >= 5
  }
}

fn points_along(from: Corner, to: Corner) -> List<Point> {
  List.filled_by(60, i => spot(from).mix(spot(to), F64(i) / 60))
}

fn expect_corner(picture: Picture, game: Model, corner: Corner) {
  is_pot = corner == game.village.pot
  is_buried = game.flooded.has(corner)
  expect texts_at(roofs(picture), corner) == if is_pot { "" } else { game.roof(corner) }
  expect texts_at(badges(picture), corner)
    == if game.is_full(corner) { "{game.turns_to_chew(corner)}" } else { "" }

  layers = layers_at(picture, spot(corner))
  expect layers.has(:iron) == is_pot
  expect layers.has(:porridge) == is_buried
  expect layers.has(:white) == not is_buried
  expect (layers.last() is some(:peach | :tan | :cocoa)) == not is_buried
}

// Porridge runs up to a standing house only along its streets from buried corners.
fn expect_doorstep(picture: Picture, game: Model, corner: Corner) {
  for other in all_corners {
    if other == corner or (spot(other) - spot(corner)).length() > 250 { continue }

    // A flooded diagonal is so wide that its bank touches the houses on either side.
    (beside, across) = (corner / 6 * 6 + other % 6, other / 6 * 6 + corner % 6)
    if game.flooded.has(beside)
        and game.flooded.has(across)
        and game.village.has_street(beside, across) {
      continue
    }

    // This is where the way to the other corner leaves the house's square wall.
    way = spot(other) - spot(corner)
    doorstep = spot(corner) + way.scale(32 / way.max_abs_component())
    expect layers_at(picture, doorstep).has(:porridge)
      == (game.flooded.has(other) and game.village.neighbours[corner].has(other))
  }
}

// Returns the colours at a point from the bottom up, leaving out details such as eyes and dribbles.
fn layers_at(picture: Picture, point: Point) -> List<Ink> {
  picture.shapes.filter_map(shape => {
    if shape.covers(point) and shape.high.x - shape.low.x > 35 { shape.fill } else { none }
  })
}

pub fn shows_whole_village(inset: Inset) -> Bool {
  all_corners.all(corner => {
    inset.view.has(spot(corner) - xy(60, 60)) and inset.view.has(spot(corner) + xy(60, 60))
  })
}

// The banner lies on the page, on top of a scene, and mustn't cover a roof or a badge.
pub fn expect_clear_of_banner(page: Page, inset: Inset) {
  for label in roofs(inset.picture) + badges(inset.picture) {
    expect page.picture.fill_at(inset.on_page(label.at + xy(0, label.size.y / 2))) == :clear
  }
}

// `head` is a grid of points over the arrow's head, out to its tip and its barbs.
pub data Arrow { layer: Size, tail: Point, tip: Point, head: List<Point> }

// The arrow is the only red shape with seven sides, each of which has a point at its middle.
pub fn arrow(picture: Picture) -> Arrow? {
  layer = try picture.shapes.find_where(shape => shape.fill == :red and shape.points.size == 15)
  outline = picture.shapes[layer].points
  (left, tip, right) = (outline[4], outline[6], outline[8])
  head = List.filled_by(49, i => left.mix(right, F64(i % 7) / 6).mix(tip, F64(i / 7) / 6))
  Arrow { layer, tail: outline[0].mix(outline[12], 0.5), tip, head }
}

pub fn Arrow.shows_head(self, picture: Picture) -> Bool {
  not @head.any(point => picture.hides(@layer + 1, point))
}

pub fn gulps(picture: Picture) -> List<Label> {
  picture.labels.filter(label => label.text == "Gulp")
}

pub fn shows_whole(picture: Picture, gulp: Label) -> Bool {
  gulp.points().all(point => {
    not picture.shapes[gulp.layer..].any(shape => shape.inks(point))
      and not picture.labels.any(other => other != gulp and other.inks(point))
  })
}

// The arrow shows where the word went, and a gulp shows who swallowed. Nothing in the picture or on
// the page covers the arrow's head or a gulp, and the panel's edge cuts off neither.
pub fn expect_arrow_and_gulps(page: Page, inset: Inset, before: Model, game: Model) {
  picture = inset.picture
  var needed = List<Point>()
  expect (arrow(picture) is none) == (game.word == before.word)
  if arrow(picture) is some(found) {
    (from, to) = (spot(before.word), spot(game.word))
    expect (found.tip - found.tail).dot((to - from).normalize_or_zero()) > 35
    expect (found.tip.mix(found.tail, 0.5) - from.mix(to, 0.5)).length() < 25
    expect found.shows_head(picture)
    needed += found.head
  }

  swallowers = all_corners.filter(corner => before.is_full(corner) and not game.is_full(corner))
  expect gulps(picture).map(gulp => corner_near(gulp.at)) == swallowers
  for gulp in gulps(picture) {
    expect shows_whole(picture, gulp) and gulp.size.y >= 14

    // It's well nearer to the middle of its own house than to any other.
    distances = all_corners.map(corner => (spot(corner) - xy(0, 15) - gulp.at).length()).sorted()
    expect distances[0] < 85 and distances[0] < 0.85 * distances[1]
    needed += gulp.points()
  }

  expect needed.all(point => inset.view.has(point))
  expect not needed.any(point => page.picture.hides(0, inset.on_page(point)))
}

// `turns` has the model's game at the opening and after each turn, and panel `number` shows one.
pub fn expect_panel(page: Page, turns: [Model], number: Size) {
  (before, game) = (turns[max(number - 1, 0)], turns[number])
  holder = if game.is_won() { before.word } else { game.word }
  expect_scene(page.insets[number].picture, game, holder)
  expect_arrow_and_gulps(page, page.insets[number], before, game)
}

// Returns how much of the way from the pot to a corner shows as bare street, with nothing over it.
pub fn street_from_pot(picture: Picture, pot: Corner, corner: Corner) -> F64 {
  in_sight = points_along(pot, corner).count(point => {
    layer = picture.shapes.find_last_where(shape => {
      shape.fill == :paper and shape.covers(point) and shape.covers(spot(pot))
    })

    layer is some(street) and not picture.hides(street + 1, point)
  })

  (spot(corner) - spot(pot)).length() * F64(in_sight) / 60
}

// A street shows from the pot to each neighbour who is standing and isn't chewing, and to nobody
// else. On the winning turn, the arrow stands for the street that it's on.
fn expect_ways_to_pot(picture: Picture, game: Model, holder: Int) {
  pot = game.village.pot
  for corner in all_corners {
    if corner == pot or (spot(corner) - spot(pot)).length() > 250 { continue }
    if game.is_won() and corner == holder { continue }
    in_sight = street_from_pot(picture, pot, corner)
    if game.village.has_street(pot, corner)
        and not game.flooded.has(corner)
        and not game.is_full(corner) {
      expect in_sight >= 20
    } else {
      expect in_sight == 0
    }
  }
}

// `circled` has the corners' letters, in order. The pot goes by the letter of its corner.
// `inks` has each colour that the frame, the banner or a circle is drawn in.
pub data Mark {
  panel: Int,
  banner: Text,
  circled: Text,
  is_framed: Bool = true,
  inks: List<Ink> = [:red],
}

// Lists each panel that has any part of a red or blue mark: a frame, a banner at its foot, or a
// circle.
pub fn marks(page: Page) -> List<Mark> {
  var found = List<Mark>()
  for panel, inset in page.insets {
    Area { low, size } = inset.area
    foot = Area { low: low + xy(0, size.y - 30), size: xy(size.x, 60) }
    banners = page.picture.labels.filter(label => foot.has(label.at))

    // The only other such line in a scene is Veit's tuft of hair, which is much wider than it's
    // tall. A close-up may have confetti, which is under 30 long.
    circles =
      outlines(inset.picture).filter(line => line.area.size.y > max(30.0, 0.8 * line.area.size.x))
    circled = all_corners.filter(corner => circles.any(circle => circle.area.has(spot(corner))))
    frames = outlines(page.picture).filter(line => line.area.has(low) and line.area.has(low + size))
    inks = (circles + frames).map(line => line.ink)
      + banners.map(label => page.picture.fill_at(label.at))
    mark = Mark {
      panel,
      banner: banners.map(label => label.text).join(" "),
      circled: circled.map(corner => Text(village.initial(corner))).join(""),
      is_framed: not frames.is_empty(),
      inks: Set.of(inks).keys(),
    }

    if mark.is_framed or mark.banner != "" or mark.circled != "" { found.push(mark) }
  }

  found
}

data Outline { area: Area, ink: Ink }

fn outlines(picture: Picture) -> List<Outline> {
  picture.shapes.filter(shape => shape.stroke is :red | :blue).map(shape => Outline {
    area: Area { low: shape.low, size: shape.high - shape.low },
    ink: shape.stroke,
  })
}
