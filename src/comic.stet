// Lays a game out as a page of panels.
import markup
import ./figures
import ./finale
import ./game { Game, Goal, LastChance }
import ./lettering { Style }
import ./notation
import ./pen { Ink, Pen, Point, box, xy }
import ./scene { Circles }
import ./scene/camera { View }
import ./scene/stage
import ./story
import ./turns
import ./village { ChewingTime }

const panels_across = 2
const gutter = 44.0
const title_height = 280.0
const caption_height = 72.0
const panel_size = stage.size + xy(0, caption_height)
const page_width = F64(panels_across) * (panel_size.x + gutter) + gutter

// The picture asks to be shown at this much of its drawn size, so that it fits on a screen.
const page_scale = 0.7

// `pace` is the chewing time that the player chose for everyone, if they did.
pub fn draw(game: Game, seed: Int, pace: ChewingTime? = none) -> Text {
  marked = if game.missed_goal() is some(goal) { game.last_chance(goal) } else { none }
  var pen = Pen.new(seed, shake: 3)
  draw_title(edit pen, game, seed, pace)
  for number in 0..game.panels.size {
    drawing = if marked is some(chance) and chance.panel == number {
      marked_panel(game, chance)
    } else {
      turn_panel(game, number, camera.view_of(game, number), scene.draw(game, number))
    }

    pen.place(drawing, panel_origin(number))
  }

  var last = game.panels.size - 1
  if story.ending(game) is some(ending) {
    last += 1
    pen.place(
      closing_panel(game, ending, page_width - gutter - panel_origin(last).x),
      panel_origin(last),
    )
  }

  height = panel_origin(last).y + panel_size.y + gutter
  page(xy(page_width, height), pen.finish()).xml()
}

fn page(size: Point, drawing: Html) -> Html {
  (width, height) = (size.x.to_fixed(0), size.y.to_fixed(0))
  shown = size.scale(page_scale)
  """
    <svg xmlns='http://www.w3.org/2000/svg' width='{shown.x.to_fixed(0)}' height='{shown.y.to_fixed(0)}' viewBox='0 0 {width} {height}' stroke-linecap='round' stroke-linejoin='round'>
    <rect width='{width}' height='{height}' fill='{pen.Ink.paper.color}'/>
    {drawing}</svg>

    """
}

fn panel_origin(number: Size) -> Point {
  place = xy(F64(number % panels_across), F64(number / panels_across))
  xy(gutter, title_height) + place.times(panel_size + xy(gutter, gutter))
}

fn draw_title(edit pen: Pen, game: Game, seed: Int, pace: ChewingTime?) {
  middle = page_width / 2
  lettering.write(edit pen, "Not with your mouth full", xy(middle, 88), Style {
    height: 58,
    ink: :porridge,
    halo: :black,
    tilt: -1,
  })

  lettering.write(edit pen, story.par(game), xy(middle, 176), Style { height: 30, ink: :blue })
  chewing = match pace {
    some(time) => "Everyone chews for {time} turns."
    none => "Each roof shows an initial and a chewing time."
  }

  lettering.write_within(
    edit pen,
    "Village {seed}. {chewing}",
    xy(middle, 230),
    page_width - 640,
    Style { height: 22, ink: :brown },
  )
  pen.place(
    figures.head(1, figures.looks_of(2, is_old_woman: false), :chewing(3)),
    xy(165, 115),
    0.6,
    -8,
  )
  pen.place(figures.pot(1, is_cooking: true), xy(page_width - 165, 135), 0.46, 8)
}

fn turn_panel(game: Game, number: Size, view: View, picture: Html) -> Html {
  var pen = Pen.new(number, shake: 3)
  draw_framed(edit pen, picture, view, stage.size, story.caption(game, number))
  pen.oval(xy(40, 34), xy(42, 42), :blue, 7)
  lettering.write_within(edit pen, "{number}", xy(40, 34), 52, Style {
    height: 34,
    ink: :white,
    weight: 5,
  })

  for spoon in 0..game.panels[number].position.free_spoons() {
    pen.place(
      figures.spoon(spoon, is_full: false),
      xy(panel_size.x - 68 + 32 * F64(spoon), 63),
      0.25,
      12,
    )
  }

  pen.finish()
}

fn closing_panel(game: Game, ending: Str, width: F64) -> Html {
  var pen = Pen.new(game.turn(), shake: 3)
  size = xy(width, stage.size.y)
  draw_framed(edit pen, finale.draw(game, size), View { low: xy(0, 0), size }, size, ending)
  pen.finish()
}

// Draws a caption, the part of a picture that's in view below it, and a border around them both.
fn draw_framed(edit pen: Pen, picture: Html, view: View, size: Point, caption: Str) {
  view_box = [view.low.x, view.low.y, view.size.x, view.size.y].map(n => n.to_fixed(1)).join(" ")
  pen.place(
    "<svg width='{size.x}' height='{size.y}' viewBox='{view_box}'>{picture}</svg>",
    xy(0, caption_height),
  )
  pen.polygon(box(xy(0, 0), xy(size.x, caption_height + 2)), :white, 7)
  lettering.write_within(
    edit pen,
    caption,
    xy(size.x / 2, caption_height / 2 + 1),
    size.x - 200,
    Style { height: 24 },
  )
  pen.polygon(box(xy(1, 0), size + xy(-1, caption_height - 1)), :clear, 12)
}

// Returns a mark's ink, and how its banner begins.
table mark_for(goal: Goal) -> (Ink, Str) {
  :rescue => (:red, "Last chance!")
  :par    => (:blue, "Last chance for par!")
}

// Marks a panel with the turn that should have come next.
fn marked_panel(game: Game, chance: LastChance) -> Html {
  (ink, warning) = mark_for(chance.goal)
  turn = turns.first(chance.plan)
  var pen = Pen.new(chance.panel, shake: 5)
  border = box(xy(-12, -12), panel_size + xy(12, 12))
  pen.zigzag(border + border + [border[0]], ink, 16)
  picture = scene.draw(game, chance.panel, Circles { corners: turns.named_in(turn), ink })
  pen.add(turn_panel(game, chance.panel, camera.whole, picture))

  bottom = panel_size.y
  pen.polygon(box(xy(30, bottom - 22), xy(panel_size.x - 30, bottom + 34)), ink, 7)
  lettering.write_within(
    edit pen,
    "{warning} Next: {notation.format(game.village, turn)}",
    xy(panel_size.x / 2, bottom + 6),
    panel_size.x - 110,
    Style { height: 29, ink: :white, weight: 4.6 },
  )
  pen.finish()
}
