// The close-up that ends a finished game's comic.
import markup
import ./figures { Mood }
import ./game { Game }
import ./lettering { Style }
import ./pen { Pen, Point, ring, xy }
import ./scene
import ./village { Corner, initial }

pub fn draw(game: Game, size: Point) -> Html {
  var pen = Pen.new(game.turn(), shake: 5)
  pen.scribble(size, :sky)
  if game.position().is_lost() {
    draw_defeat(edit pen, game, size)
  } else {
    draw_victory(edit pen, game, size)
  }

  pen.finish()
}

fn draw_victory(edit pen: Pen, game: Game, size: Point) {
  middle = size.x / 2
  speaker = game.panels[game.panels.size - 2].position.word
  pen.place(figures.starburst(1, xy(470, 400), :pink), xy(middle, 370))

  // A wide panel has room for the other eaters, who are still at it.
  if is_wide(size) {
    others = eaters(game).filter(eater => eater != speaker).last_items(4)
    for i, eater in others {
      side: F64 = if i % 2 == 0 { -1 } else { 1 }
      at = xy(middle + side * (740 - 70 * F64(i / 2)), 490 - 310 * F64(i / 2))
      pen.place(figures.spoon(i, is_full: true), at + xy(side * 60, 60), 1.1, side * 25)
      pen.place(figures.head(i, looks(game, eater), :chewing(3)), at, 1, side * 10)
    }
  }

  draw_sea(edit pen, size, level: 600)
  pen.place(figures.head(1, looks(game, speaker), :shouting), xy(middle - 240, 450), 1.6, 8)
  pen.place(figures.pot(1, is_cooking: false), xy(middle + 230, 490), 1.1)
  pen.place(figures.bubble(1, "Stop, little pot!", mouth: xy(-150, 410)), xy(middle, 130), 0.75, -3)
  lettering.write(edit pen, "Zzz", xy(middle + 365, 290), Style {
    height: 44,
    ink: :white,
    halo: :black,
    tilt: -25,
  })
}

fn draw_defeat(edit pen: Pen, game: Game, size: Point) {
  middle = size.x / 2
  holder = game.position().word
  is_smothered = game.position().outcome is :smothered
  pen.place(figures.pot(1, is_cooking: true), xy(middle + 220, 330), 1.15, 7)
  draw_sea(edit pen, size, level: 450)

  // The holder is under their roof, or stranded on top of it.
  home = xy(middle - 230, 600)
  if not is_smothered {
    house = game.position().houses[holder]
    mood: Mood = if house.is_chewing() { :chewing(house.mouthful) } else { :worried }
    pen.place(figures.head(1, looks(game, holder), mood), home + xy(-30, -300), 0.95, -12)
  }

  pen.place(figures.roof(1, holder, initial(holder)), home, 1, -6)
  pen.place(figures.waterline(1), home, 1, -6)
  if is_smothered { pen.place(figures.peeping_eyes(1), home, 1, -6) }
  bubble = figures.bubble(
    1,
    scene.utterance(game.position()),
    mouth: xy(-20, if is_smothered { 260 } else { 140 }),
  )
  pen.place(bubble, xy(middle - 230, if is_smothered { 150 } else { 92 }), 0.75, -4)
  if is_wide(size) {
    for side in [-1.0, 1.0] {
      gloop = Style { height: 70, ink: :porridge, halo: :black, tilt: side * 12 }
      lettering.write(edit pen, "Gloop", xy(middle + side * 700, 290), gloop)
    }
  }
}

fn is_wide(size: Point) -> Bool { size.x > scene.size.x }

// Fills the panel with porridge from a level down.
fn draw_sea(edit pen: Pen, size: Point, level: F64) {
  var waves = List<List<Point>>(), x = 0.0
  while x < size.x + 100 {
    waves.push(ring(xy(x, level + 260 + pen.stray(20)), xy(130, 270), 10))
    x += 105
  }

  pen.puddle(waves, :porridge, 12)
  for i in 0..waves.size {
    at = xy(105 * F64(i), (level + size.y) / 2 + 20 + pen.stray((size.y - level) / 4))
    pen.curve([at + xy(-24, 8), at + xy(0, -10), at + xy(24, 8)], :honey, 11)
  }
}

fn looks(game: Game, corner: Corner) -> figures.Looks {
  figures.looks_of(corner, is_old_woman: corner == game.village.old_woman)
}

fn eaters(game: Game) -> List<Corner> {
  var corners = List<Corner>()
  for panel in game.panels {
    for move in panel.moves {
      if move is :eat(eater) { corners.push_unique(eater) }
    }
  }

  corners
}
