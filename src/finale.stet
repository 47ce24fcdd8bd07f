// The close-up that ends a finished game's comic.
import markup
import ./figures { Mood }
import ./game { Game }
import ./lettering { Style }
import ./pen { Pen, Point, ring, xy }
import ./scene/bubbles
import ./scene/stage
import ./score
import ./turns
import ./village { Corner, initial }

pub fn draw(game: Game, size: Point) -> Html {
  var pen = Pen.new(game.turn(), shake: 5)
  pen.scribble(size, :sky)
  if game.position().is_lost() {
    draw_defeat(edit pen, game, size)
  } else {
    draw_victory(edit pen, game, size)
  }

  pen.finish()
}

fn draw_victory(edit pen: Pen, game: Game, size: Point) {
  middle = size.x / 2
  speaker = game.panels[game.panels.size - 2].position.word
  pen.place(figures.starburst(1, xy(470, 400), :pink), xy(middle, 320))
  if game.is_won_at_par() { score.draw_confetti(edit pen, size) }
  draw_sea(edit pen, size, level: 480)

  // A wide panel has room for two of the other eaters.
  if is_wide(size) {
    for i, eater in all_eaters(game).filter(eater => eater != speaker).last_items(2) {
      draw_stranded(edit pen, game, eater, xy(middle + if i == 0 { -680 } else { 720 }, 570), :glad)
    }
  }

  pen.place(figures.head(1, looks(game, speaker), :shouting), xy(middle - 275, 370), 1.4, 8)
  pen.place(figures.pot(1, is_cooking: false), xy(middle + 275, 395), 0.95)
  pen.place(figures.bubble(1, "Stop, little pot!", mouth: xy(-215, 365)), xy(middle, 105), 0.72, -3)
  lettering.write(edit pen, "Zzz", xy(middle + 385, 235), Style {
    height: 44,
    ink: :white,
    halo: :black,
    tilt: -25,
  })

  if game.is_won_at_par() { score.draw_cheer(edit pen, xy(middle - 10, 455)) }
  score.draw(edit pen, game, size)
}

fn draw_defeat(edit pen: Pen, game: Game, size: Point) {
  middle = size.x / 2
  holder = game.position().word
  is_smothered = game.position().outcome is :smothered
  pen.place(figures.pot(1, is_cooking: true), xy(middle + 220, 330), 1.15, 7)
  draw_sea(edit pen, size, level: 450)
  draw_stranded(edit pen, game, holder, xy(middle - 230, 600), :worried)
  bubble = figures.bubble(
    1,
    bubbles.utterance(game.position()),
    mouth: xy(-20, if is_smothered { 260 } else { 140 }),
  )
  pen.place(bubble, xy(middle - 230, if is_smothered { 150 } else { 92 }), 0.75, -4)
  if is_wide(size) {
    for side in [-1.0, 1.0] {
      gloop = Style { height: 70, ink: :porridge, halo: :black, tilt: side * 12 }
      lettering.write(edit pen, "Gloop", xy(middle + side * 700, 290), gloop)
    }
  }
}

// Draws a villager as the game left them: under their roof, or on top of it. `mood` is for one who
// isn't chewing.
fn draw_stranded(edit pen: Pen, game: Game, corner: Corner, home: Point, mood: Mood) {
  house = game.position().houses[corner]
  seat = home + xy(-30, -300)
  if house.is_chewing() {
    pen.place(figures.spoon(1, is_full: true), seat + xy(90, 60), 1, 25)
    pen.place(figures.head(1, looks(game, corner), :chewing(house.mouthful)), seat, 0.95, -12)
  } else if not house.is_buried {
    pen.place(figures.head(1, looks(game, corner), mood), seat, 0.95, -12)
  }

  pen.place(figures.roof(1, corner, initial(corner)), home, 1, -6)
  pen.place(figures.waterline(1), home, 1, -6)
  if house.is_buried { pen.place(figures.peeping_eyes(1), home, 1, -6) }
}

fn is_wide(size: Point) -> Bool { size.x > stage.size.x }

// Fills the panel with porridge from a level down.
fn draw_sea(edit pen: Pen, size: Point, level: F64) {
  var waves = List<List<Point>>(), x = 0.0
  while x < size.x + 100 {
    waves.push(ring(xy(x, level + 260 + pen.stray(20)), xy(130, 270), 10))
    x += 105
  }

  pen.puddle(waves, :porridge, 12)
  for i in 0..waves.size {
    at = xy(105 * F64(i), (level + size.y) / 2 + 20 + pen.stray((size.y - level) / 4))
    pen.curve([at + xy(-24, 8), at + xy(0, -10), at + xy(24, 8)], :honey, 11)
  }
}

fn looks(game: Game, corner: Corner) -> figures.Looks {
  figures.looks_of(corner, is_old_woman: corner == game.village.old_woman)
}

// Lists everyone who has eaten, in the order of their first mouthfuls.
fn all_eaters(game: Game) -> List<Corner> {
  Set.of(game.panels.flat_map(panel => turns.eaters(panel.moves))).keys()
}
