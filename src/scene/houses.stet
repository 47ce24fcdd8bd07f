// Draws what stands on the corners: the pot, and each villager at home.
import ../figures { Mood }
import ../pen { Pen, xy }
import ../rules { Position }
import ../village { Corner, Village, corner_count, initial }
import ./stage { spot }

const figure_scale = 0.28

pub fn draw(edit pen: Pen, seed: Int, village: Village, before: Position, position: Position) {
  pot = figures.pot(seed, is_cooking: position.outcome is not :won)
  pen.place(pot, spot(village.pot), 0.29)
  for corner in 0..corner_count {
    if corner == village.pot { continue }
    has_spoken = corner == before.word and corner != position.word
    draw_home(edit pen, seed * corner_count + corner, village, position, corner, has_spoken)
  }
}

fn draw_home(
  edit pen: Pen,
  seed: Int,
  village: Village,
  position: Position,
  corner: Corner,
  has_spoken: Bool,
) {
  at = spot(corner)
  house = position.houses[corner]
  roof = figures.roof(seed, corner, "{initial(corner)}{village.chewing_times[corner]}")
  if house.is_buried {
    tilt = pen.stray(14)
    pen.place(roof, at + xy(0, 16), figure_scale, tilt)
    pen.place(figures.waterline(seed), at + xy(0, 16), figure_scale, tilt)
    pen.place(figures.peeping_eyes(seed), at + xy(0, 16), figure_scale, tilt)
    return
  }

  pen.place(figures.wall(seed), at, figure_scale)
  pen.place(roof, at, figure_scale)
  looks = figures.looks_of(corner, is_old_woman: corner == village.old_woman)
  head = figures.head(seed, looks, mood(village, position, corner, has_spoken))
  if not house.is_chewing() {
    pen.place(head, at, figure_scale, pen.stray(7))
    return
  }

  pen.place(figures.spoon(seed, is_full: true), at + xy(40, 26), 0.34, 18)
  pen.place(head, at + xy(0, 10), 0.36, pen.stray(7))
}

fn mood(village: Village, position: Position, corner: Corner, has_spoken: Bool) -> Mood {
  house = position.houses[corner]
  if house.is_chewing() { return :chewing(house.mouthful) }
  if position.outcome is :won {
    return if has_spoken { :shouting } else { :glad }
  }

  if corner == position.word { return :shouting }
  if rules.has_porridge_at_door(village, position.houses, corner) { :worried } else { :calm }
}
