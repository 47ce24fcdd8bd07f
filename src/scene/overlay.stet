// Draws what lies over the village: the badges, the bubble, the arrow and the gulps.
import ../pen { Pen }
import ../rules { Position }
import ../village { Village }
import ./arrows
import ./badges
import ./bubbles
import ./ground
import ./gulps
import ./room
import ./stage { spot }

// The arrow and the ways to the pot have fixed places, and each of the rest finds room among those
// that have theirs already.
pub fn draw(edit pen: Pen, seed: Int, village: Village, before: Position, position: Position) {
  arrow = arrows.between(before.word, position.word)
  var taken = arrow?.discs() else []
  for way in ground.ways_to_pot(village, position) {
    taken += room.band(spot(way.from), spot(way.to), 12)
  }

  bubble = bubbles.find_room(village, before, position, edit taken)
  for corner, house in position.houses {
    if house.is_chewing() { badges.draw(edit pen, corner, house.mouthful, edit taken) }
  }

  bubbles.draw(edit pen, seed, bubble, bubbles.utterance(position))

  // The arrow and the gulps come last, so that nothing can cover them.
  if arrow is some(shown) { arrows.draw(edit pen, shown) }
  gulps.draw(edit pen, village, before, position, edit taken)
}
