// The badge that shows how many turns of chewing a villager has left.
import ../lettering { Style }
import ../pen { Pen, xy }
import ../village { Corner }
import ./room { Disc }
import ./stage { spot }

// Draws a badge under the cheek that has room, and adds it to what's taken.
pub fn draw(edit pen: Pen, corner: Corner, turns: u8, edit taken: List<Disc>) {
  choices = [xy(-44, 50), xy(44, 50), xy(-30, 46), xy(30, 46)].map(offset => Disc {
    centre: spot(corner) + offset,
    radius: 20,
  })

  badge = room.clearest(choices, taken, choice => [choice])
  pen.oval(badge.centre, xy(17, 17), :red, 4)
  lettering.write(edit pen, "{turns}", badge.centre, Style { height: 17, ink: :white, weight: 5 })
  taken.push(badge)
}
