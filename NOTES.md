# Notes

## Open questions
None.

## What must always hold
1. A villager can speak exactly when their mouth is empty and their house is unburied.
2. Each turn the word passes to at most one neighbour, and the porridge spreads one street farther,
   except to a corner where someone is eating.
3. Every seeded village can be won.
4. No village can be won without eating.
5. The solver plays by my rules. What it suggests wins when I type it, and when it says that there
   is no rescue, there is none.
6. After a loss, the marked panel is the last one from which I could still have won.
7. The same seed and the same moves give the same village and the same comic.
8. A piped game that exits with 0 had no line refused.
9. A loss that I undo leaves no trace: the game and the comic are as if I'd never played that turn.
10. Nothing in the comic covers the arrow's head or a "Gulp".

## Other rules
- A village has two spoons, and an eater keeps one until they swallow.
- The pot stands on a corner of its own, and one of its neighbours has to say the word to it.
- A village where two eaters can hold out for ever is allowed, and every seed keeps its village.
- A village is a grid of 6 by 4 corners. The old woman is in the first column, at least seven
  streets from the pot, and the pot has more neighbours than there are spoons.
- No village is won by rushing the word down a shortest route while its messengers eat as the
  porridge reaches them. In the solver's answer, at least two messengers eat.
- Panel 0 is the opening, and panel n shows the village after turn n. A finished game has one more,
  a close-up. Panels close in on the word as it nears the pot, but the last chance, and the last
  turn of a game that isn't won, show the whole village.
- A close-up shows villagers as the game left them: buried, chewing or neither. A win's has whoever
  told the pot and, in a wide panel, up to two of the other eaters.
- The bubble says "Blub!" from a buried house and "Mmph!" from a full mouth. Otherwise it has the
  word, with a question mark once it's cut off.
- The last chance has a red frame, a banner with the next turn of a win, and a circle around each
  corner that the banner names.
- The bubble hides no street, roof label or chewing badge. It changes sides or shrinks to clear a
  diagonal street or the arrow, and a badge moves along the cheeks to clear them both.
- The red arrow lies on top of whatever it passes, such as a listener's cheeks.
- A "Gulp" goes under the chin of whoever swallowed. If there's no room, it shrinks, and moves to a
  corner of their wall or beside their roof. A panel that closes in keeps them in sight.
- The comic lays a street over the porridge from the pot to each neighbour who is standing and isn't
  chewing, and to nobody else. A red circle may cross it. Cheeks may hide any other street.
- The text map leaves out a street once both of its ends are buried.
- A villager is typed by their initial or their name, and "Old Agnes" and "the pot" are names too.
- Orders to eat may come on lines of their own, and the comic shows them once their turn has ended.
- A line is refused if it isn't understood, or has a move that the rules forbid. It changes nothing
  and costs no turn. An `undo` with nothing to take back isn't refused, and nor is a `hint` or
  `solve` that finds no rescue.
- At a keyboard, the driver reads on after a refused line. Otherwise it prints the reason, saves the
  comic as after `quit`, and puts `stopped at line N` on standard error. Lines count from 1, blank
  ones too.
- The driver stops at a win, and reads no later lines. After a loss it reads on, and offers `undo`
  whenever it shows the village. `hint` and `solve` then find no rescue, and a move is refused.
- Undoing a turn takes back its orders to eat too, even those that had lines of their own.
- After `quit`, or at the end of its input, the driver saves the turns so far. Only a game that's
  still lost has an ending and a mark.
- The comic goes only to a file. It replaces any file of its name, even the one that the moves came
  from.
- The exit code is 0 for a game that's won, lost or left, 1 if a refused line stops it, the input
  can't be read or the comic can't be saved, 2 for a wrong command line, and 101 if the output can't
  be written. A closed pipe, as after `| head`, ends the program with 141, and the comic may not be
  saved.
- A game has no limit on its turns, and each adds about 200 KB to the comic.
