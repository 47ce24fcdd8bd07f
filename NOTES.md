# Notes

## Open questions
- What should `--chew N` do with a village that can't be won at that pace? The ticket keeps the
  seed's streets, pot and old woman, and the spec says that every seeded village can be won. Of seeds
  0 to 499, 14 can't be with `--chew 2`, 69 with `--chew 3` and 157 with `--chew 4` (village 1 is
  one). Village 766 can't be won with any N. For now the spec's rule wins, and such a game is
  refused. It could instead get other streets, or be played with a warning if rule 3 were relaxed.

## What must always hold
1. A villager can speak exactly when their mouth is empty and their house is unburied.
2. Each turn the word passes to at most one neighbour, and the porridge spreads one street farther,
   except to a corner where someone is eating.
3. Every seeded village can be won, with `--chew` too.
4. No village can be won without eating.
5. The solver plays by my rules. What it suggests wins when I type it, and when it says that there
   is no rescue, there is none.
6. After a loss, the marked panel is the last one from which I could still have won.
7. The same seed, the same `--chew` or none, and the same moves give the same village and the same comic.
8. A piped game that exits with 0 had no line refused.
9. A loss, or a win below par, that I undo leaves no trace: the game and the comic are as if I'd
   never played that turn.
10. Nothing in the comic covers the arrow's head or a "Gulp".
11. Par is exact: some game saves that many, and none saves more.
12. If I follow `best` turn by turn, I save the number that it promised, and no other play from there
    saves more.
13. The blue mark is on the last panel from which I could still have reached par.
14. With `--chew N`, every mouthful lasts exactly N turns.
15. Without `--chew`, every seed gives the village, answers and comic that it gave before there was
    such an option.

## Other rules
- A village has two spoons, and an eater keeps one until they swallow.
- The pot stands on a corner of its own, and one of its neighbours has to say the word to it.
- A village where two eaters can hold out for ever is allowed, and every seed keeps its village.
- A village is a grid of 6 by 4 corners. The old woman is in the first column, at least seven
  streets from the pot, and the pot has more neighbours than there are spoons.
- No village is won by rushing the word down a shortest route while its messengers eat as the
  porridge reaches them. In the solver's answer, at least two messengers eat. Neither need be true
  with `--chew`.
- `--chew N` changes only a village's chewing times, and par, the advice and both marks go by the new
  ones. The comic's line with the village's number then reads as in
  `Village 3. Everyone chews for 4 turns.`
- It's a wrong command line if N is missing or isn't 2, 3 or 4, or if the village can't be won with
  it. The program names `--chew` on standard error, prints nothing else and saves no comic.
- A win saves every villager who is unburied when the pot is told, chewing or not. A village's par is
  the most that any win of it saves. `play` gives it at the start, and a comic under its title.
- The best win saves the most, then has the fewest turns, then the fewest moves. If two still tie,
  the first move that differs decides: a `tell` that takes the word fewer streets from the pot
  (buried or not), then `wait`, then any other `tell`, then `eat`, and within each the earlier
  initial. `hint`, `solve` and the advice after a loss go by the fewest moves, whatever they save.
- `best` gives the most that can still be saved, and the rest of this turn in the best win. Orders
  already given stand. If nothing can save the village, it answers as `hint` does.
- Panel 0 is the opening, and panel n shows the village after turn n. A finished game has one more,
  a close-up. Panels close in on the word as it nears the pot, but a marked panel, and the last
  turn of a game that isn't won, show the whole village.
- A close-up shows villagers as the game left them: buried, chewing or neither. A win's has whoever
  told the pot and, in a wide panel, up to two of the other eaters.
- A win's close-up also gives the number saved, the par, and a row of small roofs: one with the
  initial of each saved villager, and an empty outline for each that the win fell short by. Only a
  win at par is celebrated.
- The bubble says "Blub!" from a buried house and "Mmph!" from a full mouth. Otherwise it has the
  word, with a question mark once it's cut off.
- The last chance has a red frame, a banner with the next turn of a win, and a circle around each
  corner that the banner names.
- A win below par, even one by `solve`, has the same mark in blue on the last chance for par, with
  the first turn of the best win from there. A lost game has only the red mark, and a game that's
  unfinished or won at par has none.
- The bubble hides no street, roof label or chewing badge. It changes sides or shrinks to clear a
  diagonal street or the arrow, and a badge moves along the cheeks to clear them both.
- The red arrow lies on top of whatever it passes, such as a listener's cheeks.
- A "Gulp" goes under the chin of whoever swallowed. If there's no room, it shrinks, and moves to a
  corner of their wall or beside their roof. A panel that closes in keeps them in sight.
- The comic lays a street over the porridge from the pot to each neighbour who is standing and isn't
  chewing, and to nobody else. A mark's circle may cross it. Cheeks may hide any other street.
- The text map leaves out a street once both of its ends are buried.
- A villager is typed by their initial or their name, and "Old Agnes" and "the pot" are names too.
- Orders to eat may come on lines of their own, and the comic shows them once their turn has ended.
- A line is refused if it isn't understood, or has a move that the rules forbid. It changes nothing
  and costs no turn. An `undo` with nothing to take back isn't refused, and nor is a `hint`,
  `best` or `solve` that finds no rescue, or that comes after a win.
- At a keyboard, the driver reads on after a refused line. Otherwise it prints the reason, saves the
  comic as after `quit`, and puts `stopped at line N` on standard error. Lines count from 1, blank
  ones too.
- The driver stops at a win at par, and reads no later lines. After a loss or a win below par it
  reads on, refuses a move, and gives the last chance and offers `undo` whenever it shows the
  village. `hint`, `best` and `solve` then find no rescue, or say that the pot has already stopped.
- Undoing a turn takes back its orders to eat too, even those that had lines of their own.
- After `quit`, or at the end of its input, the driver saves the turns so far. Only a game that's
  still lost or won has an ending, or can have a mark.
- The comic goes only to a file. It replaces any file of its name, even the one that the moves came
  from.
- The exit code is 0 for a game that's won, lost or left, 1 if a refused line stops it, the input
  can't be read or the comic can't be saved, 2 for a wrong command line, and 101 if the output can't
  be written. A closed pipe, as after `| head`, ends the program with 141, and the comic may not be
  saved.
- A game has no limit on its turns, and each adds about 200 KB to the comic.
