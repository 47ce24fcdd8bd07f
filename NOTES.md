# Notes

## What must always hold
1. A villager can speak exactly when their mouth is empty and their house is unburied.
2. Each turn the word passes to at most one neighbour, and the porridge spreads one street farther,
   except to a corner where someone is eating.
3. Every seeded village can be won, with `--chew` too. One that couldn't be won at the chosen pace
   is refused.
4. No village can be won without eating.
5. The solver plays by my rules. What it suggests wins when I type it, and when it says that there
   is no rescue, there is none.
6. The red mark is on the last panel from which I could still have won, and the blue mark is on the
   last one from which I could still have reached par.
7. Every seed keeps its village. The same seed, the same `--chew` or none, and the same moves give
   the same comic.
8. A piped game that exits with 0 had no line refused.
9. A loss, or a win below par, that I undo leaves no trace: the game and the comic are as if I'd
   never played that turn.
10. Nothing in the comic covers the arrow's head or a "Gulp".
11. Par is exact: some game saves that many, and none saves more.
12. If I follow `best` turn by turn, I save the number that it promised, and no other play from
    there saves more.
13. With `--chew N`, every mouthful lasts exactly N turns.

## Other rules

### Villages
- A village is a grid of 6 by 4 corners, and the pot has one to itself and more neighbours than
  there are spoons.
- No village is won by rushing the word down a shortest route while its messengers eat as the
  porridge reaches them. In the solver's answer, at least two messengers eat. Neither need be true
  with `--chew`.
- A game has no limit on its turns, and two eaters may be able to hold out for ever. Each turn adds
  about 200 KB to the comic.

### Advice
- The best win saves the most, then has the fewest turns, then the fewest moves. If two still tie,
  the first move that differs decides: a `tell` that takes the word fewer streets from the pot
  (buried or not), then `wait`, then any other `tell`, then `eat`, and within each the earlier
  initial.
- `hint`, `solve` and the advice after a loss go by the fewest moves, whatever they save. The advice
  after a win below par is the first turn of the best win from its last chance.
- `best` lets the orders already given stand. If nothing can save the village, `hint`, `best` and
  `solve` all say so, and after a win they say that the pot has already stopped.

### The driver
- A villager is typed by their initial or their name, and "Old Agnes" and "the pot" are names too.
- Orders to eat may come on lines of their own. The comic shows them once their turn has ended, and
  undoing that turn takes them back too.
- A line is refused if it isn't understood, or has a move that the rules forbid, as any move is once
  the game is over. It changes nothing and costs no turn. An `undo` with nothing to take back isn't
  refused, and nor is a `hint`, `best` or `solve` that has no advice to give.
- At a keyboard, the driver reads on after a refused line. Otherwise it prints the reason, saves the
  comic as after `quit`, and puts `stopped at line N` on standard error. Lines count from 1, blank
  ones too.
- After a loss or a win below par, the driver gives the last chance and offers `undo` whenever it
  shows the village.
- After `quit`, or at the end of its input, the driver saves the turns so far.
- The text map leaves out a street once both of its ends are buried.

### The comic
- Under the title come the par and the village's number. With `--chew`, that line reads as in
  `Village 3. Everyone chews for 4 turns.`
- Panel 0 is the opening, and panel n shows the village after turn n. Panels close in on the word as
  it nears the pot, but a marked panel, and the last turn of a game that isn't won, show the whole
  village.
- A game that's still lost or won ends with a close-up, which shows villagers as the game left them:
  buried, chewing or neither. A win's has whoever told the pot and, in a wide panel, up to two of
  the other eaters.
- A win's close-up also gives the number saved, the par, and a row of small roofs: one with the
  initial of each saved villager, and an empty outline for each that the win fell short by. Only a
  win at par is celebrated.
- A mark is a frame, a banner with the turn to play, and a circle around each corner that the banner
  names. A lost game has only the red mark, and a win below par, even one by `solve`, only the blue.
  Any other game has none.
- The bubble says "Blub!" from a buried house and "Mmph!" from a full mouth. Otherwise it has the
  word, with a question mark once it's cut off.
- The bubble hides no street, roof label or chewing badge. It changes sides or shrinks to clear a
  diagonal street or the arrow, and a badge moves along the cheeks to clear them both.
- The red arrow lies on top of whatever it passes, such as a listener's cheeks.
- A "Gulp" goes under the chin of whoever swallowed. If there's no room, it shrinks, and moves to a
  corner of their wall or beside their roof. It may lie on a street, so long as some of the street
  shows. A panel that closes in keeps the swallower in sight.
- Some of each street between two standing houses shows, unless both villagers are chewing. A street
  is also laid over the porridge from the pot to each neighbour who is standing and isn't chewing,
  and to nobody else. A mark's circle may cross it. Porridge may hide any other street.

### Files and exit codes
- The comic goes only to a file. It replaces any file of its name, even the one that the moves came
  from, and a failed save ends the game, at a keyboard too.
- A `--chew` whose N is missing, wrong or refused makes a wrong command line. The program names
  `--chew` on standard error, prints nothing else and saves no comic.
- The exit code is 0 for a game that's won, lost or left, 1 if a refused line stops it, the input
  can't be read or the comic can't be saved, 2 for a wrong command line, and 101 if the output can't
  be written. A closed pipe, as after `| head`, ends the program with 141, and the comic may not be
  saved.
