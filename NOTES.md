# Notes

## Open questions
- **How many may eat at once?** The spec sets no limit. With none, everyone around the pot eats
  for ever, and every village is won without a thought. So a village has two spoons, and an eater
  keeps one until they swallow.
- **Where does the word have to go?** The spec only says that it stops the pot. Here the pot stands
  on a corner of its own, and one of its neighbours has to say the word to it.
- **May two eaters hold the porridge for ever?** In about one village in ten they can, and the word
  then has all the time it likes. In village 247, L and W do it from the first turn. The builder
  could refuse such villages, but their seeds would then give different ones.
- **Should the comic go to a pipe?** It's only saved to a file. `--out` refuses a named pipe, and
  `--out /dev/stdout` puts the moves in front of the SVG, so no browser can open it. To print it
  cleanly, the moves and the map would have to go to standard error.
- **Should a refused line stop a piped game?** Here the driver reads on and exits with 0, so after a
  typo the later lines are played a turn early.

## What must always hold
1. A villager can speak exactly when their mouth is empty and their house is unburied.
2. Each turn the word passes to at most one neighbour, and the porridge spreads one street farther,
   except to a corner where someone is eating.
3. Every seeded village can be won.
4. No village can be won without eating.
5. The solver plays by my rules. What it suggests wins when I type it, and when it says that there
   is no rescue, there is none.
6. After a loss, the marked panel is the last one from which I could still have won.
7. The same seed and the same moves give the same village and the same comic.

## Other rules
- A village is a grid of 6 by 4 corners. The old woman is in the first column, at least seven
  streets from the pot, and the pot has more neighbours than there are spoons.
- No village is won by rushing the word down a shortest route while its messengers eat as the
  porridge reaches them. In the solver's answer, at least two messengers eat.
- Panel 0 is the opening, and panel n shows the village after turn n. A finished game has one more,
  a close-up. Panels close in on the word as it nears the pot, but the last chance, and the last
  turn of a game that isn't won, show the whole village.
- A close-up shows villagers as the game left them: buried, chewing or neither. A win's has whoever
  told the pot and, in a wide panel, up to two of the other eaters.
- The bubble says "Blub!" from a buried house and "Mmph!" from a full mouth. Otherwise it has the
  word, with a question mark once it's cut off.
- The last chance has a red frame, a banner with the next turn of a win, and a circle around each
  corner that the banner names.
- The bubble hides no street, roof label or chewing badge. It changes sides or shrinks to clear a
  diagonal street, and a badge moves to the other cheek to clear the bubble.
- The text map leaves out a street once both of its ends are buried.
- A villager is typed by their initial or their name, and "Old Agnes" and "the pot" are names too.
- Orders to eat may come on lines of their own, and the comic shows them once their turn has ended.
  A line that's refused changes nothing and costs no turn, and the driver reads on, even from a pipe.
- The driver stops when the game is won or lost, so a loss can't be undone. After `quit`, or at the
  end of its input, it saves the turns so far, with no ending and no mark.
- The comic replaces any file of its name, even the one that the moves came from.
- The exit code is 0 however the game went, 1 if the input can't be read or the comic can't be
  saved, 2 for a wrong command line, and 101 if the output can't be written. A closed pipe, as after
  `| head`, ends the program with 141, and the comic may not be saved.
- A game has no limit on its turns, and each adds about 200 KB to the comic.
