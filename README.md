# Not With Your Mouth Full

This is a puzzle that you play in a terminal. A magic pot is burying a village in porridge, and only
the old woman at its edge knows the word that stops it. You pass the word from door to door, through
the same villagers that you need to eat back the flood, and nobody can speak with their mouth full.
Every game is drawn as an SVG comic in fat felt-tip.

## A first turn
Build the program, and play one turn in village 3.

    stet build && cp tmp/main tmp/mouthful
    echo 'eat L Q, tell B' | tmp/mouthful play 3

It prints a list of commands and the village as it begins, and then what your turn did.

    Turn 1: Lutz and Quinn tuck in. Old Agnes tells Bram.

        A2 ----- *B2 ------ C3 ------ D3        E2 ------ F3
        |         |         |         |      /  |         |
        |         |         |         |   /     |         |
        G2 ------ H2        I3        J3 ------ K2 ----- (L2)
        |         |         |         |         |         |
        |         |         |         |         |         |
        M4        N3 ------ O4 ------ P2 ----- (Q2) ---- POT
        |      /            |  \      |         |
        |   /               |     \   |         |
        S2 ------ T3 ------ U4 ------ V3 ------ W4 ----- ~~~~

    Bram can tell: A C H
    Chewing: L for 1 turn, Q for 1 turn
    Buried this turn unless they eat: W
    Free spoons: 0
    The comic is in comic.svg

The lines are streets, and each villager has an initial and a chewing time, so `B2` is Bram, who
takes two turns over a mouthful. The star shows that he has the word. Lutz and Quinn are in brackets
because their mouths are full, and they have held back the porridge. Nobody ate at the corner below
the pot, so it's buried under `~~~~`.

## How to play
Run `tmp/mouthful play 3`, and type one turn on each line. The comic is redrawn after every turn, so
you can keep comic.svg open in a browser and reload it. A turn goes like this.

1. You may order villagers to eat, as in **`eat L Q`**. Each needs porridge next door, an empty
   mouth, and one of the village's two spoons. They keep the spoon while they chew, which takes 2, 3
   or 4 turns, counting this one.
2. You pass the word to an unburied neighbour with **`tell B`**, or leave it where it is with
   **`wait`**. Someone with a full mouth can't speak, but they can listen.
3. The porridge spreads one street, and buries everyone it reaches who isn't chewing. Someone who
   has just swallowed can speak, or eat again, before it gets them.

You win by typing **`tell pot`** when one of its neighbours has the word. That saves everyone who is
still unburied, chewing or not. A village's **par**, which you're told at the start, is the most
that any win saves. A win at par ends the program, and nothing more is read.

You lose if the word is buried, or if no unburied route leads from it to the pot. The comic then
marks in red the last panel where rescue was still possible, and gives the turn that you should have
played. If you win below par, it marks the last chance for par in blue. Either way, you can type
`undo` until you're back there, and try again.

If you're stuck, `hint` suggests this turn's moves, and `solve` finishes the game. `best` says how
many can still be saved, and what to play this turn to save them. You can also type `map`, `help`
and `quit`.

## Other ways to run it
The number after the command is a seed, and any 64-bit integer gives a village.

    tmp/mouthful solve 3 --out solved.svg  # print the moves that win, and draw them in solved.svg
    tmp/mouthful best 3                    # print and draw the win that saves the most villagers
    tmp/mouthful play 3 --chew 4           # play with everyone chewing for 4 turns

A line is refused if it isn't understood or has a forbidden move. When the moves come from a pipe or
a file, the first such line stops the game, with exit code 1.

`--chew N` goes before or after any command, and N is 2, 3 or 4. It changes only the chewing times,
and par, the advice and the marks go by the new ones. A village may then be easy to rush, or have no
way to win, as village 1 has none with `--chew 4`. If it can't be won, the program says so and exits
with 2. [NOTES.md](NOTES.md) has the finer rules.

## What's proved
The proofs cover what the program works out. Reading your command line and moves, and printing or
drawing the answers, are only tested.

- **Every move follows the rules,** which the driver and the solver share in src/rules.stet. The
  proofs say exactly who may eat and speak, how the porridge spreads, and when a game is won or
  lost. Playing on after a loss could never win.
- **Every game begins in a village that can be won,** and no village can be won without eating.
- **The solver is right.** Its moves win, and when it finds no rescue, there is none. It finds the
  last panel from which you could have won, and the last from which you could have reached par.
- **Par is exact, and `best` keeps its promise.** If you can still win, `best` finds a win. No other
  saves more, or as many in fewer turns, and asking again each turn saves as many just as soon.
- **The game's record is true.** A line's moves are all made or none are, each panel is what one
  turn makes of the panel before, and undo takes back just this turn's orders or else the last turn.
- **The text for the bubble** is the word exactly when its holder can speak, until the game is won.
- **With `--chew N`,** every mouthful lasts exactly N turns, unless the game ends first. Changing a
  village's pace changes nothing else, and is refused exactly when it couldn't then be won.
- **If a piped game exits with 0,** every move that it read was understood and allowed. You may
  still have lost, and lines after `quit` or a win at par aren't read.

Each village is checked on every run, since the builder draws them from the seed until one passes.
It's proved that a village which passes can be won, that its streets run both ways, and that the old
woman lives in its first column, at least seven streets from the pot.

## What's only tested
Many tests compare the game with a separate, plain model, or read the map and the comic back as a
player would. `stet prove` runs the proofs, and `stet test --scripts` runs these.

- **The builder** finishes its search, and gives a seed the same village every time. The pot can't
  be shut in, and at the seed's own pace no rush wins and at least two messengers eat.
- **The solver's** list of moves is a shortest one, and ties between best wins go as NOTES.md says.
- **The driver** passes on what you type, stops a piped game at its first refused line, and reads on
  after a loss or a win below par. Undoing either leaves no trace.
- **The map and the comic** show the game as it stands, with the score in a win's close-up. The
  captions, roof labels, badges and bubble can be read, nothing covers the arrow's head or a "Gulp",
  and streets show as NOTES.md says. The same seed and moves give the same comic.
- **Each mark** is in the right games and on the panel that the search picked. It circles just those
  whom its advice names, and typing that advice saves the game or keeps par in reach.
- **The command line** is read correctly. `--chew` is applied to your seed's village, and a wrong or
  refused N exits with 2 and saves no comic.
