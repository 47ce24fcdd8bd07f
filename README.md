# Not With Your Mouth Full

A magic pot is burying the village in porridge, and only the old woman at its edge knows the word
that stops it. Pass the word from door to door, through the same villagers that you need to eat back
the flood. Every game is drawn as an SVG comic in fat felt-tip.

    stet build && cp tmp/main tmp/mouthful

    tmp/mouthful play 3                    # play village 3, and draw it in comic.svg
    tmp/mouthful solve 3 --out solved.svg  # print the moves that win it, and draw those
    printf 'eat L Q, tell B\ntell C\ntell D\n' | tmp/mouthful play 3   # lose in three turns

Any 64-bit integer is a seed. When you play at a keyboard, the comic is redrawn after every move, so
you can reload it in a browser and use it as your board. The driver also prints a map.

## How to play
Each villager has an initial and a chewing time, as in `K2`. Type one turn on a line, as in
`eat K L, tell B`.

1. **`eat K`** orders K to eat. They need porridge next door, an empty mouth, and one of the
   village's two spoons. They keep the spoon, and chew for 2, 3 or 4 turns, counting this one.
2. **`tell B`** passes the word to an unburied neighbour, and **`wait`** leaves it where it is.
   Nobody can speak with their mouth full, but they can listen.
3. The porridge then spreads one street, and buries everyone it reaches who isn't chewing. Someone
   who has just swallowed can speak, or eat again, before it gets them.

**`tell pot`**, from one of its neighbours, wins. You lose if the word is buried, or if no unburied
route leads from it to the pot. The comic then marks the last panel where rescue was still possible,
and the turn that you should have played.

You can also type `hint`, `solve`, `undo`, `map`, `help` and `quit`.

## What's proved
- A villager can pass the word to an unburied neighbour, or to the pot next door, exactly when their
  own mouth is empty and their house is unburied. The word moves in no other way.
- An order to eat fills that one mouth for its chewing time. Each turn but the winning one, the
  porridge spreads exactly one street, except to those who are chewing.
- No village can be won without eating.
- The solver's moves win, and when it finds no rescue, no list of moves wins.
- The panel that the solver picks after a loss can be won from, and no later one can.

These are all about one function, `step` in src/rules.stet, which is the only way for the driver or
the solver to make a move.

## What's checked on every run
- Every seeded village can be won, because villages are drawn until the solver wins one. That a
  seed's search ends is only tested, and it takes a fraction of a second.

## What's only tested
- Who may eat, and when a game is lost. All of the rules are compared with a separate, plain model.
- That the solver's list of moves is a shortest one.
- Reading moves, keeping the panels, undo, the text map and all of the drawing, including that the
  mark lands on the panel that the solver picked.
- That the same seed and moves give the same comic.
