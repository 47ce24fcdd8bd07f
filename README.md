# Not With Your Mouth Full

A magic pot is burying the village in porridge, and only the old woman at its edge knows the word
that stops it. Pass the word from door to door, through the same villagers that you need to eat back
the flood. Every game is drawn as an SVG comic in fat felt-tip.

    stet build && cp tmp/main tmp/mouthful

    tmp/mouthful play 3                    # play village 3, and draw it in comic.svg
    tmp/mouthful solve 3 --out solved.svg  # print the moves that win it, and draw those
    tmp/mouthful best 3                    # the same for the win that saves the most villagers
    tmp/mouthful play 3 --chew 4           # village 3 again, with everyone chewing for 4 turns
    printf 'eat L Q, tell B\ntell C\ntell D\n' | tmp/mouthful play 3   # lose in three turns

Any 64-bit integer is a seed. When you play at a keyboard, the comic is redrawn after every turn, so
you can reload it in a browser and use it as your board. The driver also prints a map. When the
moves come from a pipe or a file, the first line that's refused stops the game, with exit code 1.

`--chew N`, before or after any command, makes everyone chew for N turns, where N is 2, 3 or 4. The
streets, the pot and the old woman stay where the seed has them, and par and all advice go by the new
pace, which the comic gives under its title. A village may then be easy enough to rush. It may also
have no way to win, as village 1 has none with `--chew 4`, and then the program says so and exits
with 2. Try another N or another seed.

## How to play
Each villager has an initial and a chewing time, as in `K2`. Type one turn on a line, as in
`eat K L, tell B`.

1. **`eat K`** orders K to eat. They need porridge next door, an empty mouth, and one of the
   village's two spoons. They keep the spoon, and chew for 2, 3 or 4 turns, counting this one.
2. **`tell B`** passes the word to an unburied neighbour, and **`wait`** leaves it where it is.
   Nobody can speak with their mouth full, but they can listen.
3. The porridge then spreads one street, and buries everyone it reaches who isn't chewing. Someone
   who has just swallowed can speak, or eat again, before it gets them.

**`tell pot`**, from one of its neighbours, wins. You lose if the word is buried, or if no unburied
route leads from it to the pot. The comic then marks the last panel where rescue was still possible,
and the turn that you should have played. Type `undo` until you're back there, and try it.

A win saves everyone who is still unburied, and a village's **par** is the most that any win saves.
If you win below par, the comic marks the last chance for par in blue, and you can `undo` and try
again. Type `best` to hear how many can still be saved, and what to play this turn.

You can also type `hint`, `solve`, `undo`, `map`, `help` and `quit`.

## What's proved
The proofs cover what the program works out. Reading your command line and moves, and printing or
drawing the answers, are only tested.

**The rules.** The driver and the solver make every move by the same rules, in src/rules.stet.
- A game opens with only the pot's corner buried, every mouth empty and the word at the old woman's.
- Whoever has the word can pass it to an unburied neighbour, or to the pot next door, exactly when
  their own mouth is empty and their house is unburied. The word moves in no other way.
- A villager may eat exactly when their house is unburied, their mouth is empty, there's porridge
  next door and a spoon is free. That fills their mouth for their chewing time, and nobody else's.
  No more than two ever chew at once, and nobody is buried while they chew.
- Each turn, the porridge spreads exactly one street, except to those who are chewing. Telling the
  pot stops it before it spreads again.
- A game is won exactly when the pot is told. It's lost exactly when the word is buried, or no
  unburied route leads from it to the pot, and playing on could then never win. You can always wait
  until the game is over, and can do nothing after that.
- No village can be won without eating.

**The solver and the panels.**
- The solver's moves win, and when it finds no rescue, no list of moves wins.
- After any mix of moves, refusals and undo, panel 0 is the opening, and each later panel is what
  one turn's moves make of the panel before.
- A line's moves are all recorded if the rules allow them, and otherwise nothing changes. Undo takes
  back this turn's orders, or else the last turn, and nothing more. A turn, even a losing one, adds
  one panel and changes no other.
- After a loss, the solver finds the last panel from which you could still have won.
- Par is exact: some win saves that many, and none saves more.
- If you can still win, `best` finds a win, and it saves the number promised. No other win saves
  more, and none saves as many in fewer turns.
- If you follow `best` and ask again each turn, you still save that number, and win just as soon.
- The solver finds the last panel from which you could still have reached par, and the best win from
  there.
- Until the game is won, the text for the bubble is the word exactly when its holder can speak.

**One chewing time.**
- Every game begins in a village that can be won, with or without `--chew`.
- With `--chew N`, every mouthful lasts exactly N turns, unless the game ends first.
- Changing a village's pace leaves its streets, its pot and its old woman alone, and is refused
  exactly when the village couldn't then be won. That the command does this to your seed's village,
  and then plays it or reports the refusal, is only tested.

**The driver.**
- If a piped game exits with 0, every move that it read was understood and allowed. That doesn't
  mean that you won, or that every line was read: it stops reading at `quit` or a win at par.

## What's checked on every run
Villages are drawn from the seed until one passes the builder's checks. That this search ends is
only tested, and it takes a fraction of a second.
- It's proved that a village which passes can be won, that its streets run both ways, and that the
  old woman lives in its first column, at least seven streets from the pot.
- The pot has more neighbours than there are spoons, no rush wins, and at least two messengers eat
  in the solver's answer. That these checks are right is only tested, on over a hundred seeds.
  The last two go by the seed's own chewing times, and needn't hold with `--chew`.

## What's only tested
Many tests compare the game with a separate, plain model, move by move, in small random villages
and in seeded ones.
- That the solver's list of moves is a shortest one.
- That ties between best wins go to the fewest moves, and then to the preferred move.
- Reading what you type, and that the driver passes it on to the game, refused lines and undo too.
- That a piped game stops at its first refused line, names it, and draws the turns before it.
- That the driver reads on after a loss or a win below par, and that undoing either leaves no trace
  in what's printed or drawn.
- The text map and the comic. Tests read seeded games back from both: the streets, chewing times,
  buried houses, full mouths, free spoons and who has the word.
- That the close-up shows villagers as the game left them, and that a win's has the score, a roof for
  each saved villager, an outline for each that it fell short by, and a cheer only at par.
- That the bubble hides no street, and no shape, line or lettering spoils a roof's label, a chewing
  badge, the bubble or a caption.
- That the arrow goes the way the word went, that each "Gulp" is beside whoever swallowed, and that
  nothing covers or cuts off the arrow's head or a "Gulp".
- That a street between two standing houses shows in the comic, unless both are chewing. Then their
  cheeks can hide it. A street from the pot shows through the porridge just when its villager is
  standing and isn't chewing, and porridge can hide any other. The text map shows a street until
  both of its ends are buried.
- The red mark: that it's on the solver's panel and no other, that typing its advice saves the game,
  and that it circles just those whom the advice names.
- The blue mark: that only a win below par has one, that it's on the panel that the search picked,
  that typing its advice keeps par in reach, and that it circles just those whom the advice names.
- That every seed keeps its village, and that the same seed and moves give the same comic.
- Reading `--chew`, that a wrong or refused N exits with 2 and saves no comic, and that the map and
  the comic show the pace.
