# Reviews

## 2027-01-07, after `--chew`
No bug found.

### For the owner to decide
README.md or NOTES.md names each of these, and each could hurt a player.
1. **A favourite village often can't be replayed at another pace.** `play 1 --chew 4` prints
   "village 1 can't be won with --chew 4" and exits with 2, as for a wrong command line, though the
   ticket allows that N. Of 205 seeds, 7 were refused with N = 2, 28 with 3 and 57 with 4, and village
   766 is refused with all three. A separate search agrees that none of them can be won. Should they
   be refused, get other streets, or be played with a warning?
2. **A saved comic, or a file of moves, is replaced without warning.** After `best 3`, the typo in
   `echo oops | mouthful play 3` exits with 1, and still replaces the finished comic.svg with just the
   opening. `play` at a keyboard replaces it before the first move. `play 3 --out plan < plan`
   replaces the moves with their comic. Should a game with no turns, or the input's own file, be spared?
3. **Exit code 0 doesn't mean that every piped line was read.** The moves of `best 3`, followed by
   `gibberish`, exit with 0 and no remark, since nothing is read after a win at par. After a win below
   par, the same line exits with 1. Should lines that are left over be reported?

### What was tried
- **Rules and advice,** against a separate model with an exhaustive search, on seeds 0 to 199, -1, 766,
  859 and both 64-bit extremes, with no `--chew` and with each N. Par, refusals, `solve` and `best`
  agreed, ties included. So did `hint`, `best`, the score and both marks in 1,456 random games with
  undo and orders on lines of their own.
- **Speed.** `best` on 6,000 more seeds, at mixed paces, never panicked or took over 0.4 s. A game of
  about 1,000 turns took 1 s, and its comic 108 MB.
- **The comic.** Four were looked at in a browser, and the tests' reader was run on best, greedy, lost
  and wandering games of about 900 new seeds, at mixed paces. It objected once, to a loss in village
  1882 with `--chew 3`, where 19 units of a street to the pot show and it asks for 20. The street can
  be seen in the browser.
- **The command line.** `--chew` missing, repeated, joined by `=`, out of range and in each position,
  with negative and oversized seeds.
- **Input.** CRLF, a byte order mark, tabs, NUL, invalid UTF-8, escape codes, a 300 MB line, no last
  newline, a repeated order, moves after the end, and a game at a terminal.
- **Files.** A link, a dangling link, a folder, a missing folder, a full or closed output, unreadable
  input, and `best` piped into `play` with the same `--out`.

## 2027-01-07, a second look
No bug found. This review looked where the one above didn't, and its three questions are still open.

### For the owner to decide
1. **A mark can nearly hide the street that its advice needs.** In `play 3109`, type these turns, one
   to a line: `eat R, wait` / `tell B` / `eat P, tell C` / `eat R, tell I` / `tell O` / `tell V` /
   `eat R, tell W` / `tell X` / `eat W, wait` / `eat R, wait` / `eat W, wait` / `tell W` /
   `eat W, wait`. In panel 12, the rescue goes from X to R, and a "Gulp" and two circles leave only a
   stub of that street. It does still show, as README.md says, and only 6 of 36,214 streets came
   close to that. Should a "Gulp" keep off the streets of a marked panel?
2. **At a keyboard, one failed save ends the game.** Begin `play 3 --out k/c.svg`, remove the folder k,
   and play a turn. The program gives the reason and exits with 1, as NOTES.md allows, and the moves
   have to be typed again. Should it warn and read on?

### What was tried
- **The driver's words.** Captions, endings, who can be told, who is chewing, who is about to be buried
  and free spoons all agreed with a separate model, over 6,035 turns of 734 games at mixed paces. The
  games were picked to crowd eaters around the word. About twenty lines that look like moves, such as
  `eat L L`, `eat L and Q` and telling oneself, were refused.
- **What a browser paints.** Those games' comics are well-formed XML, and Chromium was asked what lies
  on top in their 6,769 turn panels. Nothing covered a "Gulp", a badge, a caption, a banner or the
  bubble's lettering. At most one of 12 points on an arrow's head was missed, and 3 of 16 on a roof's
  label, which could still be read. Every street that should show beside an eater, the word or the
  pot did. About thirty panels were also looked at, including the end of a 307-turn game.
- **Without `--chew`,** against a build from before that ticket. `solve`, `best` and a random game with
  advice and undo gave the same output and comic, byte for byte, on 400 seeds, half of them drawn from
  all 64 bits.
- **Stalling.** Each of 545 villages lets a game go on for ever. Stalling for 40 turns and then losing
  took at most 0.3 s, as did `best`, `hint` and `solve` in the six with the most positions.
- **The keyboard.** Ctrl-C, Ctrl-D in mid-line, a hang-up, stopping and resuming, a resize, a paste with
  a typo in it, output through a pipe, and the comic deleted during a game. The comic had every
  finished turn each time.
- **Files and seeds.** Twelve runs saving one file at once left one whole comic. Also a private file, a
  hard link, a named pipe (refused), /dev/null, /dev/stdout, names that are empty, 255 bytes long or
  not UTF-8, and seeds such as `003`, `+3` and `0x10`.
