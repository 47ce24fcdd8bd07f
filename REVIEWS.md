# Reviews

## 2027-01-07, after `--chew`
No bug found.

### For the owner to decide
README.md or NOTES.md names each of these, and each could hurt a player.
1. **A favourite village often can't be replayed at another pace.** `play 1 --chew 4` prints
   "village 1 can't be won with --chew 4" and exits with 2, as for a wrong command line, though the
   ticket allows that N. Of 205 seeds, 7 were refused with N = 2, 28 with 3 and 57 with 4, and village
   766 is refused with all three. A separate search agrees that none of them can be won. Should they
   be refused, get other streets, or be played with a warning?
2. **A saved comic, or a file of moves, is replaced without warning.** After `best 3`, the typo in
   `echo oops | mouthful play 3` exits with 1, and still replaces the finished comic.svg with just the
   opening. `play` at a keyboard replaces it before the first move. `play 3 --out plan < plan`
   replaces the moves with their comic. Should a game with no turns, or the input's own file, be spared?
3. **Exit code 0 doesn't mean that every piped line was read.** The moves of `best 3`, followed by
   `gibberish`, exit with 0 and no remark, since nothing is read after a win at par. After a win below
   par, the same line exits with 1. Should lines that are left over be reported?

### What was tried
- **Rules and advice,** against a separate model with an exhaustive search, on seeds 0 to 199, -1, 766,
  859 and both 64-bit extremes, with no `--chew` and with each N. Par, refusals, `solve` and `best`
  agreed, ties included. So did `hint`, `best`, the score and both marks in 1,456 random games with
  undo and orders on lines of their own.
- **Speed.** `best` on 6,000 more seeds, at mixed paces, never panicked or took over 0.4 s. A game of
  about 1,000 turns took 1 s, and its comic 108 MB.
- **The comic.** Four were looked at in a browser, and the tests' reader was run on best, greedy, lost
  and wandering games of about 900 new seeds, at mixed paces. It objected once, to a loss in village
  1882 with `--chew 3`, where 19 units of a street to the pot show and it asks for 20. The street can
  be seen in the browser.
- **The command line.** `--chew` missing, repeated, joined by `=`, out of range and in each position,
  with negative and oversized seeds.
- **Input.** CRLF, a byte order mark, tabs, NUL, invalid UTF-8, escape codes, a 300 MB line, no last
  newline, a repeated order, moves after the end, and a game at a terminal.
- **Files.** A link, a dangling link, a folder, a missing folder, a full or closed output, unreadable
  input, and `best` piped into `play` with the same `--out`.
