#!/bin/sh
# Plays whole games through the built program, $PROGRAM. It runs in an empty folder.
set -eu

expect_text() {
  grep -qF -- "$2" "$1" || { echo "seed $seed: expected '$2' in $1"; exit 1; }
}

expect_svg() {
  python3 -c 'import sys, xml.etree.ElementTree as xml; xml.parse(sys.argv[1])' "$1"
}

for seed in $(seq 1 20) -9223372036854775808 9223372036854775807; do
  # What the solver prints wins in the driver, and both draw the same comic.
  "$PROGRAM" solve "$seed" --out solved.svg > plan 2> err
  "$PROGRAM" play "$seed" < plan > out 2> err
  expect_text out 'You win!'
  cmp solved.svg comic.svg
  expect_svg comic.svg

  # The best win reaches par, and has no mark.
  "$PROGRAM" best "$seed" --out best.svg > best 2> err
  "$PROGRAM" play "$seed" --out played.svg < best > out 2> err
  expect_text out "That's par!"
  cmp best.svg played.svg
  if grep -q 'Last chance' best.svg; then echo "seed $seed: a win at par is marked"; exit 1; fi
  expect_svg best.svg

  # Keeping quiet at the last moment loses, and that moment is the one that's marked.
  { sed '$d' plan; echo wait; } | "$PROGRAM" play "$seed" > out 2> err
  expect_text out 'You lose.'
  expect_text out "Rescue was last possible in panel $(($(wc -l < plan) - 1))."
  expect_text comic.svg 'Last chance! Next: tell pot'
  expect_svg comic.svg

  # Turns that are undone and played again leave no trace in that comic.
  { sed '$d' plan | awk '{ print; print "undo"; print }'; echo wait; } |
    "$PROGRAM" play "$seed" --out dithered.svg > out 2> err
  cmp dithered.svg comic.svg

  # Nor does the loss, once it's undone.
  { sed '$d' plan; printf 'wait\nundo\ntell pot\n'; } |
    "$PROGRAM" play "$seed" --out rescued.svg > out 2> err
  cmp rescued.svg solved.svg

  # A refused line stops the game there, and leaves the comic as quitting would.
  sed '3i quit' plan | "$PROGRAM" play "$seed" --out quit.svg > out 2> err
  status=0
  sed '3i eat pot' plan | "$PROGRAM" play "$seed" --out refused.svg > out 2> err || status=$?
  [ "$status" = 1 ] || { echo "seed $seed: exited with $status after a refused line"; exit 1; }
  expect_text err 'stopped at line 3'
  cmp refused.svg quit.svg
done

# A game has no last turn, since whoever has the word can go on eating beside the pot.
seed=3
{
  "$PROGRAM" solve "$seed" --out solved.svg 2> err | sed '$d'
  for _ in $(seq 1 100); do printf 'eat L, wait\nwait\n'; done
  echo 'tell pot'
} > plan
"$PROGRAM" play "$seed" < plan > out 2> err
expect_text out 'Turn 207: Lutz tells the pot.'
expect_text out 'Par was last possible in panel 2.'
expect_svg comic.svg

# At each pace, what a search prints wins in the driver, and both draw the same comic. Village 859
# takes 17 turns at the slowest.
for seed in 3 8 859; do
  for time in 2 3 4; do
    for search in solve best; do
      "$PROGRAM" --chew "$time" "$search" "$seed" --out found.svg > plan 2> err
      "$PROGRAM" play "$seed" --chew "$time" < plan > out 2> err
      expect_text out 'You win!'
      cmp found.svg comic.svg
    done

    expect_text out "That's par!"
    expect_text comic.svg "Village $seed. Everyone chews for $time turns."
    expect_svg comic.svg
  done
done

# Every seed keeps its village. The checksum guards that for twenty seeds, along with the driver's
# answers and the comic of each. Change it only when the words or the drawing are meant to change, and
# then check first that the maps haven't.
for seed in $(seq 1 20); do
  printf 'hint\nbest\nsolve\n' | "$PROGRAM" play "$seed" 2> err
  cat comic.svg
done > usual
[ "$(cksum < usual)" = '2896571796 31104604' ] || { echo "a village, answer or comic has changed"; exit 1; }
