#!/bin/sh
# Runs the built program, $PROGRAM, in an empty folder.
set -eu

expect_text() {
  grep -qF -- "$1" out || { echo "expected '$1', but got: $(cat out)"; exit 1; }
}

key_after() {
  "$PROGRAM" --dots 8 solve "$@" > solved
  grep '^Key: ' solved
}

"$PROGRAM" solve > out
expect_text 'With perfect play, Blue wins.'

"$PROGRAM" solve --dots 8 > out
expect_text 'With perfect play, Blue wins.'

# Each dot here has two red links and no other, or two blue ones, so labeling has to break ties.
two_loops=$(key_after AB EF BC FG CD GH DA HE)
renamed=$(key_after HC AG CE GD EB DF BH FA)
[ "$two_loops" = "$renamed" ]

# These have the same numbers of links at every dot, but are one loop of eight and two of four.
one_ring=$(key_after AB BC CD DE EF FG GH HA)
two_rings=$(key_after AB BC CD DA EF FG GH HE)
[ "$one_ring" != "$two_rings" ]

# Whole games on the largest board end as the computer said that they would.
"$PROGRAM" --dots 8 --figure square play --computer both > out
expect_text 'With perfect play, Blue wins.'
expect_text 'Red completed the square'
[ "$(grep -o '\[r\]' out | wc -l)" -eq 8 ]  # The grid has each link twice.

# Red wins only a few games, and none of the named ones.
"$PROGRAM" --dots 8 --figure AB,AC,AD,EF,GH play --computer both > out
expect_text 'With perfect play, Red wins.'
expect_text 'Blue completed the figure'
[ "$(grep -o '\[b\]' out | wc -l)" -eq 10 ]

"$PROGRAM" --dots 8 --figure AB,AC,AD,AE,AF,AG,AH play --computer both > out
expect_text "With perfect play, it's a draw."
expect_text "Every link is colored, and nobody completed the figure. It's a draw."

printf 'AB\nAC\nAD\nBC\n' | "$PROGRAM" play --computer neither BD CD > out
expect_text 'Red completed the triangle AB AD BD and loses. Blue wins.'

# A review of a full board, for a figure that has as many places as any can.
full_game='EG CF AC AB FG FH CE BF CH BH BC DF AG CD DH EH DG EF DE AF AD BE GH AH BD AE CG BG'
"$PROGRAM" --dots 8 --figure CE,AD,CD,EH,BG,CF,AG review $full_game > out
expect_text '28. Blue BG: '
[ "$(grep -c ' A slip: ' out)" -eq 11 ]

# An undo can go back to before the position that the first layers were solved for.
printf 'undo 1\nhint\n' \
  | "$PROGRAM" --dots 8 --figure tetrahedron play AB CD EF GH AC BD EG FH AE BF CG DH > out
expect_text "Red's move: Try AB. With perfect play, it's a draw."

# On the largest board too, a move that's tried again gets the reply that `solve` names.
reply=$("$PROGRAM" --dots 8 --figure square solve AC | sed -n 's/^A best move: //p')
printf 'hint\nAC\nundo\nAC\n' | "$PROGRAM" --dots 8 --figure square play > out
[ "$(grep -c "Blue colors $reply\." out)" -eq 2 ]

# With every link on its list, the computer still leaves a review nothing to remark on.
"$PROGRAM" --dots 8 --figure square play --computer both --prefer "$full_game" > played
"$PROGRAM" --dots 8 --figure square review $(sed -n 's/.* colors \(..\)\./\1/p' played) > out
expect_text '1. Red EG: '
expect_text 'Red completed the square'
expect_text 'Nobody slipped.'
[ "$(grep -c 'Still safe' out)" -eq 0 ]

status=0
"$PROGRAM" solve AB AB 2> out || status=$?
[ "$status" -eq 2 ]
expect_text 'avoid: move 2 (AB): that link is already colored'

# Standard output is open only for reading here, so every write fails.
for command in --help 'play --help' solve play review figures; do
  status=0
  "$PROGRAM" $command < /dev/null 1< /dev/null 2> out || status=$?
  [ "$status" -eq 1 ] || { echo "'$command' couldn't write, and exited with $status"; exit 1; }
  expect_text 'avoid: "standard output"'
done
