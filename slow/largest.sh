#!/bin/sh
# Plays out and reviews the hardest games on eight dots.
# Usage: sh slow/largest.sh tmp/main
set -eu

program=$1

# The game has to end as the computer said that it would.
expect_game() {
  output=$("$program" --dots 8 --figure "$1" play --computer both)
  case $output in
    *"With perfect play, $2."*"$3.") echo "$1: $2" ;;
    *) echo "$1: expected that $2, but got: $output"; exit 1 ;;
  esac
}

for figure in pentagon hexagon diamond bowtie; do
  expect_game "$figure" 'Blue wins' 'and loses. Blue wins'
done

for figure in tetrahedron AB,BC,CD,DE,EF,FG,GH; do
  expect_game "$figure" "it's a draw" "It's a draw"
done

# These were the slowest of 1,600 random games to review. Each has to take under two seconds.
expect_quick_review() {
  figure=$1
  shift
  output=$(timeout 2 "$program" --dots 8 --figure "$figure" review "$@") \
    || { echo "$figure: the review failed, or was too slow"; exit 1; }
  echo "$figure: $(echo "$output" | tail -n 1)"
}

expect_quick_review DH,DG,AD,BH,AE,GH,CE \
  AC DG AB BF AD GH CH FH BC CD CE BG FG DE BD AG AH AF EH EF AE CF BH EG
expect_quick_review EG,CE,BC,AB,CG,AG,DG,EF,FH \
  DH AB BD CD FG GH EH EF DF CF BE AD BG CH CE FH AF BF AH CG DG AC EG

# With the layers that were solved for move 12, this hint would take 4 s and not 0.1 s.
printf 'undo 1\nhint\n' \
  | timeout 1 "$program" --dots 8 --figure tetrahedron play AB CD EF GH AC BD EG FH AE BF CG DH \
  | grep 'Try AB' || { echo "the hint after an undo was wrong, or too slow"; exit 1; }

# Trying a list needs new layers after a long undo too.
printf 'undo 1\n' \
  | timeout 1 "$program" --dots 8 --figure tetrahedron play --computer red --prefer CE,BH \
    AB CD EF GH AC BD EG FH AE BF CG DH \
  | grep -A 1 'Took back' | grep 'Red colors CE' \
  || { echo "the listed move after an undo was wrong, or too slow"; exit 1; }

# A whole game takes under a second, so each move does, and each is the link that `solve` names.
expect_chosen_links() {
  game=$(timeout 1 "$program" --dots 8 --figure "$1" play --computer both) \
    || { echo "$1: the game failed, or was too slow"; exit 1; }
  moves=
  for link in $(echo "$game" | sed -n 's/.* colors \(..\)\./\1/p'); do
    for command in solve 'solve --every-move'; do
      "$program" --dots 8 --figure "$1" $command $moves | grep -qx "A best move: $link" \
        || { echo "$1: after$moves, '$command' doesn't name $link"; exit 1; }
    done
    moves="$moves $link"
  done
  echo "$1:$moves"
}

# The last had the longest wait in 3,400 random sessions.
for figure in square hexagon bowtie tetrahedron AB,AC,AD,EF,GH FH,DG,AF,GH,AC,AB,BH,EF,CD,AG; do
  expect_chosen_links "$figure"
done
