#!/bin/sh
# Plays out the hardest games on eight dots.
# Usage: sh slow/largest.sh tmp/main
set -eu

program=$1

# The game has to end as the computer said that it would.
expect_game() {
  output=$("$program" --dots 8 --figure "$1" play --computer both)
  case $output in
    *"With perfect play, $2."*"$3.") echo "$1: $2" ;;
    *) echo "$1: expected that $2, but got: $output"; exit 1 ;;
  esac
}

for figure in pentagon hexagon diamond bowtie; do
  expect_game "$figure" 'Blue wins' 'and loses. Blue wins'
done

for figure in tetrahedron AB,BC,CD,DE,EF,FG,GH; do
  expect_game "$figure" "it's a draw" "It's a draw"
done
