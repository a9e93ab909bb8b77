#!/bin/sh
# Runs the math circle's survey of eight dots through the built program. The answers are
# those that a search to the end of each game gave, before there were solved layers.
# Usage: sh slow/survey.sh tmp/main
set -eu

program=$1
out=$(mktemp)
trap 'rm -f "$out"' EXIT

expect_text() {
  grep -qF -- "$1" "$out" || { echo "$figure: expected '$1', but got: $(cat "$out")"; exit 1; }
}

ask() { "$program" --dots 8 --figure "$figure" "$@" > "$out"; }

# A whole game has to end as the computer said that it would.
expect_result() {
  ask solve
  expect_text "With perfect play, $1."
  expect_text "A best move: $2"
  ask play --computer both
  expect_text "$3"
}

for figure in triangle square pentagon hexagon path claw diamond bowtie \
  AB,BC,CD,DA,CE,DE AB,BC,CA,DE,EF,FD AB,BC,CD,DE,EF,FG AB,BC,CD,DE,EF,FG,GA; do
  expect_result 'Blue wins' AB 'and loses. Blue wins.'
done

for figure in tetrahedron AB,BC,CA,CD,DE,EF,FG,BH; do
  expect_result "it's a draw" AB "It's a draw."
done

for figure in pentagon bowtie; do
  ask solve --every-move AB AC
  expect_text 'Moves that lose: AD AE AF AG AH BC BD BE BF BG BH CD CE CF CG CH DE DF DG DH EF EG EH FG FH GH'
done

# The number of cores changes nothing.
figure=tetrahedron
ask play --computer both
STET_CORES=1 "$program" --dots 8 --figure "$figure" play --computer both | cmp - "$out"
