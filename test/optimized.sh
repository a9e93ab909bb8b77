#!/bin/sh
# $PROGRAM is a development build, which has no vector instructions. This makes the builds that
# people run, with and without AVX-512, and checks that they print just what $PROGRAM does.
set -eu

project=$(dirname "$0")/..
cp -R "$project/package.stet" "$project/src" .
stet build -o wide
stet build --no-avx512 -o narrow

expect_same() {
  "$PROGRAM" "$@" > expected
  for build in wide narrow; do
    "./$build" "$@" | diff expected - || { echo "the $build build differs for: $*"; exit 1; }
  done
}

expect_same solve --every-move AB CD AC
expect_same --dots 7 --figure diamond play --computer both
expect_same --dots 8 --figure hexagon solve --every-move AB CD AC BE
expect_same --dots 8 --figure square review AC EG AF AG BE DH FH CF DG EF FG EH CD BD
expect_same --dots 8 --figure tetrahedron play --computer both
expect_same --dots 8 --figure AB,AC,AD,EF,GH play --computer both
