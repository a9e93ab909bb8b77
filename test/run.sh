#!/bin/sh
# Runs the built program, $PROGRAM, in an empty folder.
set -eu

expect_text() {
  grep -qF -- "$1" out || { echo "expected '$1', but got: $(cat out)"; exit 1; }
}

"$PROGRAM" solve > out
expect_text 'With perfect play, Blue wins.'

"$PROGRAM" solve --dots 8 > out
expect_text 'With perfect play, Blue wins.'
