#!/bin/sh
# Plays a short session with the built program, $PROGRAM. It runs in an empty folder.
set -eu

expect_text() {
  grep -qF -- "$1" out || { echo "expected '$1', but got: $(cat out)"; exit 1; }
}

printf '%s\n' 'Ada Ben 3-1 Cy Dev' quit | "$PROGRAM" > out
expect_text 'Match 1: Ada, Ben 3-1 Cy, Dev'
expect_text 'All change, please.'
