#!/bin/sh
# Plays a whole session with the built program, $PROGRAM. It runs in an empty folder.
set -eu

expect_text() {
  grep -qF -- "$1" out || { echo "expected '$1', but got: $(cat out)"; exit 1; }
}

# Asking for every child in turn finishes the picking, whoever the captain takes.
printf '%s\n' 'season 7' 'name Mr Nobody' rankings 'route Ada, Mo' news draft \
  'Mr Nobody' Ada Ivo Gus Dev Priya Rafa Femi Sol Mo quit > in
"$PROGRAM" --seed 1 < in > out
expect_text 'Mr Nobody played in 3 of 15 matches'
expect_text 'The route of Ada and Mo'
expect_text 'has overtaken'
expect_text 'The sides are picked.'
expect_text 'All change, please.'

# There is a map before the picking, and one after each of the ten picks.
[ "$(grep -c ' Tomorrow$' out)" = 11 ]

# Color adds nothing but color.
"$PROGRAM" --seed 1 --color on < in | sed "s/$(printf '\033')\[[0-9;]*m//g" | diff - out
