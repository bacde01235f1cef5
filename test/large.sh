#!/bin/sh
# Runs each chart on two school years of eleven-a-side in a class of 30, plus the highest score.
set -eu

awk 'BEGIN {
  for (day = 0; day < 400; day++) {
    stride = 7 + 6 * (day % 3)
    for (place = 0; place < 22; place++) {
      if (place == 11) printf "%d-%d ", day * day % 7, day % 11
      printf "Kid%d ", (day + place * stride) % 30
    }
    print ""
  }
}' > in
printf '%s\n' map 'Kid1 4294967295-0 Kid2 Kid3' rankings 'route Kid1 Kid2' 'news all' draft Kid1 >> in
"$PROGRAM" < in > out

grep -q 'Match 400, ' out
grep -q 'of 401 matches' out
grep -q 'As rivals: Kid1 won' out
grep -q 'The captain picks' out

# The same results, saved one at a time, give the same map once the book has been reopened.
head -n 400 in | "$PROGRAM" --book term.txt > saved
sed -n '1,/^Change here/p' out > typed
echo map | "$PROGRAM" --book term.txt | sed '1,/^Book: 400 matches on record/d' | sed '1d;$d' >> saved
sed '/^Book: 0 matches on record/d' saved | diff - typed

# With a slip in every other match, one rename gives the same book again.
awk 'NR % 2 { sub(/Kid7/, "Kdi7") } { print }' term.txt > slips.txt
echo 'rename Kdi7 Kid7' | "$PROGRAM" --book slips.txt > out
grep -q 'The two lines are joined' out
cmp slips.txt term.txt
