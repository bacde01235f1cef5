# Notes

## Open questions
None.

## Rules that must always hold
1. I can follow every line from top to bottom, through every crossing, even without color.
2. Each match has one interchange, where I am bunched with my teammates and with nobody else.
3. The friend plays for at most one side in a match.
4. The friend appears only where that brings the prediction closer to the real score.
5. Given the children's ratings, no other strength or appearances would explain the upsets better.
6. When we pick sides we take turns, nobody is picked twice, and nobody is left out.
7. A line that is refused changes nothing, in the session or the book, and a slip never ends the
   session.
8. An 80-column window cuts no line of an ordinary class. With up to 30 children, the friend and 200
   matches, the track of every map, route and draft fits, however the sides are split.
9. After the first match, no result adds a child without telling me.
10. In a made-up season, the dotted line is with the three smallest when they beat everyone.
11. The same results give the same ratings and friend, whether they were typed or made up.
12. Once I have seen a change's reply, reopening the book gives exactly the same matches, friend and
    fixture, whatever the names.
13. If the program is killed while saving, the book is whole, from before or after that change.
14. Picking the friend is never evidence: a scored fixture gives the same map as typing that result.
15. After a rename, the map and the rankings are what I'd get from the same results, in the same
    order, with the right name all along.
16. `undo` after a rename gives back exactly the matches and fixture that I had, even if two lines
    were joined.
17. No reply advises me to clear my book, and `clear` warns me whenever the book loses matches.
18. If a book opens, every match line in it is on record, whatever its line endings.
19. When the only match is won or drawn by a side that was two or more children short, the dotted
    line is with them.
20. The label at the top of a line tells me its badge: the last thing in it if that's one character
    in brackets, or else its initial.

## Other rules
- A score may be written `3-1`, `3 - 1` or `3:1`, and goals have to fit in 32 bits.
- A name starts with a letter, ignores case and keeps its first spelling. In a list of names,
  `and`, `&` and `vs` separate them too, so no name can have those or a comma, even the friend's.
- `V` is an initial, except between a route's two names, or as a small `v` straight after a score.
- A child can't be listed twice in a match, or share a name with the friend, who is "Somebody"
  until named. But `name` accepts the name of a child who is only in the fixture. `score` then
  refuses that child as imaginary, unless they are renamed or listed after `without`.
- Names are never confirmed. New ones aren't listed for the only match on record, as after `clear`,
  or for a made-up season.
- A missed comma is the last thing that a result is refused for, and the first such name is quoted.
  A known name is never refused or split for it. One known name twice over, as in `Jo Jo`, counts as
  a missed comma, but the friend's name beside a child's doesn't.
- A number gives the same season whatever the friend is called, except that a child who would have
  the friend's name is given another.
- A command outranks a score, so `Add Ben 1-0 Cy` leaves out a child called Add, and
  `Name Ben 1-0 Cy` renames the friend. Begin such a result with `match`. In a draft, the name of
  someone who is waiting picks them, even if it is also a command.
- The prediction is the goal difference, to a tenth of a goal, so 3-1 and 7-5 are the same result.
- The friend plays only in upsets, so a favorite who wins by far too many is left unexplained.
- The same matches always give the same answer, but a new one can change what an earlier one meant.
- When the same sides, give or take a quarter of the children, have had different results, the odd
  one out is the likelier upset, unless the usual winners were outnumbered. On an even record the
  season's first match is trusted, if those matches are at least half of the season.
- The friend stays out of an upset that is at most half the friend's strength.
- Without an upset there is no dotted line, and the friend can't be ranked or picked.
- Equal ratings share a rank. Pulling ahead from level counts as overtaking, and a child's first
  match doesn't. Earlier ratings leave out the friend's goals, as they are known now.
- Inside an interchange a line shows its badge. No two lines share one, until a crowd of over 35
  runs out and shares `●`. A name that ends with one character in round brackets always has its
  badge added, even as in `Sam (S) (S)`. A letter with its accents is one character.
- A map fits the terminal's width as it's drawn, or 80 columns in a pipe. A caption that doesn't
  fit becomes a footnote, and a map whose lines don't fit says how wide a window it needs.
- The track's width depends only on the number of lines. Names of up to 16 columns stay beside it in
  a window of 28 columns and two more for each line, which is up to 26 lines in 80 columns.
  Where a name, or a word of one, fills its row, the comma or full stop that would follow it is left
  off. A full stop that is part of the name never is.
- You pick first, and get any odd one out. Each pick redraws the map from the last match on, and
  `map` draws all of it. The matches can't be changed meanwhile, and that is the first thing that
  `score`, `season` or `rename` is refused for.
- The captain takes whoever seems best, with a secret opinion of the friend that changes with each
  draft. The captain's glances warn you, but may be false alarms.
- The friend turns up tomorrow as often as in the season. Tomorrow's score is imagined, and isn't
  recorded.
- A draft that is canceled, or leaves a side with no child, leaves any earlier fixture as it was.
- `clear` drops a fixture even when there are no matches.
- After `without` or `rename`, a name with spaces stays whole if it's known or in the fixture.
- An absentee who is listed twice is refused, once all of them have been found in the fixture.
- A fixture's children needn't be known. `score` treats them as a typed result would, so it can
  announce a new name or refuse a missed comma.
- `rename` won't join two children who are in the same match, or both in the fixture, and says which
  match is the first. Nor will it give a child the friend's name, or one that no result could have,
  such as `Agent 47 Smith`. Any of those would leave a book that doesn't open.
- `rename` refuses a new name that is just other known names in a row, as a missed comma. The name
  that is being replaced doesn't count, so Mary can become Mary Jane even though there is a Jane.
- A rename's first name is looked for before its second is judged, and a missed comma comes last.
- A join leaves the second child's own entries spelled as they were, so the map has whichever
  spelling comes first. A second name that is only in the fixture isn't known, so no join is
  announced.
- A command that `undo` could take back is a change, even if it gives the same name or sides again.
- If a draft's last pick can't be saved, just that pick is refused, and the draft goes on.
- The book has been changed elsewhere if its bytes aren't the ones last read or saved. Deleting it
  counts, and so does making one that was missing.
- If the disk reports a failure once the new book is already in place, the change counts as saved.
- The book is UTF-8, with or without a byte-order mark, and the first word of a line ignores case.
  A match with the friend in it is a bad line, and so is a fixture with a name that no result could
  have, such as `Agent 47 Smith`.
- In the book, a form feed or the like before a line's first word or after its last is just a space.
