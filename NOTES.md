# Notes

## Open questions
None.

## Rules that must always hold
1. I can follow every line from top to bottom, through every crossing, even without color.
2. Each match has one interchange, where I am bunched with my teammates and with nobody else.
3. The label at the top of a line tells me its badge: the last thing in it if that's one character
   in brackets, or else its initial.
4. An 80-column window cuts no line of an ordinary class. With up to 30 children, the friend and 200
   matches, the track of every map, route and draft fits, however the sides are split.
5. The friend plays for at most one side in a match, and only where that brings the prediction
   closer to the real score.
6. Given the children's ratings, no other strength or appearances would explain the upsets better.
7. The dotted line is with the three smallest when they beat everyone in a made-up season, and with
   a side that wins or draws the only match from two or more children short.
8. The same results in the same order give the same ratings, friend and map, whether they were
   typed, made up, scored from a fixture or mended by a rename. Picking the friend is never
   evidence.
9. When we pick sides we take turns, nobody is picked twice, and nobody is left out.
10. A line that is refused changes nothing, in the session or the book, and a slip never ends the
    session.
11. After the first match, no result adds a child without telling me.
12. `undo` after a rename gives back exactly the matches and fixture that I had, even if two lines
    were joined.
13. Once I have seen a change's reply, reopening the book gives exactly the same matches, friend and
    fixture, whatever the names. If the program is killed while saving, the book is whole, from
    before or after that change.
14. If a book opens, every match line in it is on record, whatever its line endings.
15. No reply advises me to clear my book, and `clear` warns me whenever the book loses matches.

## Other rules
### Results and names
- A score may be written `3-1`, `3 - 1` or `3:1`, and goals have to fit in 32 bits.
- A name starts with a letter, ignores case and keeps its first spelling. In a list of names,
  `and`, `&` and `vs` separate them too, so no name can have those or a comma, even the friend's.
- `V` is an initial, except between a route's two names, or as a small `v` straight after a score.
- A command outranks a score, so `Add Ben 1-0 Cy` leaves out a child called Add, and
  `Name Ben 1-0 Cy` renames the friend. Begin such a result with `match`. In a draft, the name of
  someone who is waiting picks them, even if it is also a command.
- A child can't be listed twice in a match, or share a name with the friend, who is "Somebody"
  until named. But `name` accepts the name of a child who is only in the fixture. `score` then
  refuses that child as imaginary, unless they are renamed or listed after `without`.
- New names are listed in the order typed, and never confirmed. They aren't listed for the only
  match on record, as after `clear`, or for a made-up season.
- A missed comma is the last thing that a result, `score` or `rename` is refused for, and the first
  such name is quoted. A known name is never refused or split for it. `Jo Jo` counts if Jo is known,
  but the friend's name beside a child's doesn't. Nor does the name that a rename replaces, so Mary
  can become Mary Jane even though there is a Jane.
- After `without` or `rename`, names are listed as in a result, and one with spaces stays whole if
  it's known or in the fixture.
- `rename` looks for its first name before it judges the second, and writes the second as typed, so
  `rename ben Ben` mends a capital. It won't rename the friend, or give a child the friend's name or
  one that no result could have, such as `Agent 47 Smith`.
- A join is announced only if the second name is known, and a refused one names the first match that
  has both children. The second child's own entries keep their spelling, so the map has whichever
  spelling comes first.
- A number gives the same season whatever the friend is called, except that a child who would have
  the friend's name is given another.

### The friend and the charts
- The prediction is the goal difference, to a tenth of a goal, so 3-1 and 7-5 are the same result.
- When the same sides, give or take a quarter of the children, have had different results, the odd
  one out is the likelier upset, unless the usual winners were outnumbered. On an even record the
  season's first match is trusted, if those matches are at least half of the season.
- Without an upset there is no dotted line, and the friend can't be ranked or picked.
- Equal ratings share a rank. Pulling ahead from level counts as overtaking, and a child's first
  match doesn't. Earlier ratings leave out the friend's goals, as they are now understood.
- No two lines share a badge, until a crowd of over 35 runs out and shares `●`. A name that ends
  with one character in round brackets always has its badge added, even as in `Sam (S) (S)`. A
  letter with its accents is one character.
- A map fits the terminal's width as it's drawn, or 80 columns in a pipe. A caption that doesn't
  fit becomes a footnote, and a map whose lines don't fit says how wide a window it needs.
- The track's width depends only on the number of lines. Names of up to 16 columns stay beside it in
  a window of 28 columns and two more for each line, which is up to 26 lines in 80 columns.
  Where a name, or a word of one, fills its row, the comma or full stop that would follow it is left
  off. A full stop that is part of the name never is.

### The draft and the fixture
- You get any odd one out. Each pick redraws the map from the last match on, and `map` draws all of
  it. The matches can't be changed meanwhile, and that is the first thing that `score`, `season` or
  `rename` is refused for.
- The captain takes whoever seems best, with a secret opinion of the friend that changes with each
  draft. The captain's glances warn you, but may be false alarms.
- The fixture has each side in the order picked. A draft that is canceled, or leaves a side with no
  child, leaves any earlier fixture as it was. `clear` drops a fixture even with no matches.
- A fixture's children needn't be known, so `score` can announce a new name. An absentee who is
  listed twice is refused, once all of them have been found in the fixture.

### The book
- `undo` is a change, and so is any command that it could take back, even one that gives the same
  name or sides again. A missing book is made at the first change, but its folder has to be there.
- If a draft's last pick can't be saved, just that pick is refused, and the draft goes on.
- The book has been changed elsewhere if its bytes aren't the ones last read or saved. Deleting it
  counts, and so does making one that was missing. Two windows take turns to save.
- The book is UTF-8, with or without a byte-order mark, and the first word of a line ignores case.
  `friend` and `fixture` can come anywhere, once at most.
- A line can end with LF, CR LF or CR, in any mixture. The next save writes LF, and drops any blank
  lines. Any other line break, such as a form feed or U+2028, is a space at either end of a line,
  and makes the line bad if it's between words.
- In a match, a name that ends like a score needs a comma after it, as in `match Agent 47, 3-1 Ben`.
  A name whose first word is a small `v` needs `vs` before it if it comes straight after the score.
- A match with the friend in it is a bad line, and so is a fixture with a name that no result could
  have. A bad line or an unreadable book gives exit status 2 and the reason, and is left untouched.
