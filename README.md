# The Invisible Player's Line

Charts playground matches as a transit map, and works out which side an imaginary friend must have
played on to explain the upsets. Then you pick tomorrow's sides against a computer captain.

    stet build
    tmp/main                   # nothing is saved
    tmp/main --book term.txt   # the season is kept in term.txt

Type `season` for a made-up season, or type your own results:

    Ada, Ben, Cy 0-6 Dev, Eli, Fay
    Ada, Dev, Eli 4-2 Ben, Cy, Fay
    Ada, Ben, Cy 4-1 Dev, Eli, Fay
    name Mr Nobody
    map

```
   ╭┄┄┄┄┄┄┄┄┄┄┄┄┄┄┄┄┄┄┄┄┄ Mr Nobody (?)
   ┆   ╭───────────────── Cy
   ┆   │ ╭─────────────── Ben
   ┆   │ │ ╭───────────── Ada
   ┆   │ │ │   ╭───────── Dev
   ┆   │ │ │   │ ╭─────── Eli
   ┆   │ │ │   │ │ ╭───── Fay
   ┆  ╔╧═╧═╧═══╧═╧═╧╗     Match 1, Bike Sheds
   ┆  ║C B A v D E F║     0  Ada, Ben, Cy
   ┆  ╚╤═╤═╤═══╤═╤═╤╝     6  Dev, Eli, Fay
   ┆   │ ╰─┼─╮ │ │ │
   ┆   │ ╭─┼─┼─╯ │ │
   ┆   │ │ │ ╰─╮ │ │
   ┆   ╰─┼─┼─╮ │ │ │
   ┆   ╭─┼─┼─┼─┼─╯ │
   ┆   │ │ │ ╰─┼─╮ │
   ┆  ╔╧═╧═╧═══╧═╧═╧╗     Match 2, Wet Paint
   ┆  ║E D A v B C F║     4  Ada, Dev, Eli
   ┆  ╚╤═╤═╤═══╤═╤═╤╝     2  Ben, Cy, Fay
   ╰┄╮ │ │ │   │ │ │
     ┆ │ ╰─┼─╮ │ │ │
     ┆ │ ╭─┼─┼─╯ │ │
     ┆ │ │ │ ╰─╮ │ │
     ┆ ╰─┼─┼─╮ │ │ │
     ┆ ╭─┼─┼─┼─┼─╯ │
     ┆ │ │ │ ╰─┼─╮ │
    ╔╧═╧═╧═╧═══╧═╧═╧╗     Match 3, Lost Property
    ║? C B A v D E F║     4  Ada, Ben, Cy
    ╚╤═╤═╤═╤═══╤═╤═╤╝     1  Dev, Eli, Fay
     ┆ │ │ │   │ │ │      UPSET: winners should have lost by 5.2.
     ┆ │ │ │   │ │ │      With Mr Nobody, they'd have won by 3.0.
     ┆ │ │ │   │ │ │
     ╰┄┼┄┼┄┼┄┄┄┼┄┼┄┼┄┄┄┄┄ 1. Mr Nobody, worth 8.2
       │ │ │   ╰─┼─┼───── 2. Dev, worth 1.9
       │ │ │     ╰─┼───── 2. Eli, worth 1.9
       │ │ │       ╰───── 4. Fay, worth 1.8
       │ │ ╰───────────── 5. Ada, worth 0.2
       │ ╰─────────────── 6. Ben, worth 0.1
       ╰───────────────── 6. Cy, worth 0.1
```

Follow a line downward, and go straight on at each `┼`. The dotted line is the friend's. Inside an
interchange a line shows its badge, which the label at its top gives: the last thing in it if that's
one character in brackets, or else its initial. So `Sam (B) (S)` is Sam (B), shown as S.

| Type | To |
|-|-|
| `Ada, Ben 3-1 Cy, Dev` | record a match. In a line with no commas, each new word is a child |
| `season` or `season 7` | replace the matches with a made-up season. A number repeats one |
| `map` | draw the map |
| `name Mr Nobody` | name the friend |
| `rankings` | see what everyone is worth |
| `route Ada, Mr Nobody` | draw a head-to-head route |
| `news`, `news 3` or `news all` | hear who overtook whom in the last five matches, in one, or in all |
| `draft` | pick tomorrow's sides. Then type a name for each pick, or `cancel` |
| `fixture`, `cancel` | see the sides that were picked, or drop them |
| `score 3-1` or `score 3-1 without Ada, Ben` | record the fixture's real score, yours first, leaving out anyone who was away |
| `matches`, `remove 3`, `clear`, `undo` | list and correct the results |
| `rename Bne, Ben` | mend a child's name in every match and the fixture |
| `help`, `quit` | see the commands, or leave |

A child is *known* while they are in a match on record. After the first match, the reply to a result
lists any names that weren't known, so that you can `undo` a slip such as `Bne`. A new name that is
just known names in a row is refused as a missed comma. So once Mary and Jane are known, a new Mary
Jane has to be written Mary-Jane.

`news` retells the past as it's now understood. A later match can change what an earlier one meant,
so it may not announce an overtaking that the rankings showed at the time.

Lines are colored on a terminal unless `NO_COLOR` is set, and `--color on` or `--color off`
overrides that. `--seed 1` repeats the same luck.

## Renaming a child
If it's too late to `undo` a slip, `rename Bne, Ben` puts the second name, spelled as you type it,
wherever the first is in the matches and the fixture. The two are listed as in a result, and the
first ignores case, so `rename ben Ben` mends a capital. If the second is another known child's, the
two lines are joined, and the reply says so. One `undo` takes all of it back.

Two children who are in the same match, or both in the fixture, can't be joined. A child can't take
the friend's name, and the friend is renamed with `name`. Nobody can be renamed during a draft.

## The fixture
A finished draft's sides become the fixture, without the friend, unless that leaves a side with no
child. The imagined score isn't recorded. `score` records the real one, just as if you had typed the
result, and drops the fixture. `cancel`, `clear` and `season` drop it too, and a later draft replaces
it. One `undo` takes back the whole of any of those.

## The book
With `--book term.txt`, every change is saved before its reply, including `undo`. An unfinished
draft isn't saved, and nor is what `undo` could take back. A missing book is made at the first
change, but its folder has to be there. While the book has matches, `season` is refused, so to try
one, start without `--book`.

**`clear` empties the book too, and no copy is kept.** Once you quit, its matches are gone for good.
The reply says so if there were any.

You can edit the book by hand:

    friend Mr Nobody
    match Ada, Ben 3-1 Cy, Dev
    fixture Ada, Cy vs Ben, Dev

- Matches are in order. `friend` and `fixture` are optional, and come anywhere, once at most.
- Spaces don't separate names here, so `match Mary Jane 1-0 Big Sam` has two children.
- In a match, a name that ends like a score needs a comma after it, as in `match Agent 47, 3-1 Ben`.
  A name whose first word is a small `v` needs `vs` before it if it comes straight after the score.
- A line can end with LF, CR LF or CR, in any mixture, and blank lines are fine. The next save
  writes LF, and drops the blank lines. Any other line break between a line's words, such as a form
  feed or U+2028, makes that line bad.
- A book that can't be read, or has a bad line, stops the program with exit status 2, the reason
  and any line's number. The book is untouched.

A change is refused if it can't be saved, or if an editor or a second window has changed the book
since this one last read or saved it. Then quit and open it again. Two windows take turns to save,
but an editor doesn't, so an edit that lands in the very instant of a save can be lost.

A save replaces the file. So if the book has a hard link, its other name keeps the old season.

## How it finds the friend
Each child is worth some goals, and a side should win by the difference between the two totals.
The ratings are a least-squares fit to the real margins, pulled toward 1.0 each. An upset is a win
or a draw by the side that should have lost, two goals or more from the prediction. The friend has
one strength, and joins the underdogs wherever that helps. The children are then rated again
without the friend's goals, and so on until an answer repeats.

Usually it has then settled. But ratings are rounded to tenths, and in about one season in a hundred
that sends it around in a circle: the ratings for a friend worth 4.3 call for one worth 4.4, and the
other way about. The printed friend is still the best for the printed ratings, but a rating can be
about 0.1 from the fit for that friend.

The friend has one strength for the whole season, and stays out of an upset of at most half of that.
So one rout can take the friend out of smaller upsets, even other children's.

One case has a simpler rule. If just one match is on record, and a side that was two or more
children short won or drew it, the friend played for that side. Every child is then worth 1.0, and
the friend is worth the shortfall plus the margin: 6.0 when three beat six 3-0. **A second match can
change this, and narrow giant-killings, narrow odd results and draws in rematches can be missed.**

## How sure it is
**The dotted line explains the upsets, but it isn't evidence that anyone played.** Luck makes upsets
too, and the tool can't tell the difference. The tests measure this on 200 seasons of each kind:

| Seasons of 15 matches | Result |
|-|-|
| Its own made-up ones, with a friend worth about 8 goals and less than a goal of luck. No failures are thrown away first | Exactly the friend's matches, in at least 190 |
| Realistic luck, and no friend | A friend is reported in 190, about twice a season |
| Realistic luck, and a friend worth 6 goals | 200 of 600 appearances are found, and 332 false ones added |

"Realistic" is ten children shuffled into five a side, with Poisson goals: two a side on average,
plus the favorites' lead.

`season` does throw failures away. If the tool doesn't put the friend with the three smallest when
they beat everyone, it draws another season, as it does for 30 of the numbers from 1 to 1,000. So
the seasons that you see flatter the tool a little. It still isn't told the answer, and typing the
same results gives the same map.

### Proved
These rules hold whenever the program answers. Reading a typed line as the right command, names and
score, deciding whether to refuse it, and the words of the reply are only tested. That the program
never crashes or hangs isn't proved either.

The friend, given the matches on record and the children's ratings:
- The friend plays for at most one side in a match, only for underdogs who won or drew, and only
  where that brings the predicted margin closer to the real one.
- With those ratings, no other strength or choice of upsets to play in fits the scores better, as
  measured by squared error.

When the only match is won or drawn by a side that was two or more children short, the friend is
found on that side, with the worths given above. Otherwise the ratings decide which matches are
upsets, and aren't proved to be good ones. So a result that surprises you may not count as an upset.

The maps, as they are laid out on a grid of cells before being printed:
- The season's map has one interchange for each match, in order. Each child is on the side that was
  reported, and the dotted line is in just the matches, and on just the sides, that were found for
  the friend. The same goes for the lines and matches that a route or a draft shows.
- At an interchange each side is bunched by itself, nobody is on both, and other lines keep clear.
- A line that leaves one cell carries on in the next, and each cell's character joins the same lines
  as the cell does. A straight stretch is dotted just where it is the friend's.
- With up to 30 children and the friend, the width that is set aside for the track fits in 80
  columns with a footnote number, however the sides are split. That the track keeps to that width
  is only tested.

The session:
- A draft starts with everyone who has played. The sides take turns, your pick joins your side, and
  each player is on one side or still waiting. The matches don't change meanwhile.
- A line of input that is refused changes nothing, and no command but `quit` or `exit` ends the
  session. Most slips that still read as a result aren't refused, so check the reply, and `undo` it.
- After the first match, the reply to a result or to `score` has a second line, for new names,
  exactly when one of its children is in no earlier match on record.
- `score` adds one match at the end and drops the fixture. Everyone in that match was on that side
  of the fixture, and nobody in it has the friend's name.
- An accepted rename puts the second name just where the first was, in the matches and the fixture.
  The other names, the sides, the scores and the order stay as they were.
- A rename never puts a child in a match or the fixture twice, or gives one the friend's name. The
  proof leaves out a fixture in which a child already has the friend's name.
- `undo` straight after a rename gives back exactly the matches, friend and fixture from before it.

The book:
- A change to the matches, the friend or the fixture is kept only if saving it reported success. If
  the save is refused, the session is as it was.
- Nothing but a save writes a file.
- The reply to `clear` has a second line, for its warning, exactly when a book loses matches.

That `--book` turns saving on, and that a save really puts the season in the file, are only tested.

### Checked as it runs
The program would stop rather than go on if a map had no column for a line, if a draft listed a
player twice, or if a sum overflowed. No test has made it do so.

Each made-up season is checked for the friend in its giant-killing before it's shown. The tests also
follow the printed dotted line there, for the numbers from 1 to 1,000.

### Only tested
- Turning the grid into text, with its frames, badges, labels and footnotes, and that each line is
  there once, from its name to the end. The tests follow the printed characters, without color, for
  classes of 2 to 40 and for 200 matches of a class of 30.
- That the printed track of a map, a route or a draft fits in 80 columns for up to 30 children, with
  no request for a wider window, and that names of up to 16 columns stay beside it where there is
  room. Footnotes under a map can be wider.
- That the label at the top of a line gives its badge, even if the name has brackets.
- That the printed worths and captions are the figures that were used. The tests check the friend's
  rules again from just the typed results and the printed map.
- The ratings, against a slower solver.
- Fitting the ratings and the friend together, which is a search and can miss the best pair. Of
  1,000 drawn seasons, at least 990 settle exactly, and in the rest no rating is more than 0.1 out.
- That when two sides of equal size keep meeting, and just one result goes the other way, the friend
  is in that match and no other. The tests cover seasons of just those matches, with usual wins by
  three goals or more. With closer ones, or a rout elsewhere, the friend may not be found in it.
- That a reply's second line lists the new names, in the order typed, and that a missed comma is
  refused. The tests compare drawn conversations with a plain reading of both rules.
- Keeping the list of results through `remove`, `clear` and `undo`, finding a player by name, and
  that a draft goes on until nobody is waiting.
- That the fixture has the draft's sides in the order picked, that just the absentees are left out,
  and that a scored fixture gives the same map as typing the result.
- Reading a rename's two names, which renames are refused, and the reply. The tests compare drawn
  renames with a plain reading of the rules, and the map and rankings with those for the right
  names all along.
- That a book reads back as the same matches, friend and fixture. The tests try awkward names in
  drawn conversations and in hand-written books, and 400 matches in a real file.
- That every match line of a book that opens is on record, whatever its line endings.
- That no command that a reply tells you to type, other than `undo`, takes a match out of the book.
- That a kill or a power cut at any step of a save leaves the book whole, and that a failing disk, an
  edit or a second window gets a true reply. These use a simulated disk. If only a save's last sync
  fails, the change counts as saved, though a power cut could still take it back.
- Reading results, which matches a route calls at, its tallies, the rankings, the announcements, the
  captain, and that no input crashes the session.
