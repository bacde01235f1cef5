# The Invisible Player's Line

This terminal program charts playground matches as a transit map. When the results make no sense,
it works out which side an imaginary friend must have played on. Then you pick tomorrow's sides
against a computer captain, and decide how early you dare take someone nobody can see.

## Draw a map
Build the program and start it:

    stet build
    tmp/main

Type `season` for a made-up season, or type these results and ask for their map:

    Ada, Ben, Cy 0-6 Dev, Eli, Fay
    Ada, Dev, Eli 4-2 Ben, Cy, Fay
    Ada, Ben, Cy 4-1 Dev, Eli, Fay
    name Mr Nobody
    map

```
   ╭┄┄┄┄┄┄┄┄┄┄┄┄┄┄┄┄┄┄┄┄┄ Mr Nobody (?)
   ┆   ╭───────────────── Cy
   ┆   │ ╭─────────────── Ben
   ┆   │ │ ╭───────────── Ada
   ┆   │ │ │   ╭───────── Dev
   ┆   │ │ │   │ ╭─────── Eli
   ┆   │ │ │   │ │ ╭───── Fay
   ┆  ╔╧═╧═╧═══╧═╧═╧╗     Match 1, Bike Sheds
   ┆  ║C B A v D E F║     0  Ada, Ben, Cy
   ┆  ╚╤═╤═╤═══╤═╤═╤╝     6  Dev, Eli, Fay
   ┆   │ ╰─┼─╮ │ │ │
   ┆   │ ╭─┼─┼─╯ │ │
   ┆   │ │ │ ╰─╮ │ │
   ┆   ╰─┼─┼─╮ │ │ │
   ┆   ╭─┼─┼─┼─┼─╯ │
   ┆   │ │ │ ╰─┼─╮ │
   ┆  ╔╧═╧═╧═══╧═╧═╧╗     Match 2, Wet Paint
   ┆  ║E D A v B C F║     4  Ada, Dev, Eli
   ┆  ╚╤═╤═╤═══╤═╤═╤╝     2  Ben, Cy, Fay
   ╰┄╮ │ │ │   │ │ │
     ┆ │ ╰─┼─╮ │ │ │
     ┆ │ ╭─┼─┼─╯ │ │
     ┆ │ │ │ ╰─╮ │ │
     ┆ ╰─┼─┼─╮ │ │ │
     ┆ ╭─┼─┼─┼─┼─╯ │
     ┆ │ │ │ ╰─┼─╮ │
    ╔╧═╧═╧═╧═══╧═╧═╧╗     Match 3, Lost Property
    ║? C B A v D E F║     4  Ada, Ben, Cy
    ╚╤═╤═╤═╤═══╤═╤═╤╝     1  Dev, Eli, Fay
     ┆ │ │ │   │ │ │      UPSET: winners should have lost by 5.2.
     ┆ │ │ │   │ │ │      With Mr Nobody, they'd have won by 3.0.
     ┆ │ │ │   │ │ │
     ╰┄┼┄┼┄┼┄┄┄┼┄┼┄┼┄┄┄┄┄ 1. Mr Nobody, worth 8.2
       │ │ │   ╰─┼─┼───── 2. Dev, worth 1.9
       │ │ │     ╰─┼───── 2. Eli, worth 1.9
       │ │ │       ╰───── 4. Fay, worth 1.8
       │ │ ╰───────────── 5. Ada, worth 0.2
       │ ╰─────────────── 6. Ben, worth 0.1
       ╰───────────────── 6. Cy, worth 0.1
```

Each child is a line, and the dotted line is the friend. Follow a line downward, and go straight on
at each `┼`. Each box is a match, in which a line shows its badge. That is its initial, unless its
label ends with another in brackets.

## Pick tomorrow's sides
Type `draft`, and then a name whenever it's your turn. You pick first, the captain answers, and the
map is redrawn after each pick. The friend turns up only as often as in the season, and the captain
may want the friend too. To go on with the example, type:

    draft
    Mr Nobody
    Eli
    Ada
    Cy

The program imagines a score, which isn't recorded, and keeps the children's sides as the *fixture*:

    Fixture: Eli, Ada, Cy vs Dev, Fay, Ben

When the match has really been played, type `score 3-1`, with your goals first. If anyone was away,
type `score 3-1 without Ada, Ben`. That records the match as if you had typed it, and drops the
fixture. `cancel`, `clear` and `season` drop it too, and a later draft replaces it.

## Commands
| Type | To |
|-|-|
| `Ada, Ben 3-1 Cy, Dev` | record a match. In a line with no commas, each new word is a child |
| `season` or `season 7` | replace the matches with a made-up season. A number repeats one |
| `map`, `rankings` | draw the map, or see what everyone is worth |
| `name Mr Nobody` | name the friend |
| `route Ada, Mr Nobody` | draw a head-to-head route |
| `news`, `news 3` or `news all` | hear who overtook whom in the last five matches, in one, or in all |
| `draft`, `fixture`, `score 3-1` | pick sides, see them, and record their real score |
| `cancel` | give up a draft, or else drop the fixture |
| `matches`, `remove 3`, `clear` | list the results, or strike out one or all of them |
| `rename Bne, Ben` | mend a child's name in every match and the fixture |
| `undo` | take back the whole of the last change |
| `help`, `quit` | see the commands, or leave |

Lines are colored on a terminal unless `NO_COLOR` is set, and `--color on` or `--color off`
overrides that. `--seed 1` repeats the same luck.

## Keep a season in a book
Nothing is saved unless you start with a book, as in `tmp/main --book term.txt`. Every change is
then saved before its reply, but an unfinished draft and the `undo` history aren't. `season` is
refused while the book has matches. **`clear` empties the book too, and no copy is kept.**

You can edit the book by hand. Its matches are in order, its other two lines are optional, and
spaces don't separate its names. A bad line stops the program, which tells you the line's number.

    friend Mr Nobody
    match Ada, Ben 3-1 Cy, Dev
    fixture Ada, Cy vs Ben, Dev

A change is refused if it can't be saved, or if an editor or a second window has changed the book.
Then quit and open it again. An editor's change that lands in the very instant of a save can be
lost. A save replaces the file, so a hard link to the book keeps the old season.

## Mend a slip
A child is *known* while they are in a match on record. After the first match, the reply to a result
lists any names that weren't known. Most slips aren't refused, so check the reply, and `undo` it.

If it's too late for that, type `rename Bne, Ben`. If Ben is known too, their lines are joined. Two
children who are in the same match, or both in the fixture, can't be joined.

A new name that is just known names in a row is refused as a missed comma. So once Mary and Jane are
known, a new Mary Jane has to be written Mary-Jane.

## How it finds the friend
Each child is worth some goals, and a side should win by the difference between the two totals.
The ratings are a least-squares fit to the real margins, pulled toward 1.0 each. An upset is a win
or a draw by the side that should have lost, two goals or more from the prediction. The friend has
one strength for the whole season, and joins the underdogs wherever that helps. The children are
then rated again without the friend's goals, and so on until an answer repeats.

One case is simpler. If the only match was won or drawn by a side that was two or more children
short, the friend played for that side. Every child is then worth 1.0, and the friend is worth the
shortfall plus the margin.

The method has limits:
- **Narrow giant-killings, narrow odd results and draws in rematches can be missed.**
- The friend stays out of an upset of at most half the friend's strength. So one rout can take the
  friend out of smaller upsets, even other children's.
- A later match can change what an earlier one meant, even a lone giant-killing. `news` retells the
  past as it's now understood, so it may miss an overtaking that the rankings showed at the time.
- In about one season in a hundred, rounding keeps the answer from settling. A rating can then be
  about 0.1 from the best fit for the printed friend.

**The dotted line explains the upsets, but it isn't evidence that anyone played.** Luck makes upsets
too, and the program can't tell the difference. The tests measure this on 200 seasons of each kind:

| Seasons of 15 matches | Result |
|-|-|
| Its own made-up ones, with a friend worth about 8 goals and less than a goal of luck. No failures are thrown away first | Exactly the friend's matches, in at least 190 |
| Realistic luck, and no friend | A friend is reported in 190, about twice a season |
| Realistic luck, and a friend worth 6 goals | 200 of 600 appearances are found, and 332 false ones added |

"Realistic" is ten children shuffled into five a side, with Poisson goals: two a side on average,
plus the favorites' lead.

`season` does throw failures away. If the friend isn't found with the three smallest when they beat
everyone, it makes up another, as it does for 30 of the numbers from 1 to 1,000. So its seasons
flatter the program a little, though the program is never told the answer.

## What is proved
These rules hold whenever the program answers. It isn't proved never to crash or hang.

**The friend** plays for at most one side in a match, only for underdogs who won or drew, and only
where that brings the prediction closer to the real margin. Given the children's ratings, no other
strength or choice of upsets leaves less squared error. The rule for a lone giant-killing is proved
too. Otherwise the ratings decide what counts as an upset, and they aren't proved to be good ones.

**A map** is proved as it's laid out on a grid, before it's printed. It has one interchange for each
match, in order, with each child on the side that was reported and the friend on the side that was
found. So do the parts that a route or a draft shows. Each side is bunched by itself. Every line
carries on from cell to cell, and a straight stretch is dotted just where it is the friend's. With
up to 30 children and the friend, the width that is set aside for the track fits in 80 columns.

**A draft** starts with everyone who has played. The sides take turns, your pick joins your side,
and each player is on one side or still waiting. The matches don't change meanwhile.

**The commands** keep these rules, once a line has been read:
- A refused line changes nothing, and only `quit` or `exit` ends the session.
- A result or `score` adds one match at the end, and nobody in it has the friend's name. After the
  first match, the reply has a second line exactly when one of its children wasn't known.
- `score` drops the fixture, and everyone in its match was on that side of the fixture.
- A rename puts the second name just where the first was, and changes nothing else in the matches
  or the fixture. One `undo` straight afterward gives back exactly what there was.
- A rename never puts a child in a match or the fixture twice, or gives one the friend's name. The
  proof leaves out a fixture in which a child already has the friend's name.

**With a book,** a change is kept only if saving it reported success, and nothing but a save writes
a file. The reply to `clear` has its second line, the warning, exactly when a book loses matches.

Some rules are checked as the program runs instead. It would stop if a map had no column for a line,
a draft listed a player twice or a sum overflowed, though no test has made it do so. Each made-up
season is checked for the friend in its giant-killing before it's shown.

## What is only tested
**Reading and replying.** Reading a line, deciding whether to refuse it and the words of each reply
are only tested. The tests compare random conversations with plain models of new names, missed
commas, renames and `undo`. They also cover `remove` and `clear`, routes, rankings and news.

**The ratings.** The tests compare them with a slower solver. Fitting them and the friend together
is a search, which can miss the best pair. Of 1,000 random seasons, at least 990 settle exactly.
When two equal sides keep meeting and one result goes the other way, the friend is found in just
that match. That is tested only for seasons of just those matches, usually won by three or more.

**The printed map.** The tests follow each line through the printed characters, without color, for
classes of 2 to 40 and for 200 matches of a class of 30. They check its labels, badges and captions,
and work out the friend again from the printed worths. They check that the track fits in 80 columns
for up to 30 children, though a footnote can be wider.

**Tomorrow's match.** The tests check the captain's choices, that a draft goes on until nobody is
waiting, that the fixture has its sides, and that `score` leaves out just the absentees.

**The book.** The tests check that `--book` really saves, that a book reads back the same whatever
its names and line endings, and that no advice in a reply, other than `undo`, loses a match. On a
simulated disk, a kill or a power cut leaves the book whole, and a failing disk, an edit or a second
window gets a true reply. If only a save's last sync fails, the change counts as saved, though a
power cut could still take it back.

## For programmers
Start at src/session.stet, which sends each line to a command in src/commands. A module's tests are
in the .tests file of the same name, and the tests' shared helpers are in src/helpers. NOTES.md has
the finer rules. To check a change, run `stet prove --thorough`, and then
`stet test --thorough --scripts`.
