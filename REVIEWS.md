# Reviews

## 2027-01-06, after `rename`
Two small bugs, and neither is in `rename` or in saving. Nothing panicked.

### Tried
All with the built program:
- 3,000 drawn conversations with awkward names, drafts, scores, renames and `undo`. Each book
  reopened the same, and `undo` after a rename gave back the same bytes.
- 600 drawn seasons of 2 to 45 children, following each printed line from end to end. A slip that
  was then renamed gave the same map, rankings and news as the right name all along.
- 4,000 seasons of rematches with one odd result. Eight gave bug 1, and the rest were right.
- Books reached through a link or a dangling link, cut short, or piped into the program. Two windows
  saving at once, 200 times, and 150 kills during a run of saves.
- Terminals from 10 columns, the highest scores, and 4,000 matches, where `map` took 3 s.

### Bugs
1. **A narrow odd result out gets no friend.** Type `Ada Ben 2-0 Cy Dev`, then the same sides with
   `1-0`, `1-0` and `0-1`, then `rankings`. The friend should have played in match 4. README.md says
   that when equal sides keep meeting and just one result goes the other way, the friend is in it.
   The program says `No upsets. No sign of Somebody.` It also finds no friend for
   `Ada Ben Cy 3-0 Dev Eli Fay` and then `0-0`, though NOTES.md says that the first match is trusted.
2. **A name of 16 columns becomes a footnote.** In 80 columns, type this and then `map`:

       Christopher-John A B D E F G H I J K L M 1-1 N O P Q R S T U V W X Y Z

   NOTES.md says that names of up to 16 columns stay beside the track for up to 26 lines. His line
   starts with his name but ends at `[2]`, with `[2] 1. Christopher-John, worth 1.0` under the map.
   `Christopher-John 1-0 Ben` does the same in 32 columns.

### For the owner to decide
- **Should an opening giant-killing be an upset?** With only
  `Ada Ben Cy 3-0 Dev Eli Fay Gus Hal Ivo` on record, the answer is `No upsets. No sign of
  Somebody.` At 4-0 the friend appears. It's the spec's own example, and a likely first thing to try.
- **Should a join respell the other child too?** After `ben 1-0 Cy`, `Bne 2-0 Dev` and
  `rename Bne, Ben`, the reply says `Bne is now Ben`, but the rankings say `ben`.
- **Should joining a child who is only in the fixture be announced?** With Zed only there,
  `rename Bne Zed` gives Zed all of Bne's matches with no word of a join.
- **Should a missed comma in the first match be caught later?** After `Ada Ben 3-1 Cy, Dev` and
  `Ada, Ben 1-0 Cy, Dev`, the result `Ada Ben 2-0 Cy Dev` goes to one child called Ada Ben, with no
  warning. `rename` can't split that child in two.
- **Should a name be allowed to end in a score?** `rename Ada, Ben 1-0` makes a child called
  `Ben 1-0`. The reply shows it, and `undo` takes it back.
- **Should a book with bare CR line endings be refused?** `friend Mr Nobody`, CR,
  `match Ada 1-0 Ben` opens as 0 matches and one long friend's name. `name` then erases the match.
- **Should a save respect a hard link or a read-only book?** A hard link's other name keeps the old
  season. `clear` emptied a book of mode 444, though that could only be tried as root.

## 2027-01-06, a second look: news, routes, drafts and the ratings
No new bug, and nothing panicked or hung. Both bugs above are still there.

### Tried
All with the built program:
- 1,500 drawn seasons of 2 to 30 children, each with four routes and a whole draft. Each printed
  line was followed, the tallies and forecasts were worked out again, and color changed no text.
  `news all` agreed with a separate solver, except in five seasons whose ratings hadn't settled,
  which README.md allows.
- Made-up seasons 1,001 to 9,999, the rest of those that a bare `season` can give. Each had the
  dotted line in its giant-killing, and gave the same map and rankings when typed.
- 2,000 seasons with ends changed, names reordered or goals added to both sides. No answer changed.
- Rematches with uneven leads of three or more, even records, and a child away or new. 1,400 seasons
  built from known worths and ending in a giant-killing, which was always found with 14 or more
  children, or after 20 matches. With 8 or 10 children and up to five matches, it was often missed.
- Bytes that aren't UTF-8, names in other scripts, bad options, `NO_COLOR`, terminals of 0 to 9
  columns, and 300 drafts after huge scores. No command took 6 s on 300 children and 1,200 matches.

### For the owner to decide
- **Should `clear` keep a copy of the book?** `season` with a book says `Type "clear" first.` After
  `clear`, `season 1` and `quit`, the real season is gone for good. The reply to `clear` offers
  `undo`, and doesn't say that it ends with the session.
- **Is it all right to lose an edit that lands during a save?** README.md says that it can happen.
  Of 500 lines appended to the book within about 2 ms of a typed result, 34 were lost.
- **Should `news` announce an overtaking that the rankings showed?** After `Ben 3-0 Cy` and
  `Cy 2-0 Ben`, Ben is worth 2.0 and Cy 0.0. After `Cy 5-0 Ben`, Cy is worth 2.4 and Ben -0.4. Yet
  `news all` has no overtaking at all, since it tells the past as it's now understood. Typed a
  match at a time, 72 of 300 made-up seasons had a day when children changed places and the news
  said `No overtaking`.
- **Should a narrow giant-killing be an upset after a run of defeats?** Type
  `Ada Ben Cy 0-1 Dev Eli Fay Gus Hal Ivo` four times, and then the same sides with `1-0`. The
  answer is `No upsets`, and the three lead the rankings. So the question above about an opening
  giant-killing applies to later ones too.
- **Should one rout take the friend out of other children's upsets?** `Ada 3-0 Ben` twice and then
  `Ada 0-2 Ben` puts the friend in match 3. After `Cy 3-0 Dev` twice and `Cy 0-12 Dev`, match 3 is
  `Too small a job for Somebody.` NOTES.md allows that, but README.md's rule for rematches doesn't
  mention it.
- **Should a name that ends in a bracketed letter show its badge?** In `Sam (B), Ada 1-0 Ben, Cy`,
  the line labeled `Sam (B)` has the badge S. By the map's own convention it reads as B, who is Ben,
  on the other side.
- **Should stray words be caught where new names aren't announced?** As the first match,
  `Ada, Ben 3-1 vs. Cy, Dev` makes a child called `vs. Cy`. A book's line
  `match Ada, Ben 1-0 Cy, Dev # rained` makes one called `Dev # rained`.
