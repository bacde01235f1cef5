# Reviews

## 2027-01-06, after `rename`
Two small bugs, and neither is in `rename` or in saving. Nothing panicked.

### Tried
All with the built program:
- 3,000 drawn conversations with awkward names, drafts, scores, renames and `undo`. Each book
  reopened the same, and `undo` after a rename gave back the same bytes.
- 600 drawn seasons of 2 to 45 children, following each printed line from end to end. A slip that
  was then renamed gave the same map, rankings and news as the right name all along.
- 4,000 seasons of rematches with one odd result. Eight gave bug 1, and the rest were right.
- Books reached through a link or a dangling link, cut short, or piped into the program. Two windows
  saving at once, 200 times, and 150 kills during a run of saves.
- Terminals from 10 columns, the highest scores, and 4,000 matches, where `map` took 3 s.

### Bugs
1. **A narrow odd result out gets no friend.** Type `Ada Ben 2-0 Cy Dev`, then the same sides with
   `1-0`, `1-0` and `0-1`, then `rankings`. The friend should have played in match 4. README.md says
   that when equal sides keep meeting and just one result goes the other way, the friend is in it.
   The program says `No upsets. No sign of Somebody.` It also finds no friend for
   `Ada Ben Cy 3-0 Dev Eli Fay` and then `0-0`, though NOTES.md says that the first match is trusted.
2. **A name of 16 columns becomes a footnote.** In 80 columns, type this and then `map`:

       Christopher-John A B D E F G H I J K L M 1-1 N O P Q R S T U V W X Y Z

   NOTES.md says that names of up to 16 columns stay beside the track for up to 26 lines. His line
   starts with his name but ends at `[2]`, with `[2] 1. Christopher-John, worth 1.0` under the map.
   `Christopher-John 1-0 Ben` does the same in 32 columns.

### For the owner to decide
- **Should an opening giant-killing be an upset?** With only
  `Ada Ben Cy 3-0 Dev Eli Fay Gus Hal Ivo` on record, the answer is `No upsets. No sign of
  Somebody.` At 4-0 the friend appears. It's the spec's own example, and a likely first thing to try.
- **Should a join respell the other child too?** After `ben 1-0 Cy`, `Bne 2-0 Dev` and
  `rename Bne, Ben`, the reply says `Bne is now Ben`, but the rankings say `ben`.
- **Should joining a child who is only in the fixture be announced?** With Zed only there,
  `rename Bne Zed` gives Zed all of Bne's matches with no word of a join.
- **Should a missed comma in the first match be caught later?** After `Ada Ben 3-1 Cy, Dev` and
  `Ada, Ben 1-0 Cy, Dev`, the result `Ada Ben 2-0 Cy Dev` goes to one child called Ada Ben, with no
  warning. `rename` can't split that child in two.
- **Should a name be allowed to end in a score?** `rename Ada, Ben 1-0` makes a child called
  `Ben 1-0`. The reply shows it, and `undo` takes it back.
- **Should a book with bare CR line endings be refused?** `friend Mr Nobody`, CR,
  `match Ada 1-0 Ben` opens as 0 matches and one long friend's name. `name` then erases the match.
- **Should a save respect a hard link or a read-only book?** A hard link's other name keeps the old
  season. `clear` emptied a book of mode 444, though that could only be tried as root.
