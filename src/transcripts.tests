// Whole conversations with the real main, compared word for word.
import server/scenarios { read_file, run_command, write_file }
import ./helpers/machine { run_with_book, with_tool }

const greeting = """
  THE INVISIBLE PLAYER'S LINE
  Type a result, such as: Ada, Ben 3-1 Cy, Dev
  Or type "season" to have one made up, or "help" for the commands.
  """

// All that is printed after the greeting.
fn replies_to(typed: [Text], arguments: Str = "") -> Text {
  var replies = ""
  with_tool(() => {
    run = run_command(arguments, input: typed.join("\n") + "\n")
    expect run.exit_code == 0 and run.stderr == ""
    expect run.stdout.starts_with("{greeting}\n\n") and run.stdout.ends_with("\n\n")
    replies = run.stdout.trim_prefix("{greeting}\n\n").trim_suffix("\n\n")
  })

  replies
}

test "the help, other words for commands, and slips in naming the friend" with scenarios {
  typed: List<Text> = [
    "help",
    "mpa",
    "ADD Ada 1-0 Ben",
    "rank",
    "name",
    "name Salt and Pepper",
    "name ada",
    "season x",
    "exit",
    "matches",
  ]
  expect replies_to(typed) == """
    Ada, Ben 3-1 Cy, Dev   record a match
    season [NUMBER]        make up a season; a number repeats one
    map                    draw the season as a transit map
    name NAME              name the imaginary friend
    rankings               see what everyone is worth
    route NAME, NAME       draw two players' head-to-head route
    news [NUMBER|all]      hear the service announcements
    draft                  pick tomorrow's sides against the computer
    pick NAME              take a player; just the name will do
    fixture                see the sides that were picked
    score 3-1              record the fixture's real score, yours first
    score 3-1 without Ada  the same, leaving out anyone who was away
    cancel                 give up picking sides, or else drop the fixture
    matches                list the results
    remove NUMBER          strike out a match
    rename Bne, Ben        mend a child's name in every match and the fixture
    clear                  strike out every match, and the fixture
    undo                   take back the last change
    quit                   leave
    Start with --book term.txt to save every change in that file, which you can
    also edit by hand. Without a book, nothing is saved.

    No such service. Type "help" for the commands.

    Match 1: Ada 1-0 Ben

       Line  P  W  D  L  Worth
    1  Ada   1  1  0  0    1.3  ────────────────────────────────●
    2  Ben   1  0  0  1    0.7  ─────────────────●
    Worth is the goals that a player adds to a side.
    No upsets. No sign of Somebody.

    Give a name, like this: name Mr Nobody

    That sounds like a list. Give one name, like this: name Mr Nobody

    ada is a real child. Choose another name.

    Type "season" or "season 7".

    All change, please. Take all your friends with you.
    """
}

test "the news of the last five matches, or of one" with scenarios {
  typed: List<Text> = [
    "Ada 1-0 Ben",
    "Ada 0-1 Ben",
    "Ada 0-1 Ben",
    "Ada 0-1 Ben",
    "Cy 3-0 Ada",
    "Ada 9-0 Ben, Cy",
    "news",
    "news 1",
    "announcements 3",
    "news 7",
  ]
  expect replies_to(typed) == """
    Match 1: Ada 1-0 Ben

    Match 2: Ada 0-1 Ben

    Match 3: Ada 0-1 Ben

    Match 4: Ada 0-1 Ben

    Match 5: Cy 3-0 Ada
    New to the map: "Cy". If that is a slip, type "undo".

    Match 6: Ada 9-0 Ben, Cy

    Match 2, Wet Paint
      No overtaking. Good service on all lines.
    Match 3, Lost Property
      Ben has overtaken Ada. Expect severe delays on the Ada line.
    Match 4, Hopscotch Cross
      No overtaking. Good service on all lines.
    Match 5, Jumpers End
      Now in service: Cy.
    Match 6, Big Puddle
      Somebody made an unscheduled stop. Nothing to see.

    Match 1, Bike Sheds
      Now in service: Ada and Ben.

    Match 3, Lost Property
      Ben has overtaken Ada. Expect severe delays on the Ada line.

    Give a match number from 1 to 6.
    """
}

test "a route's V is an initial before it is versus, and a route needs two real lines"
    with scenarios {
  typed: List<Text> = [
    "Sam V 2-0 Ben, Cy",
    "Sam V, Ben 1-1 Cy, Dev",
    "Eli 0-0 Dev",
    "route Sam V Ben",
    "route Eli v Ben",
    "route ben and Ben",
    "route Ben v Zed",
    "route Ben",
  ]
  expect replies_to(typed) == """
    Match 1: Sam V 2-0 Ben, Cy

    Match 2: Sam V, Ben 1-1 Cy, Dev
    New to the map: "Dev". If that is a slip, type "undo".

    Match 3: Eli 0-0 Dev
    New to the map: "Eli". If that is a slip, type "undo".

    The route of Sam V and Ben
         ╭───────── Sam V
         │   ╭───── Ben
        ╔╧═══╧╗     Match 1, Bike Sheds
        ║S v B║     2  Sam V
        ╚╤═══╤╝     0  Ben, Cy
       ╭─┼───╯
      ╔╧═╧════╗     Match 2, Wet Paint
      ║B S v  ║     1  Sam V, Ben
      ╚╤═╤════╝     1  Cy, Dev
       │ │
       │ ╰───────── 1. Sam V, worth 1.6
       ╰─────────── 5. Ben, worth 0.0

    As rivals: Sam V won 1, Ben won 0, 0 drawn.
    As teammates: won 0, lost 0, 1 drawn.
    Sam V is running 1.6 goals ahead.

    No direct route. Eli and Ben have never played in the same match.

    There is no Circle line. Give two different names.

    There is no Zed line.

    Give two names, like this: route Ada, Ben
    """
}

test "a typed line takes any whitespace for a space, and no other control character"
    with scenarios {
  expect replies_to(["Ada\u{c}1-0\tBen\u{2028}Cy", "A\u{1b}[2J 1-0 Ben", "", "matches"]) == """
    Match 1: Ada 1-0 Ben, Cy

    That line has control characters in it.

    Match 1: Ada 1-0 Ben, Cy
    """
}

test "a book's line may start with a form feed, but can't have an escape in it" with scenarios {
  with_tool(() => {
    text = "\u{c}match Ada 1-0 Ben\u{c}\nmatch A\u{1b}[2J 1-0 Ben\n"
    write_file("term.txt", text)
    run = run_command("--book term.txt", input: "matches\n")
    expect run.exit_code == 2 and run.stdout == "" and read_file("term.txt") == text
    expect run.stderr == "invisible-line: line 2 of the book: This has control characters in it.\n"
  })
}

test "undoing each kind of change in turn leaves the book as it began" with scenarios {
  with_tool(() => {
    text = "match Ada, Bne 1-0 Cy\nmatch Ada 2-2 Cy\nfixture Ada vs Bne\n"
    write_file("term.txt", text)
    changes = "name Boo|rename Bne Ben|score 2-0|remove 1|clear"
    typed = "{changes}|undo|undo|undo|fixture|undo|fixture|undo|undo|matches"
    expect run_with_book(typed.split('|').list()).join("\n\n") == """
      Book: 2 matches on record.
      Fixture: Ada vs Bne

      The dotted line is now the Boo line. Please do not sit on Boo.

      Bne is now Ben, in 1 match.
      Fixture: Ada vs Ben

      Match 3: Ada 2-0 Ben

      Struck out: Ada, Ben 1-0 Cy

      All lines are closed. Type "undo" to reopen them.
      This clears the book too. Once you quit, its matches are gone for good.

      Undone. 2 matches on record.

      Undone. 3 matches on record.

      Undone. 2 matches on record.

      Fixture: Ada vs Ben

      Undone. 2 matches on record.

      Fixture: Ada vs Bne

      Undone. The friend is Somebody again.

      There is nothing to undo.

      Match 1: Ada, Bne 1-0 Cy
      Match 2: Ada 2-2 Cy
      """
    expect read_file("term.txt") == text
  })
}

// This just fills the margin of a map of five lines.
const long_name = "Wolfeschlegelsteinhausenbergerdorff-Featherstonehaugh-Jone"

test "a name that fills the margin loses the mark after it, and a longer one is a footnote"
    with scenarios {
  typed: List<Text> = [
    "name {long_name}",
    "Ada 3-0 Ben",
    "Ada 3-0 Ben",
    "Ada 0-2 Ben",
    "Cy 3-0 Dev",
    "Cy 3-0 Dev",
    "Cy 0-12 Dev",
    "map",
    "name {long_name}s",
    "map",
  ]
  expect replies_to(typed) == """
    The dotted line is now the {long_name} line. Please do not sit on {long_name}.

    Match 1: Ada 3-0 Ben

    Match 2: Ada 3-0 Ben

    Match 3: Ada 0-2 Ben

    Match 4: Cy 3-0 Dev
    New to the map: "Cy", "Dev". If that is a slip, type "undo".

    Match 5: Cy 3-0 Dev

    Match 6: Cy 0-12 Dev

       ╭┄┄┄┄┄┄┄┄┄┄┄┄┄┄┄┄┄ {long_name}
       ┆                  (?)
       ┆ ╭─────────────── Cy
       ┆ │   ╭─────────── Ada
       ┆ │   │   ╭─────── Ben
       ┆ │   │   │   ╭─── Dev
       ┆ │  ╔╧═══╧╗  │    Match 1, Bike Sheds
       ┆ │  ║A v B║  │    3  Ada
       ┆ │  ╚╤═══╤╝  │    0  Ben
       ┆ │   │   │   │
       ┆ │  ╔╧═══╧╗  │    Match 2, Wet Paint
       ┆ │  ║A v B║  │    3  Ada
       ┆ │  ╚╤═══╤╝  │    0  Ben
       ┆ │   │   │   │
       ┆ │  ╔╧═══╧╗  │    Match 3, Lost Property
       ┆ │  ║A v B║  │    0  Ada
       ┆ │  ╚╤═══╤╝  │    2  Ben
       ┆ ╰─╮ │   │   │    UPSET: winners should have lost by 1.2.
       ┆ ╭─┼─╯   │   │    Too small a job for
       ┆ │ ╰─╮   │   │    {long_name}
       ┆ │   │   ╰─╮ │
       ┆ │   │   ╭─┼─╯
       ┆ │   │   │ ╰─╮
       ┆ │  ╔╧═══╧╗  │    Match 4, Hopscotch Cross
       ┆ │  ║C v D║  │    3  Cy
       ┆ │  ╚╤═══╤╝  │    0  Dev
       ┆ │   │   │   │
       ┆ │  ╔╧═══╧╗  │    Match 5, Jumpers End
       ┆ │  ║C v D║  │    3  Cy
       ┆ │  ╚╤═══╤╝  │    0  Dev
       ╰┄┼┄┄┄┼┄┄┄┼┄╮ ╰─╮
         │  ╔╧═══╧═╧╗  │  Match 6, Big Puddle
         │  ║C v D ?║  │  0  Cy
         │  ╚╤═══╤═╤╝  │  12  Dev
         │   │   │ ┆   │  UPSET: winners should have lost by 2.4.
         │   │   │ ┆   │  With
         │   │   │ ┆   │  {long_name}
         │   │   │ ┆   │  they'd have won by 12.0.
         │   │   │ ┆   │
         │   │   │ ╰┄┄┄┼┄ 1.
         │   │   │     │  {long_name}
         │   │   │     │  worth 14.4
         │   ╰───┼─────┼─ 2. Cy, worth 2.2
         ╰───────┼─────┼─ 3. Ada, worth 1.6
                 │     ╰─ 4. Ben, worth 0.4
                 ╰─────── 5. Dev, worth -0.2

    Follow a line downward. At ┼ go straight on. The dotted line ┆ is imaginary.
    {long_name} played in 1 of 6 matches, and is worth 14.4 goals.
    Change here for: rankings, route NAME NAME, news, draft

    The dotted line is now the {long_name}s line. Please do not sit on {long_name}s.

       ╭┄┄┄┄┄┄┄┄┄┄┄┄┄┄┄┄┄ [1]
       ┆ ╭─────────────── Cy
       ┆ │   ╭─────────── Ada
       ┆ │   │   ╭─────── Ben
       ┆ │   │   │   ╭─── Dev
       ┆ │  ╔╧═══╧╗  │    Match 1, Bike Sheds
       ┆ │  ║A v B║  │    3  Ada
       ┆ │  ╚╤═══╤╝  │    0  Ben
       ┆ │   │   │   │
       ┆ │  ╔╧═══╧╗  │    Match 2, Wet Paint
       ┆ │  ║A v B║  │    3  Ada
       ┆ │  ╚╤═══╤╝  │    0  Ben
       ┆ │   │   │   │
       ┆ │  ╔╧═══╧╗  │    [2]
       ┆ │  ║A v B║  │
       ┆ │  ╚╤═══╤╝  │
       ┆ ╰─╮ │   │   │
       ┆ ╭─┼─╯   │   │
       ┆ │ ╰─╮   │   │
       ┆ │   │   ╰─╮ │
       ┆ │   │   ╭─┼─╯
       ┆ │   │   │ ╰─╮
       ┆ │  ╔╧═══╧╗  │    Match 4, Hopscotch Cross
       ┆ │  ║C v D║  │    3  Cy
       ┆ │  ╚╤═══╤╝  │    0  Dev
       ┆ │   │   │   │
       ┆ │  ╔╧═══╧╗  │    Match 5, Jumpers End
       ┆ │  ║C v D║  │    3  Cy
       ┆ │  ╚╤═══╤╝  │    0  Dev
       ╰┄┼┄┄┄┼┄┄┄┼┄╮ ╰─╮
         │  ╔╧═══╧═╧╗  │  [3]
         │  ║C v D ?║  │
         │  ╚╤═══╤═╤╝  │
         │   │   │ ┆   │
         │   │   │ ╰┄┄┄┼┄ [4]
         │   ╰───┼─────┼─ 2. Cy, worth 2.2
         ╰───────┼─────┼─ 3. Ada, worth 1.6
                 │     ╰─ 4. Ben, worth 0.4
                 ╰─────── 5. Dev, worth -0.2
    [1] {long_name}s (?)
    [2] Match 3, Lost Property · 0  Ada · 2  Ben · UPSET: winners should have lost by 1.2. · Too small a job for {long_name}s.
    [3] Match 6, Big Puddle · 0  Cy · 12  Dev · UPSET: winners should have lost by 2.4. · With {long_name}s, they'd have won by 12.0.
    [4] 1. {long_name}s, worth 14.4

    Follow a line downward. At ┼ go straight on. The dotted line ┆ is imaginary.
    {long_name}s played in 1 of 6 matches, and is worth 14.4 goals.
    Change here for: rankings, route NAME NAME, news, draft
    """
}

// Plain and bold text, the friend's gray, and the first four children's colors.
table ink_of(code: Str) -> Str {
  "0"          => " "
  "1"          => "*"
  "1;38;5;246" => "?"
  "38;5;196"   => "r"
  "38;5;33"    => "b"
  "38;5;34"    => "g"
  "38;5;214"   => "o"
  else         => "!"
}

// Takes the escapes out of a row, and puts a second row below it with each character's ink.
fn show_inks(row: Str) -> Text {
  [start, _, ..] = row.split_text("\u{1b}[").list() else return row
  var text = "{start}", inks = " ".repeat(start.char_count())
  for span in row.split_text("\u{1b}[").list()[1..] {
    (code, some(painted)) = span.cut('m') else panic("an escape ends with m")
    text.add(painted)
    inks.add(ink_of(code).repeat(painted.char_count()))
  }

  "{text}\n{inks.trim_end()}"
}

test "a line keeps its color in the map and the rankings, and headings are bold" with scenarios {
  typed: List<Text> = [
    "Sam 1-0 Sally Sid Ben",
    "map",
    "news",
    "Sam 0-3 Sally Sid Ben",
    "undo",
    "rankings",
  ]
  expect replies_to(typed, "--color on").lines().map(row => show_inks(row)).join("\n") == """
    Match 1: Sam 1-0 Sally, Sid, Ben

           ╭┄┄┄┄┄┄┄┄┄┄┄┄┄ Somebody (?)
           ?????????????? ????????????
           ┆ ╭─────────── Sam
           ? rrrrrrrrrrrr rrr
           ┆ │   ╭─────── Sally (A)
           ? r   bbbbbbbb bbbbbbbbb
           ┆ │   │ ╭───── Sid (I)
           ? r   b gggggg ggggggg
           ┆ │   │ │ ╭─── Ben
           ? r   b g oooo ooo
          ╔╧═╧═══╧═╧═╧╗   Match 1, Bike Sheds
                          *******************
          ║? S v A I B║   1  Sam
           ? r   b g o
          ╚╤═╤═══╤═╤═╤╝   0  Sally, Sid, Ben
           ┆ │   │ │ │    UPSET: winners should have lost by 2.0.
           ? r   b g o    ***************************************
           ┆ │   │ │ │    With Somebody, they'd have won by 1.0.
           ? r   b g o    ??????????????????????????????????????
           ┆ │   │ │ │
           ? r   b g o
           ╰┄┼┄┄┄┼┄┼┄┼┄┄┄ 1. Somebody, worth 3.0
           ??r???b?g?o??? ??????????????????????
             ╰───┼─┼─┼─── 2. Sam, worth 1.0
             rrrrbrgrorrr rrrrrrrrrrrrrrrrr
                 ╰─┼─┼─── 2. Sally, worth 1.0
                 bbgbobbb bbbbbbbbbbbbbbbbbbb
                   ╰─┼─── 2. Sid, worth 1.0
                   ggoggg ggggggggggggggggg
                     ╰─── 2. Ben, worth 1.0
                     oooo ooooooooooooooooo

    Follow a line downward. At ┼ go straight on. The dotted line ┆ is imaginary.
    Somebody played in 1 of 1 match, and is worth 3.0 goals.
    Who is it? Name them, like this: name Mr Nobody
    Change here for: rankings, route NAME NAME, news, draft

    Match 1, Bike Sheds
    *******************
      Now in service: Sam, Sally, Sid and Ben.
      Somebody made an unscheduled stop. Nothing to see.

    Match 2: Sam 0-3 Sally, Sid, Ben

    Undone. 1 match on record.

       Line      P  W  D  L  Worth
    ******************************
    1  Somebody  1  1  0  0    3.0  ┄┄┄┄┄┄┄┄┄┄┄┄┄┄┄┄┄┄┄┄┄┄┄┄┄┄┄┄┄┄┄┄○
                                    ?????????????????????????????????
    2  Sam       1  1  0  0    1.0  ──────────●
                                    rrrrrrrrrrr
    2  Sally     1  0  0  1    1.0  ──────────●
                                    bbbbbbbbbbb
    2  Sid       1  0  0  1    1.0  ──────────●
                                    ggggggggggg
    2  Ben       1  0  0  1    1.0  ──────────●
                                    ooooooooooo
    Worth is the goals that a player adds to a side.
    Somebody played in 1 of 1 match, and is worth 3.0 goals.
    """
}
