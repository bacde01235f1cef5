// What the program says about how to use it.

pub const greeting: List<Text> = [
  "THE INVISIBLE PLAYER'S LINE",
  "Type a result, such as: Ada, Ben 3-1 Cy, Dev",
  "Or type \"season\" to have one made up, or \"help\" for the commands.",
]

pub const commands: List<Text> = [
  "Ada, Ben 3-1 Cy, Dev   record a match",
  "season [NUMBER]        make up a season; a number repeats one",
  "map                    draw the season as a transit map",
  "name NAME              name the imaginary friend",
  "rankings               see what everyone is worth",
  "route NAME, NAME       draw two players' head-to-head route",
  "news [NUMBER|all]      hear the service announcements",
  "draft                  pick tomorrow's sides against the computer",
  "pick NAME              take a player; just the name will do",
  "fixture                see the sides that were picked",
  "score 3-1              record the fixture's real score, yours first",
  "score 3-1 without Ada  the same, leaving out anyone who was away",
  "cancel                 give up picking sides, or else drop the fixture",
  "matches                list the results",
  "remove NUMBER          strike out a match",
  "rename Bne, Ben        mend a child's name in every match and the fixture",
  "clear                  strike out every match, and the fixture",
  "undo                   take back the last change",
  "quit                   leave",
  "Start with --book term.txt to save every change in that file, which you can",
  "also edit by hand. Without a book, nothing is saved.",
]
