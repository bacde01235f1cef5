// Follows a rename through a session.
import ./book
import ./display { Display }
import ./session { Session }

const joined = `The two lines are joined. If that is a slip, type "undo".`
const two_names = "Give two names, like this: rename Bne, Ben"

fn Session.say(edit self, line: Str) -> Text { @respond(line).join("\n") }

fn session_after(lines: [Str]) -> Session {
  var conversation = Session(Display {}, 1)
  for line in lines { _ = conversation.say(line) }
  conversation
}

fn opened(text: Str) -> Session { Session.from_book(Display {}, 1, book.parse(text)) }

fn season_with(name: Str) -> Session {
  session_after([
    "Ada, Ben, Cy 2-3 Dev, Eli, Fay",
    "Ada, {name}, Eli 4-2 Cy, Dev, Fay",
    "Ada, Ben, Fay 1-1 Cy, Dev, Eli",
  ])
}

test "a slip's line is joined to the real child's, and one undo parts them" {
  var conversation = season_with("Bne"), right = season_with("Ben"), wrong = season_with("Bne")
  expect conversation.respond("rename Bne, Ben") == ["Bne is now Ben, in 1 match.", joined]
  for line in ["matches", "rankings"] { expect conversation.say(line) == right.say(line) }
  expect conversation.say("rankings").contains("2  Ben   3  1  1  1    1.1")
  expect conversation.say("route Ada, Bne") == "There is no Bne line."
  expect conversation.say("undo") == "Undone. 3 matches on record."
  for line in ["matches", "rankings"] { expect conversation.say(line) == wrong.say(line) }
}

test "the friend is found again from the mended results" {
  var conversation =
    opened("match Ada, Bne 0-6 Cy, Dev\nmatch Ada, Ben 0-5 Cy, Dev\nmatch Ada, bne 4-1 Cy, Dev")
  var right = session_after(["Ada Ben 0-6 Cy Dev", "Ada Ben 0-5 Cy Dev", "Ada Ben 4-1 Cy Dev"])
  expect conversation.respond("rename Bne Ben") == ["Bne is now Ben, in 2 matches.", joined]
  expect conversation.say("map") == right.say("map")
  expect conversation.say("map").contains("played in 1 of 3 matches, and is worth 7.8 goals.")
}

test "a slip that is only in the fixture is mended, and the fixture is shown only if it had one" {
  var conversation = opened("match Ada, Ben 1-0 Cy, Dev\nfixture Ada, Dve vs Ben\n")
  expect conversation.respond("rename Dve, Dev")
    == ["Dve is now Dev, in 0 matches.", joined, "Fixture: Ada, Dev vs Ben"]
  expect conversation.say("rename Cy, Si") == "Cy is now Si, in 1 match."
  expect conversation.say("score 1-1") == "Match 2: Ada, Dev 1-1 Ben"
  expect conversation.say("matches") == "Match 1: Ada, Ben 1-0 Si, Dev\nMatch 2: Ada, Dev 1-1 Ben"
}

test "a name with spaces that is only in the fixture needs no comma, and isn't a line to join" {
  var conversation = opened("match Ada 1-0 Sma\nfixture Ada vs Big Sam\n")
  (line, reply) = each(
    ("rename Sma big sam", "Sma is now big sam, in 1 match."),
    ("rename Big Sam Sam", "Big Sam is now Sam, in 0 matches.\nFixture: Ada vs Sam"),
  )
  expect conversation.say(line) == reply
}

expect session_after([]).respond("rename Ada, Ida") == ["There is no Ada line."]

test "a faulty rename is refused, and changes nothing" {
  (line, reply) = each(
    ("rename", two_names),
    ("rename Ada", two_names),
    ("rename Ada to Ida", two_names),
    ("rename Ada, Salt and Pepper", two_names),
    ("rename Ada, 7", `"7" is not a name. A name starts with a letter.`),
    ("rename zed, Zoe", "There is no zed line."),
    ("rename somebody, Boo", `Use "name" for the friend, like this: name Mr Nobody`),
    ("rename Ada, somebody", "Somebody is imaginary. Choose another name."),
    ("rename Ada, Ben", "Ada and Ben are both in match 1, so they can't be one child."),
  )
  before = session_after(["Ada 1-0 Ben"])
  var conversation = copy before
  expect conversation.say(line) == reply and conversation == before
}

test "a rename waits for a draft to end" {
  before = session_after(["Ada 1-0 Ben", "draft"])
  var conversation = copy before
  expect conversation.say(each("rename Ada, Ida", "rename"))
    == `Finish picking sides first, or type "cancel".`
  expect conversation == before
}
