// Follows the fixture through a session, from just what it prints.
import random
import ./display { Display }
import ./helpers/conversations { say, session_after }
import ./session { Session }

const no_fixture = `No fixture. Type "draft" to pick sides.`

// The fixture is Dev and Big Sam against Ada and Cy.
fn after_draft() -> Session {
  session_after(["Ada, Big Sam 1-0 Cy, Dev", "draft", "dev", "big sam"])
}

test "a finished draft's sides are the fixture, until it's canceled or undone" {
  var conversation = session_after(["Ada 1-0 Ben", "draft"])
  expect say(edit conversation, "fixture") == no_fixture
  expect conversation.respond("Ben").last_items(3) == [
    "You 1-2 Captain. You lose.",
    "Fixture: Ben vs Ada",
    "Type the real score when you have it, yours first: score 3-1",
  ]
  expect say(edit conversation, "cancel") == "Tomorrow is canceled."
  expect say(edit conversation, "cancel") == "There is nothing to cancel."
  expect say(edit conversation, "undo") == "Undone. 1 match on record."
  expect say(edit conversation, "fixture") == "Fixture: Ben vs Ada"
  expect say(edit conversation, "undo") == "Undone. 1 match on record."
  expect say(edit conversation, "fixture") == no_fixture
}

test "a later draft replaces the fixture only if it's finished" {
  var conversation = after_draft()
  for line in ["draft", "Ada"] { _ = say(edit conversation, line) }
  expect say(edit conversation, "cancel") == "Tomorrow is canceled."
  expect say(edit conversation, "fixture") == "Fixture: Dev, Big Sam vs Ada, Cy"
  for line in ["draft", "Ada", "Dev"] { _ = say(edit conversation, line) }
  expect say(edit conversation, "fixture") == "Fixture: Ada, Dev vs Big Sam, Cy"
  _ = say(edit conversation, "undo")
  expect say(edit conversation, "fixture") == "Fixture: Dev, Big Sam vs Ada, Cy"
}

test "a draft that leaves the captain only the friend sets no fixture, and isn't a change" {
  var conversation =
    session_after(["Ada 1-0 Ben", "draft", "Ben", "Ada 0-5 Ben", "Ada 0-6 Ben", "Ada 9-0 Ben"])
  _ = say(edit conversation, "draft")
  while not say(edit conversation, "Ben").contains("The captain picks Somebody.") {
    for line in ["cancel", "draft"] { _ = say(edit conversation, line) }
  }

  reply = say(edit conversation, "Ada")
  expect reply.contains("The sides are picked.") and not reply.contains("Fixture")
  expect say(edit conversation, "fixture") == "Fixture: Ben vs Ada"
  expect say(edit conversation, "undo") == "Undone. 3 matches on record."
}

test "clear and season drop the fixture, and one undo brings back all of it" {
  var conversation = after_draft()
  _ = say(edit conversation, each("clear", "season 7"))
  expect say(edit conversation, "fixture") == no_fixture
  expect say(edit conversation, "undo") == "Undone. 1 match on record."
  expect say(edit conversation, "fixture") == "Fixture: Dev, Big Sam vs Ada, Cy"
}

test "a result, a removal and a name leave the fixture, and so does undoing them" {
  var conversation = after_draft()
  for line in [each("Dev, Big Sam 1-0 Ada, Cy", "remove 1", "name Boo"), "undo"] {
    _ = say(edit conversation, line)
    expect say(edit conversation, "fixture") == "Fixture: Dev, Big Sam vs Ada, Cy"
  }
}

test "clear drops a fixture that has outlasted every match" {
  var conversation = after_draft()
  _ = say(edit conversation, "remove 1")
  expect say(edit conversation, "clear").starts_with("All lines are closed.")
  expect say(edit conversation, "fixture") == no_fixture
  expect say(edit conversation, "clear").starts_with("No matches yet.")
}

test "a score records the fixture and drops it, and one undo takes back both" {
  var conversation = after_draft()
  expect say(edit conversation, each("score 3-1", "SCORE 3 - 1", "score 3:1", "score 3–1"))
    == "Match 2: Dev, Big Sam 3-1 Ada, Cy"
  expect say(edit conversation, each("fixture", "score 3-1", "score")) == no_fixture
  expect say(edit conversation, "undo") == "Undone. 1 match on record."
  expect say(edit conversation, "fixture") == "Fixture: Dev, Big Sam vs Ada, Cy"
}

test "absentees are listed as in a result" {
  var conversation = after_draft()
  absent = each("Big Sam, Cy", "cy big sam", "Cy and Big Sam", "Cy,BIG SAM,")
  expect say(edit conversation, "score 0-2 {each("without", "Without")} {absent}")
    == "Match 2: Dev 0-2 Ada"
}

test "a faulty score is refused, and changes nothing" {
  usage = "Give the score, yours first, like this: score 3-1"
  (line, reply) = each(
    ("score", usage),
    ("score 3", usage),
    ("score 3-1-2", usage),
    ("score three-one", usage),
    ("score 3-1 Ada", usage),
    ("score 3-1 without", usage),
    ("score without Ada", usage),
    ("score 4294967296-0", "That is more goals than can be counted."),
    ("score 3-1 without Ada, zed, Eli", "zed is not in the fixture."),
    ("score 3-1 without Somebody", "Somebody is not in the fixture."),
    ("score 3-1 without Ada Cy, Dev", "Ada Cy is not in the fixture."),
    ("score 3-1 without Ada, ada", "ada is listed twice. One place each, please."),
    ("score 3-1 without 7", `"7" is not a name. A name starts with a letter.`),
    ("score 3-1 without Ada Cy", "Each side needs a player, like this: Ada, Ben 3-1 Cy, Dev"),
  )
  before = after_draft()
  var conversation = copy before
  expect say(edit conversation, line) == reply and conversation == before
}

test "a score waits for a draft to end, but the fixture can still be seen" {
  var conversation = after_draft()
  _ = say(edit conversation, "draft")
  expect say(edit conversation, "score 3-1").starts_with("Finish picking sides first")
  expect say(edit conversation, "fixture") == "Fixture: Dev, Big Sam vs Ada, Cy"
}

test "a fixture's children who are no longer known are treated as in a typed result" {
  var conversation = after_draft()
  for line in ["remove 1", "Big, Sam 1-0 Ada", "name Cy"] { _ = say(edit conversation, line) }
  expect say(edit conversation, "score 1-0")
    == "Cy is imaginary. List only the children you could see."
  expect say(edit conversation, "score 1-0 without Cy")
    == `"Big Sam" sounds like more than one child. Put commas between them.`
  expect conversation.respond("score 1-0 without Cy Big Sam")
    == ["Match 2: Dev 1-0 Ada", `New to the map: "Dev". If that is a slip, type "undo".`]
}

test "whoever picks the friend, a scored fixture gives the same map as typing that result" {
  seed = each(0..8)
  var rng = random.new(seed), drafted = Session(Display {}, seed), typed = Session(Display {}, 1)
  _ = say(edit typed, "season {seed}")
  _ = say(edit drafted, "season {seed}")

  // The sides are read from the replies to the picks, and not from the fixture.
  var yours = List<Text>(), theirs = List<Text>(), reply = drafted.respond("draft")
  while reply.first_where(row => row.starts_with("Waiting:")) is some(offers) {
    waiting = offers.words().filter(word => word[0] is 'A'..='Z')[1..].map(word => "{word}")
    reply = drafted.respond(waiting[rng.below(waiting.size)])
    for row in reply {
      if row.strip_prefix("You pick ") is some(name) { yours.push(name.trim_suffix(".")) }
      if row.strip_prefix("The captain picks ") is some(name) { theirs.push(name.trim_suffix(".")) }
    }
  }

  expect yours.size == 5 and theirs.size == 5 and (yours + theirs).has("Somebody")
  sides = [yours, theirs].map(side => side.filter(name => name != "Somebody").join(", "))
  score = "{rng.below(9)}-{rng.below(9)}"
  expect say(edit drafted, "score {score}") == say(edit typed, "{sides[0]} {score} {sides[1]}")
  for line in ["matches", "map"] { expect say(edit drafted, line) == say(edit typed, line) }
}
