// Follows the fixture through a session, from just what it prints.
import ./display { Display }
import ./session { Session }

const no_fixture = `No fixture. Type "draft" to pick sides.`

fn Session.say(edit self, line: Str) -> Text { @respond(line).join("\n") }

fn session_after(lines: [Str]) -> Session {
  var conversation = Session(Display {}, 1)
  for line in lines { _ = conversation.say(line) }
  conversation
}

// The fixture is Dev and Big Sam against Ada and Cy.
fn after_draft() -> Session {
  session_after(["Ada, Big Sam 1-0 Cy, Dev", "draft", "dev", "big sam"])
}

test "a finished draft's sides are the fixture, until it's canceled or undone" {
  var conversation = session_after(["Ada 1-0 Ben", "draft"])
  expect conversation.say("fixture") == no_fixture
  expect conversation.respond("Ben").last_items(3) == [
    "You 1-2 Captain. You lose.",
    "Fixture: Ben vs Ada",
    "Type the real score when you have it, yours first: score 3-1",
  ]
  expect conversation.say("cancel") == "Tomorrow is canceled."
  expect conversation.say("cancel") == "There is nothing to cancel."
  expect conversation.say("undo") == "Undone. 1 match on record."
  expect conversation.say("fixture") == "Fixture: Ben vs Ada"
  expect conversation.say("undo") == "Undone. 1 match on record."
  expect conversation.say("fixture") == no_fixture
}

test "a later draft replaces the fixture only if it's finished" {
  var conversation = after_draft()
  for line in ["draft", "Ada"] { _ = conversation.say(line) }
  expect conversation.say("cancel") == "Tomorrow is canceled."
  expect conversation.say("fixture") == "Fixture: Dev, Big Sam vs Ada, Cy"
  for line in ["draft", "Ada", "Dev"] { _ = conversation.say(line) }
  expect conversation.say("fixture") == "Fixture: Ada, Dev vs Big Sam, Cy"
  _ = conversation.say("undo")
  expect conversation.say("fixture") == "Fixture: Dev, Big Sam vs Ada, Cy"
}

test "a draft that leaves the captain only the friend sets no fixture, and isn't a change" {
  setup = ["Ada 1-0 Ben", "draft", "Ben", "Ada 0-5 Ben", "Ada 0-6 Ben", "Ada 9-0 Ben"]
  var conversation = session_after(setup)
  _ = conversation.say("draft")
  while not conversation.say("Ben").contains("The captain picks Somebody.") {
    for line in ["cancel", "draft"] { _ = conversation.say(line) }
  }

  reply = conversation.say("Ada")
  expect reply.contains("The sides are picked.") and not reply.contains("Fixture")
  expect conversation.say("fixture") == "Fixture: Ben vs Ada"
  expect conversation.say("undo") == "Undone. 3 matches on record."
}

test "clear and season drop the fixture, and one undo brings back all of it" {
  var conversation = after_draft()
  _ = conversation.say(each("clear", "season 7"))
  expect conversation.say("fixture") == no_fixture
  expect conversation.say("undo") == "Undone. 1 match on record."
  expect conversation.say("fixture") == "Fixture: Dev, Big Sam vs Ada, Cy"
}

test "a result, a removal and a name leave the fixture, and so does undoing them" {
  var conversation = after_draft()
  for line in [each("Dev, Big Sam 1-0 Ada, Cy", "remove 1", "name Boo"), "undo"] {
    _ = conversation.say(line)
    expect conversation.say("fixture") == "Fixture: Dev, Big Sam vs Ada, Cy"
  }
}

test "clear drops a fixture that has outlasted every match" {
  var conversation = after_draft()
  _ = conversation.say("remove 1")
  expect conversation.say("clear").starts_with("All lines are closed.")
  expect conversation.say("fixture") == no_fixture
  expect conversation.say("clear").starts_with("No matches yet.")
}
