import random { Rng }
import ./helpers/conversations { say, session_after, session_from_book }
import ./session { Session }

// Returns the book's new text, or else why the rename was refused.
fn renamed(text: Str, typed: Str) -> Text {
  before = book.parse(text) catch _ { panic("the test's book opens") }
  parse(typed, []).applied_to(before).text() catch e {
    match e {
      Problem(problem) => problem.message()
      fixtures.Problem(problem) => problem.message()
      names.BadName(bad) => bad.message()
    }
  }
}

test "every spelling of the first name is replaced, and no other name is touched" {
  before = "match Ada, Bne 3-1 Cy\nmatch ben 0-2 Bne Jr\nmatch Cy 1-1 BNE, Ada\nfixture bne vs Cy\n"
  expect renamed(before, each("bNe, Ben", "Bne Ben", "Bne and Ben"))
    == "match Ada, Ben 3-1 Cy\nmatch ben 0-2 Bne Jr\nmatch Cy 1-1 Ben, Ada\nfixture Ben vs Cy\n"
}

test "a capital can be mended, though both names are then in every match" {
  expect renamed("match ben 1-0 Ada\nfixture Ada vs ben\n", each("ben, Ben", "Ben, Ben"))
    == "match Ben 1-0 Ada\nfixture Ada vs Ben\n"
}

test "two children who have met, as rivals or as teammates, can't be joined" {
  text = "match Ada 1-0 Ben\nmatch Cy, Ben 1-0 Dev\nmatch Cy 1-0 Ben\nfixture Ada, Cy vs Eli\n"
  (typed, reply) = each(
    ("Ada, ben", "Ada and ben are both in match 1, so they can't be one child."),
    ("Ben, Cy", "Ben and Cy are both in match 2, so they can't be one child."),
    ("Ada, Cy", "Ada and Cy are both in the fixture, so they can't be one child."),
    ("eli, Ada", "eli and Ada are both in the fixture, so they can't be one child."),
  )
  expect renamed(text, typed) == reply
}

test "a child is never given the friend's name, or one that no result could have" {
  text = "friend Boo\nmatch Ada 1-0 Ben\nfixture Ada vs Cy\n"
  child = each("Ada", "Ben", "Cy")
  expect renamed(text, "{child}, boo") == "Boo is imaginary. Choose another name."
  expect renamed(text, "{child}, Agent 47 Smith")
    == `Part of "Agent 47 Smith" would be taken for a score.`
}

expect renamed("match Ada 1-0 Ben", "Ada, Agent 47") == "match Agent 47, 1-0 Ben\n"

test "a child in the fixture whose name the friend has taken can be renamed" {
  text = "friend Cy\nmatch Ada 1-0 Ben\n"
  expect renamed(text, "cy, Si") == `Use "name" for the friend, like this: name Mr Nobody`
  expect renamed("{text}fixture Ada vs Cy\n", "cy, Si") == "{text}fixture Ada vs Si\n"
}

test "a new name that is just other known names in a row is a missed comma" {
  text = "match Mary, Jane 1-0 Bne\n"
  expect renamed(text, "Bne, mary Jane")
    == `"mary Jane" sounds like more than one child. Put commas between them.`
  expect renamed(text, "Mary, Mary Jane") == "match Mary Jane, Jane 1-0 Bne\n"
  expect renamed(text, "Bne, Mary Ann") == "match Mary, Jane 1-0 Mary Ann\n"
}

test "a name that is already in use is no missed comma" {
  text = "match Mary, Jane 1-0 MJ\n"
  expect renamed("{text}match Mary Jane 1-0 Ada\n", "MJ, Mary Jane")
    == "match Mary, Jane 1-0 Mary Jane\nmatch Mary Jane 1-0 Ada\n"
  expect renamed("{text}fixture mary jane vs Ada\n", "mary jane, Mary Jane")
    == "{text}fixture Mary Jane vs Ada\n"
}

// These follow a rename through a session.

const joined = `The two lines are joined. If that is a slip, type "undo".`
const two_names = "Give two names, like this: rename Bne, Ben"

fn season_with(name: Str) -> Session {
  session_after([
    "Ada, Ben, Cy 2-3 Dev, Eli, Fay",
    "Ada, {name}, Eli 4-2 Cy, Dev, Fay",
    "Ada, Ben, Fay 1-1 Cy, Dev, Eli",
  ])
}

test "a slip's line is joined to the real child's, and one undo parts them" {
  var conversation = season_with("Bne"), right = season_with("Ben"), wrong = season_with("Bne")
  expect conversation.respond("rename Bne, Ben") == ["Bne is now Ben, in 1 match.", joined]
  for line in ["matches", "rankings"] {
    expect say(edit conversation, line) == say(edit right, line)
  }

  expect say(edit conversation, "rankings").contains("2  Ben   3  1  1  1    1.1")
  expect say(edit conversation, "route Ada, Bne") == "There is no Bne line."
  expect say(edit conversation, "undo") == "Undone. 3 matches on record."
  for line in ["matches", "rankings"] {
    expect say(edit conversation, line) == say(edit wrong, line)
  }
}

test "the friend is found again from the mended results" {
  var conversation = session_from_book(
    "match Ada, Bne 0-6 Cy, Dev\nmatch Ada, Ben 0-5 Cy, Dev\nmatch Ada, bne 4-1 Cy, Dev"
  )
  var right = session_after(["Ada Ben 0-6 Cy Dev", "Ada Ben 0-5 Cy Dev", "Ada Ben 4-1 Cy Dev"])
  expect conversation.respond("rename Bne Ben") == ["Bne is now Ben, in 2 matches.", joined]
  expect say(edit conversation, "map") == say(edit right, "map")
  expect say(edit conversation, "map").contains("played in 1 of 3 matches, and is worth 7.8 goals.")
}

test "a slip that is only in the fixture is mended, and the fixture is shown only if it had one" {
  var conversation = session_from_book("match Ada, Ben 1-0 Cy, Dev\nfixture Ada, Dve vs Ben\n")
  expect conversation.respond("rename Dve, Dev")
    == ["Dve is now Dev, in 0 matches.", joined, "Fixture: Ada, Dev vs Ben"]
  expect say(edit conversation, "rename Cy, Si") == "Cy is now Si, in 1 match."
  expect say(edit conversation, "score 1-1") == "Match 2: Ada, Dev 1-1 Ben"
  expect say(edit conversation, "matches")
    == "Match 1: Ada, Ben 1-0 Si, Dev\nMatch 2: Ada, Dev 1-1 Ben"
}

test "a name with spaces that is only in the fixture needs no comma, and isn't a line to join" {
  var conversation = session_from_book("match Ada 1-0 Sma\nfixture Ada vs Big Sam\n")
  (line, reply) = each(
    ("rename Sma big sam", "Sma is now big sam, in 1 match."),
    ("rename Big Sam Sam", "Big Sam is now Sam, in 0 matches.\nFixture: Ada vs Sam"),
  )
  expect say(edit conversation, line) == reply
}

expect session_after([]).respond("rename Ada, Ida") == ["There is no Ada line."]

test "a faulty rename is refused, and changes nothing" {
  (line, reply) = each(
    ("rename", two_names),
    ("rename Ada", two_names),
    ("rename Ada to Ida", two_names),
    ("rename Ada, Salt and Pepper", two_names),
    ("rename Ada, 7", `"7" is not a name. A name starts with a letter.`),
    ("rename zed, Zoe", "There is no zed line."),
    ("rename somebody, Boo", `Use "name" for the friend, like this: name Mr Nobody`),
    ("rename Ada, somebody", "Somebody is imaginary. Choose another name."),
    ("rename Ada, Ben", "Ada and Ben are both in match 1, so they can't be one child."),
  )
  before = session_after(["Ada 1-0 Ben"])
  var conversation = copy before
  expect say(edit conversation, line) == reply and conversation == before
}

test "a rename waits for a draft to end" {
  before = session_after(["Ada 1-0 Ben", "draft"])
  var conversation = copy before
  expect say(edit conversation, each("rename Ada, Ida", "rename"))
    == `Finish picking sides first, or type "cancel".`
  expect conversation == before
}

// The rest compare random renames with a plain reading of the rules.

const children: List<Text> = ["Ada", "Ben", "Bne", "Cy", "Dev", "Eli", "Fay", "Big Sam", "Gus"]

fn respell(edit rng: Rng, name: Str) -> Text {
  if rng.chance(0.3) { name.lower_ascii() } else { name }
}

// The last of the line-ups is the fixture. In each, the first child plays the rest.
data Term { line_ups: List<List<Text>>, scores: List<Text> }

fn random_term(edit rng: Rng) -> Term {
  scores = List.filled_by(rng.between(1, 6), _ => "{rng.below(7)}-{rng.below(7)}")
  line_ups = List.filled_by(scores.size + 1, _ => {
    rng.sample(children, rng.between(2, 4)).map(name => respell(edit rng, name))
  })

  Term { line_ups, scores }
}

fn Term.sides(self, at: Int, between: Str) -> Text {
  "{@line_ups[at][0]} {between} {@line_ups[at][1..].join(", ")}"
}

fn Term.fixture(self) -> Text { @sides(@scores.size, "vs") }

fn Term.text(self) -> Text {
  results = List.filled_by(@scores.size, at => "match {@sides(at, @scores[at])}\n")
  "{results.join("")}fixture {@fixture()}\n"
}

// The positions of the line-ups that have this name.
fn Term.places(self, name: Str) -> List<Int> {
  List
    .filled_by(@line_ups.size, at => at)
    .filter(at => @line_ups[at].any(child => child.equals_no_case_ascii(name)))
}

// Returns the reply, or none if the rename should be refused.
fn Term.rename(edit self, wrong: Str, right: Str) -> List<Text>? {
  places = @places(wrong)
  others = if wrong.equals_no_case_ascii(right) { [] } else { @places(right) }
  if places.is_empty() or places.any(at => others.has(at)) { return none }
  for edit line_up in @line_ups {
    for edit child in line_up {
      if child.equals_no_case_ascii(wrong) { child = right }
    }
  }

  count = places.count(at => at < @scores.size)
  var reply: List<Text> = [
    "{wrong} is now {right}, in {count} {if count == 1 { "match" } else { "matches" }}.",
  ]
  if others.any(at => at < @scores.size) { reply.push(joined) }
  if places.has(@scores.size) { reply.push("Fixture: {@fixture()}") }
  reply
}

test "any renames give what the right names would have all along, and each can be undone" (
  seed: Int,
) {
  var rng = random.new(seed), earlier = List<Text>()
  var term = random_term(edit rng)
  var conversation = session_from_book(term.text())
  for _ in 0..8 {
    wrong = respell(edit rng, children[rng.below(children.size)])
    right = respell(edit rng, children[rng.below(children.size)])
    before = term.text()
    reply = conversation.respond("rename {wrong}, {right}")
    if term.rename(wrong, right) is some(expected) {
      expect reply == expected
      earlier.push(before)
    } else {
      expect reply == ["There is no {wrong} line."] or reply[0].ends_with("can't be one child.")
    }

    expect conversation.book().text() == term.text()
    var all_along = session_from_book(term.text())
    for line in ["map", "rankings"] {
      expect say(edit conversation, line) == say(edit all_along, line)
    }
  }

  for text in reverse earlier {
    expect say(edit conversation, "undo").starts_with("Undone. {term.scores.size} match")
    expect conversation.book().text() == text
  }

  expect say(edit conversation, "undo") == "There is nothing to undo."
}
