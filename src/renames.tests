// Returns the book's new text, or else why the rename was refused.
fn renamed(text: Str, typed: Str) -> Text {
  before = book.parse(text) catch _ { panic("the test's book opens") }
  parse(typed, []).applied_to(before).text() catch e {
    match e {
      Problem(problem) => problem.message()
      fixtures.Problem(problem) => problem.message()
      names.BadName(bad) => bad.message()
    }
  }
}

test "every spelling of the first name is replaced, and no other name is touched" {
  before = "match Ada, Bne 3-1 Cy\nmatch ben 0-2 Bne Jr\nmatch Cy 1-1 BNE, Ada\nfixture bne vs Cy\n"
  expect renamed(before, each("bNe, Ben", "Bne Ben", "Bne and Ben"))
    == "match Ada, Ben 3-1 Cy\nmatch ben 0-2 Bne Jr\nmatch Cy 1-1 Ben, Ada\nfixture Ben vs Cy\n"
}

test "a capital can be mended, though both names are then in every match" {
  expect renamed("match ben 1-0 Ada\nfixture Ada vs ben\n", each("ben, Ben", "Ben, Ben"))
    == "match Ben 1-0 Ada\nfixture Ada vs Ben\n"
}

test "two children who have met, as rivals or as teammates, can't be joined" {
  text = "match Ada 1-0 Ben\nmatch Cy, Ben 1-0 Dev\nmatch Cy 1-0 Ben\nfixture Ada, Cy vs Eli\n"
  (typed, reply) = each(
    ("Ada, ben", "Ada and ben are both in match 1, so they can't be one child."),
    ("Ben, Cy", "Ben and Cy are both in match 2, so they can't be one child."),
    ("Ada, Cy", "Ada and Cy are both in the fixture, so they can't be one child."),
    ("eli, Ada", "eli and Ada are both in the fixture, so they can't be one child."),
  )
  expect renamed(text, typed) == reply
}

test "a child is never given the friend's name, or one that no result could have" {
  text = "friend Boo\nmatch Ada 1-0 Ben\nfixture Ada vs Cy\n"
  child = each("Ada", "Ben", "Cy")
  expect renamed(text, "{child}, boo") == "Boo is imaginary. Choose another name."
  expect renamed(text, "{child}, Agent 47 Smith")
    == `Part of "Agent 47 Smith" would be taken for a score.`
}

expect renamed("match Ada 1-0 Ben", "Ada, Agent 47") == "match Agent 47, 1-0 Ben\n"

test "a child in the fixture whose name the friend has taken can be renamed" {
  text = "friend Cy\nmatch Ada 1-0 Ben\n"
  expect renamed(text, "cy, Si") == `Use "name" for the friend, like this: name Mr Nobody`
  expect renamed("{text}fixture Ada vs Cy\n", "cy, Si") == "{text}fixture Ada vs Si\n"
}

test "a new name that is just other known names in a row is a missed comma" {
  text = "match Mary, Jane 1-0 Bne\n"
  expect renamed(text, "Bne, mary Jane")
    == `"mary Jane" sounds like more than one child. Put commas between them.`
  expect renamed(text, "Mary, Mary Jane") == "match Mary Jane, Jane 1-0 Bne\n"
  expect renamed(text, "Bne, Mary Ann") == "match Mary, Jane 1-0 Mary Ann\n"
}

test "a name that is already in use is no missed comma" {
  text = "match Mary, Jane 1-0 MJ\n"
  expect renamed("{text}match Mary Jane 1-0 Ada\n", "MJ, Mary Jane")
    == "match Mary, Jane 1-0 Mary Jane\nmatch Mary Jane 1-0 Ada\n"
  expect renamed("{text}fixture mary jane vs Ada\n", "mary jane, Mary Jane")
    == "{text}fixture Mary Jane vs Ada\n"
}
