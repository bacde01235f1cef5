import random { Rng }
import ./helpers/conversations { say, session_after }
import ./session { Session }

test "a missed comma doesn't make a child who takes two others' matches" {
  var session = session_after(["Ada, Ben 3-1 Cy, Dev"])
  expect say(edit session, "Ada Ben 2-0 Cy, Dev")
    == `"Ada Ben" sounds like more than one child. Put commas between them.`
  expect say(edit session, "Ada Ben 2-0 Cy Dev") == "Match 2: Ada, Ben 2-0 Cy, Dev"
  expect session.respond("matches")
    == ["Match 1: Ada, Ben 3-1 Cy, Dev", "Match 2: Ada, Ben 2-0 Cy, Dev"]
}

test "a misspelled name is pointed out, and is new again once it has been undone" {
  var session = session_after(["Ada, Ben 3-1 Cy, Dev"])
  expect session.respond("Ada, Bne 2-0 Cy, Dev.") == [
    "Match 2: Ada, Bne 2-0 Cy, Dev.",
    `New to the map: "Bne", "Dev.". If that is a slip, type "undo".`,
  ]
  expect say(edit session, "undo") == "Undone. 1 match on record."
  expect say(edit session, "ada, BEN 2-0 Cy, Dev") == "Match 2: ada, BEN 2-0 Cy, Dev"
  expect session.respond("Bne 1-1 Cy")
    == ["Match 3: Bne 1-1 Cy", `New to the map: "Bne". If that is a slip, type "undo".`]
}

test "the first name that is wholly known names in a row is quoted as it was typed" {
  var session = session_after(["Big Sam, Ada 1-0 Ben, Cy, Dev"])
  expect say(edit session, "Zed, ada big sam 1-0 Ben Cy Dev")
    == `"ada big sam" sounds like more than one child. Put commas between them.`
  expect say(edit session, "Ada, Big Sam 1-0 Ben Cy Dev")
    == `"Ben Cy Dev" sounds like more than one child. Put commas between them.`
  expect session.respond("Ada Zed, Ben 1-0 Sam") == [
    "Match 2: Ada Zed, Ben 1-0 Sam",
    `New to the map: "Ada Zed", "Sam". If that is a slip, type "undo".`,
  ]
}

test "Mary Jane is one child for as long as she is in a match, and then needs a hyphen" {
  var session = session_after(["Mary Jane, Ada 1-0 Ben"])
  expect session.respond("Mary, Jane 2-2 Ben") == [
    "Match 2: Mary, Jane 2-2 Ben",
    `New to the map: "Mary", "Jane". If that is a slip, type "undo".`,
  ]
  expect say(edit session, "Mary Jane, Ada 0-1 Mary") == "Match 3: Mary Jane, Ada 0-1 Mary"
  expect say(edit session, "remove 3") == "Struck out: Mary Jane, Ada 0-1 Mary"
  expect say(edit session, "remove 1") == "Struck out: Mary Jane, Ada 1-0 Ben"
  expect say(edit session, "Mary Jane, Ada 0-1 Ben")
    == `"Mary Jane" sounds like more than one child. Put commas between them.`
  expect session.respond("Mary-Jane, Ada 0-1 Ben") == [
    "Match 2: Mary-Jane, Ada 0-1 Ben",
    `New to the map: "Mary-Jane", "Ada". If that is a slip, type "undo".`,
  ]
}

test "other refusals come before the one for a missed comma, and a cleared map knows nobody" {
  var session = session_after(["Ada, Ben 3-1 Cy, Dev"])
  expect say(edit session, "Ada Ben, Cy 1-0 Cy") == "Cy is listed twice. One place each, please."
  expect say(edit session, "Ada Ben, Somebody 1-0 Cy")
    == "Somebody is imaginary. List only the children you could see."
  _ = say(edit session, "clear")
  expect say(edit session, "Ada Ben, Eli 1-0 Fay") == "Match 1: Ada Ben, Eli 1-0 Fay"
}

// The rest compare what a session says about new names with a plain reading of the rules. Who is
// known is read from the list that `matches` prints.

// There are so few words that names often overlap, as Mary Jane and Jane Zoë do.
const words: List<Text> = ["Mary", "MARY", "Jane", "Zoë", "zoe\u{308}", "Mar", "Mary-Jane"]

fn random_name(edit rng: Rng) -> Text {
  List.filled_by(rng.between(1, 3), _ => words[rng.below(words.size)]).join(" ")
}

// The children in each match.
fn on_record(edit conversation: Session) -> List<List<Text>> {
  conversation.respond("matches").filter_map(row => {
    result = try (try row.strip_prefix("Match ")).cut_text(": ").1
    score = try result.words().first_where(word => word[0].is_digit())
    result.replace(" {score} ", ", ").split(',').map(name => "{name.trim()}")
  })
}

fn keys_of(typed: [Text]) -> Set<Text> { Set.of(typed.map(name => unicode.name_key(name))) }

// Tries every way to cut the name in two.
fn is_one_or_more(name: Str, known: Set<Text>) -> Bool {
  if known.has(unicode.name_key(name)) { return true }
  for at, byte in name.bytes {
    if byte == ' ' and is_one_or_more(name[..at], known) and is_one_or_more(name[at + 1..], known) {
      return true
    }
  }

  false
}

fn expect_true_reply(edit conversation: Session, typed: [Text]) {
  before = on_record(edit conversation)
  known = keys_of(before.join([]))
  unknown = typed.filter(name => not known.has(unicode.name_key(name)))
  line = "{typed[0]}, {typed[1]} 1-0 {typed[2]}"
  reply = conversation.respond(line)
  added = on_record(edit conversation).size - before.size

  if keys_of(typed).size < typed.size {
    expect reply.size == 1 and reply[0].contains("is listed twice") and added == 0
  } else if unknown.first_where(name => is_one_or_more(name, known)) is some(name) {
    expect reply == ["\"{name}\" sounds like more than one child. Put commas between them."]
    expect added == 0
  } else {
    var expected: List<Text> = ["Match {before.size + 1}: {line}"]
    if not before.is_empty() and not unknown.is_empty() {
      quoted = unknown.join("\", \"")
      expected.push("New to the map: \"{quoted}\". If that is a slip, type \"undo\".")
    }

    expect reply == expected and added == 1
  }
}

test "in any conversation, run-together names are refused and other new ones are announced" (
  seed: Int,
) {
  var rng = random.new(seed), conversation = session_after([])
  for _ in 0..60 {
    match rng.below(16) {
      0 => _ = conversation.respond("clear")
      1 | 2 => _ = conversation.respond("undo")
      3 | 4 => _ = conversation.respond("remove {rng.between(1, 3)}")
      else => expect_true_reply(edit conversation, List.filled_by(3, _ => random_name(edit rng)))
    }
  }
}

test "no result adds a child to a season without naming them, however it's punctuated" (seed: Int) {
  var rng = random.new(seed), conversation = session_after(["Ada Mo 1-0 Ivo", "Ivo 2-2 Jane"])
  pool = words + ["Ada", "mo", "Ivo", "Ivo.", ",", "and"]
  for _ in 0..30 {
    sides = List.filled_by(2, _ => rng.sample(pool, rng.between(1, 3)).join(" "))
    known = keys_of(on_record(edit conversation).join([]))
    reply =
      conversation.respond("{if rng.chance(0.2) { "match " } else { "" }}{sides.join(" 1-0 ")}")
    for name in on_record(edit conversation).join([]) {
      expect known.has(unicode.name_key(name))
        or (reply.size == 2 and reply[1].contains("\"{name}\""))
    }
  }
}

test "a made-up season announces nobody, and its children are known" {
  var conversation = session_after(["Zed 1-0 Yan"])
  expect not conversation.respond("season 7").any(row => row.contains("New to the map"))
  for typed in [["Ada Mo", "Ivo", "Gus"], ["Ada", "mo", "Ivo"], ["Ada", "Zed Yan", "Yan"]] {
    expect_true_reply(edit conversation, typed.map(name => "{name}"))
  }
}
