import ./helpers/conversations { say, session_after, session_from_book }

test "matches are recorded, removed and brought back" {
  var session = session_after(["Ada 1-0 Ben"])
  expect session.respond("match Ben Cy 2-2 Ada")
    == ["Match 2: Ben, Cy 2-2 Ada", `New to the map: "Cy". If that is a slip, type "undo".`]
  expect say(edit session, "remove 1") == "Struck out: Ada 1-0 Ben"
  expect say(edit session, "MATCHES") == "Match 1: Ben, Cy 2-2 Ada"
  _ = say(edit session, "clear")
  expect say(edit session, "matches").starts_with("No matches yet.")
  expect say(edit session, "undo") == "Undone. 1 match on record."
  expect say(edit session, "undo") == "Undone. 2 matches on record."
  _ = say(edit session, "undo")
  expect say(edit session, "matches") == "Match 1: Ada 1-0 Ben"
  _ = say(edit session, "undo")
  expect say(edit session, "undo") == "There is nothing to undo."
}

test "a known name isn't split into two children for want of a comma" {
  var session = session_after(["Big Sam, Ada 1-0 Ben", "name Mr Nobody"])
  expect say(edit session, "Big Sam 2-0 Ada Ben") == "Match 2: Big Sam 2-0 Ada, Ben"
  expect say(edit session, "Ada Mr Nobody 1-0 Ben").starts_with("Mr Nobody is imaginary.")
}

test "a child with the initial V keeps it" {
  var session = session_after([])
  expect say(edit session, "Sam V, Ada 3-1 Ben, V") == "Match 1: Sam V, Ada 3-1 Ben, V"
  expect session.respond("Sam, Ada 0-1 Sam V")
    == ["Match 2: Sam, Ada 0-1 Sam V", `New to the map: "Sam". If that is a slip, type "undo".`]
  expect say(edit session, "route Ada, Sam V").starts_with("The route of Ada and Sam V\n")
}

test "the friend is never given a name that a result would read as two children" {
  var session = session_after(["name Salt and Pepper"])
  expect session.book().friend_name == unnamed
}

test "a child's name with any initial is recorded whole, wherever it's listed, and has a route" {
  letter = "{Char(each(u8('A')..=u8('Z')))}"
  name =
    each(letter, "Sam {letter}", "sam {letter.lower_ascii()}", "{letter} Smith", "Jo {letter} Li")
  for result in [
    "{name}, Ada 1-0 Sam",
    "Ada, {name} 1-0 Sam",
    "Sam 1-0 {name}, Ada",
    "Sam 1-0 Ada, {name}",
  ] {
    var session = session_after([])
    expect say(edit session, result) == "Match 1: {result}"
    expect say(edit session, "route Ada, {name}").starts_with("The route of Ada and {name}\n")
    expect say(edit session, "route {name}, Sam").starts_with("The route of {name} and Sam\n")
  }
}

const name_parts: List<Text> = ["Tom", "V", "v", "vs", "and", "&", ",", "Jr,", "47", "-"]

test "whatever name the friend is allowed means the friend in a route, and is never a child" {
  name = "{each("Sam", "V", "And")} {each(name_parts)}{each("", " Jerry")}"
  var session = session_after(["Sam 5-0 Ada, Ben, Cy", "name {name}"])
  if session.book().friend_name == unnamed {
    expect name.words().any(word => word.lower_ascii() is "and" | "&" | "vs" or word.has(','))
    return
  }

  expect say(edit session, "route Ada, {name}").starts_with("The route of Ada and {name}\n")
  for result in ["{name}, Ada 1-0 Ben", "Ben 1-0 Ada, {name}"] { _ = say(edit session, result) }
  expect session.book().reports.size == 1
}

test "a mistyped line gets one line in reply, and changes nothing" {
  before = session_after(["Ada 1-0 Ben"])
  var session = copy before
  line = each(
    "mpa",
    "Ada 1-0",
    "Ada 1-0 ada",
    "remove 0",
    "remove 2",
    "remove",
    "season x",
    "news 2",
    "route",
    "route Ada",
    "route Ada ada",
    "route Ada Zed",
    "name",
    "name 7",
    "A\u{1b}[2J 1-0 B",
  )
  expect session.respond(line).size == 1
  expect session.respond([0xff]) == ["That line is not UTF-8 text."]
  expect session == before
}

test "a made-up season doesn't lose the typed matches" {
  var session = session_after(["Ada 1-0 Ben", "season 7"])
  expect session.respond("matches").size == 15
  _ = say(edit session, "undo")
  expect say(edit session, "matches") == "Match 1: Ada 1-0 Ben"
}

test "a season's number repeats it, even after the friend is named" {
  var session = session_after(["season 7", "name Ben"])
  before = say(edit session, "matches")
  _ = say(edit session, "season 7")
  expect say(edit session, "matches") == before
}

test "the friend and a child never share a name" {
  var session = session_after(["Ada 5-0 Ben Cy Dev", "name Mr  Nobody"])
  expect say(edit session, "rankings").contains("1  Mr Nobody")
  expect say(edit session, "name ADA") == "ADA is a real child. Choose another name."
  expect say(edit session, "Ada, mr nobody 1-0 Ben").starts_with("Mr Nobody is imaginary.")
  expect say(edit session, "undo") == "Undone. The friend is Somebody again."
}

test "a route's two names can be separated in several ways" {
  var session = session_after(["Big Sam 5-0 Ben, Cy, Dev", "name Mr Nobody"])
  expect say(edit session, "route big sam{each(" ", ", ", " v ", " and ")}Mr Nobody")
    .starts_with("The route of Big Sam and Mr Nobody")
  expect say(edit session, "route Ben{each(" ", " v ")}Zed") == "There is no Zed line."
}

test "the news covers the latest matches, one match or all of them" {
  var session = session_after(["season 7"])
  (command, matches, first) = each(("news", 5, 11), ("news 3", 1, 3), ("news all", 15, 1))
  reply = say(edit session, command)
  expect reply.count("Match ") == matches and reply.starts_with("Match {first},")
}

test "while sides are being picked, a bad pick or a change of matches is refused" {
  before = session_after(["Ada Ben 1-0 Cy Dev", "draft", "ada"])
  var session = copy before
  expect say(edit session, "pick Ada") == "Ada is taken. Pick someone else."
  expect say(edit session, "Ben") == "Ben is taken. Pick someone else."
  expect say(edit session, "Zed") == "There is no Zed line."
  expect say(edit session, "Somebody") == "Somebody has never played. Pick someone else."
  expect say(edit session, each("season", "Ada 1-0 Zed", "remove 1", "clear", "undo"))
    .starts_with("Finish picking sides first")
  expect say(edit session, "draft").contains("Waiting:  Cy (0.8)  Dev (0.8)")
  expect say(edit session, "map").contains("Captain: Ben")
  expect session == before
}

test "a friend with a number in the name can be picked" {
  var session = session_after(["Ada 5-0 Ben Cy Dev", "name Agent 47", "draft"])
  expect say(edit session, "agent 47").starts_with("You pick Agent 47.")
}

test "answering the prompt with a friend called Exit doesn't throw the season away" {
  var session = session_after(["Ada 5-0 Ben Cy Dev", "name Exit", "draft"])
  expect say(edit session, "Exit").starts_with("You pick Exit.") and not session.is_over
}

test "picking ends with a match or a cancellation, and neither is recorded" {
  var session = session_after(["Ada 1-0 Ben", "draft", each("pick Ben", "cancel")])
  expect say(edit session, "pick Ada") == "Type \"draft\" to start picking sides."
  expect say(edit session, "matches") == "Match 1: Ada 1-0 Ben"
}

const phrases = "Ada 9-0 Ben Cy|Ben, Zed 0-4294967295 Cy|Ada 0-0 Ben|name Zed|name Ada|season|map|"
  + "rankings|news all|route Ada Ben|route Ada Zed|draft|Ada|Ben|Cy|Zed|Somebody|cancel|remove 1|clear|undo|"
  + "fixture|score 2-1|score 0-3 without Ben|rename Cy Zed|rename Zed Ada|rename Ben Somebody"

// Most lines analyze the season again, so a conversation of thousands would take minutes.
type Conversation = List<u8> where it.size <= 40

test "any conversation gets answers, and keeps the friend apart from the children" (
  choices: Conversation,
  noise: List<u8>,
) {
  set_time_limit(120s)
  lines = phrases.split('|').list()
  var session = session_after([])
  for choice in choices {
    expect not session.respond(lines[Int(choice) % lines.size]).is_empty()
    expect League(session.book().reports).find(session.book().friend_name) is none
  }

  _ = session.respond(noise)
}

// Replies suggest a command by quoting it.
fn advice_in(reply: Str) -> List<Text> {
  parts = reply.split('"').list()
  List.filled_by(parts.size / 2, at => "{parts[2 * at + 1]}")
}

test "no advice but undo costs a book a match, and the warning comes just when they all go" {
  var rng = random.new(each(0..40))
  has_book = each(true, false)
  var session = if has_book { session_from_book("") } else { session_after([]) }
  lines = phrases.split('|').list()
  for _ in 0..40 {
    line = lines[rng.below(lines.size)]
    before = copy session.book().reports
    reply = say(edit session, line)
    is_lost = session.book().reports.first_items(before.size) != before
      and line.cut(' ').0 is not ("remove" | "rename" | "undo")
    expect reply.contains("gone for good") == (has_book and is_lost)

    if not has_book { continue }
    for advice in advice_in(reply).filter(advice => advice != "undo") {
      var obedient = copy session
      _ = say(edit obedient, advice)
      expect obedient.book().reports.first_items(session.book().reports.size)
        == session.book().reports
    }
  }
}

const commands = "season map name rankings route news draft pick cancel matches remove clear undo "
  + "fixture score rename"

test "any name that is offered in a draft picks that player, even if it starts with a command" {
  name = each("{commands} help quit exit match add rank tomorrow".words().list()) + each("", " Boy")
  setup = each(["match {name}, Ada 1-0 Ben, Cy", "map"], ["Ada 5-0 Ben Cy Dev", "name {name}"])
  var session = session_after(setup)
  expect say(edit session, "draft").contains("  {name} (")
  expect say(edit session, name).starts_with("You pick {name}.")
}

test "a command with a letter missing or doubled gets one line, and changes nothing" {
  before = session_after(["Ada 5-0 Ben Cy Dev", each("map", "draft")])
  for command in "{commands} quit exit".words() {
    for at in 0..command.size {
      for slip in [command[..at] + command[at + 1..], command[..at + 1] + command[at..]] {
        if slip == "ranking" { continue }  // That is another name for the same command.
        var session = copy before
        expect session.respond(slip).size == 1 and session == before
      }
    }
  }
}

// Random bytes seldom get past the parser, so these are words that do, and that are awkward to
// draw.
const odd_names = "Ada ada Zoë zoe\u{308} 小明 שרה ß İ ǆ A╔ a(B) a😀 x\u{200d} Somebody"
const odd_words = "and , v - 0 1 -1 9223372036854775807 -9223372036854775808 all _ ?"
const odd_scores = "0-9 7:7 4294967295-0"

test "no jumble of awkward words crashes or ends the session, in any window" {
  seed = each(0..100)
  var rng = random.new(seed)
  var session = Session(Display { has_color: seed % 2 == 0, columns: 1 + seed }, seed)
  for _ in 0..40 {
    parts: List<Text> = match rng.below(5) {
      0 => [odd_names, odd_names, odd_scores, odd_names]
      1 => [commands]
      2 => [odd_names]
      3 => [commands, "{odd_names} {odd_words}"]
      else => [commands, odd_names, odd_names]
    }

    words = parts.map(part => "{rng.choice(part.words().list()) else panic("there are words")}")
    expect not session.respond(words.join(" ")).is_empty() and not session.is_over
  }
}

test "the captain's opinion of the friend changes from one draft to the next" {
  var session = session_after(["Ada 0-1 Ben Cy", "Ada 3-0 Ben Cy", "Ada 1-2 Ben Cy"])
  var taken = 0
  for _ in 0..20 {
    _ = say(edit session, "draft")
    if say(edit session, "Ada").contains("The captain picks Somebody.") { taken += 1 }
    _ = say(edit session, "cancel")
  }

  expect 0 < taken < 20
}
