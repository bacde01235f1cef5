import random { Rng }
import ./helpers/conversations { session_after }

test "a book is written with the friend first and the fixture last" {
  text = "friend Mr Nobody\nmatch Ada, Ben 3-1 Cy, Dev\nfixture Ada, Cy vs Ben, Dev\n"
  expect parse(text).text() == text
  expect parse("") == Book {} and Book {}.text() == ""
}

test "lines come in any order and from any editor, and spaces don't separate names" {
  text = "match Mary, Jane 2-2 Add\r\n\r\n fixture Mary Jane, Big Sam VS Mary and Zed\r\n"
    + "Match\tMary  Jane 1:0 Big Sam\r\nfriend Boo"
  expect parse(each("", "\u{feff}") + text) == Book {
    reports: [
      Report { home: ["Mary", "Jane"], home_goals: 2, away_goals: 2, away: ["Add"] },
      Report { home: ["Mary Jane"], home_goals: 1, away_goals: 0, away: ["Big Sam"] },
    ],
    friend_name: "Boo",
    fixture: Fixture { home: ["Mary Jane", "Big Sam"], away: ["Mary", "Zed"] },
  }
}

test "a bad line is reported by its number" {
  line = each(
    "match Ada, Ben 2-0 Cy, ada",
    "match Ada 1-0",
    "match Ada 4294967296-0 Ben",
    "match Ada, 7 1-0 Ben",
    "match Ada 1-0 somebody",
    "match A\u{1b}[2J 1-0 Ben",
    "match",
    "Ada 1-0 Ben",
    "friend",
    "friend 7",
    "friend Salt and Pepper",
    "fixture",
    "fixture Ada, Ben",
    "fixture Ada vs",
    "fixture Ada vs Ben vs Cy",
    "fixture Ada vs ada",
    "fixture Agent 47 Smith vs Ada",
  )
  expect parse("match Ada 1-0 Ben\n\n{line}\nmatch Cy 1-0 Ben\n") fails BadLine { number: 3, .. }
}

expect parse(concat(["\nfriend Bo", [0xff]])) fails BadLine { number: 2, .. }
expect parse("friend Somebody\nfriend Boo") fails BadLine { number: 2, .. }
expect parse("fixture Ada vs Ben\nfixture Ada vs Ben") fails BadLine { number: 2, .. }

const line_endings: List<Text> = ["\n", "\r", "\r\n"]

// The rest of what Unicode, or some editor, takes for the end of a line.
const other_breaks = "\u{b}\u{c}\u{1c}\u{1d}\u{1e}\u{85}\u{2028}\u{2029}"

// Some lines are blank. Each match has its own score, and the friend and the fixture come anywhere.
fn random_book(edit rng: Rng) -> List<Text> {
  var lines = List.filled_by(rng.below(4), goals => "match Ada {goals}-0 Ben")
  lines.extend(["friend Mr Nobody", "fixture Ada vs Ben"])
  lines.grow_by(rng.below(3), "")
  rng.shuffle(edit lines)
  lines
}

fn with_endings(edit rng: Rng, lines: [Text], endings: [Text]) -> Text {
  var text = ""
  for line in lines {
    text.add(line)

    // A blank line can't end with LF straight after a CR, since the two would be one ending.
    usable = endings.filter(ending => not (text.ends_with("\r") and ending == "\n"))
    text.add(usable[rng.below(usable.size)])
  }

  text
}

test "CR, LF and CR LF each end one line, in any mixture" {
  var rng = random.new(each(0..300)), lines = random_book(edit rng)
  expect parse(with_endings(edit rng, lines, line_endings)) == parse(lines.join("\n"))

  at = rng.between(0, lines.size)
  lines.insert(at, "match Cy 2-0 cy")
  _ = parse(with_endings(edit rng, lines, line_endings)) catch bad {
    expect bad.number == at + 1
    return
  }

  panic("a book with a bad line opened")
}

test "if a book opens, every match line in it is on record, whatever its line endings" {
  var rng = random.new(1), opened = 0
  endings = line_endings + other_breaks.char_list().map(c => "{c}")
  for _ in 0..5000 {
    lines = random_book(edit rng)
    book = parse(with_endings(edit rng, lines, rng.sample(endings, 2))) catch _ { continue }
    expect book.reports.map(report => "match {report.summary()}")
      == lines.filter(line => line.starts_with("match"))
    opened += 1
  }

  expect opened > 200
}

test "any other line break between a line's words makes that line bad" {
  line = each("friend Mr Nobody", "match Ada, Big Sam 1-0 Ben", "fixture Ada vs Ben")
  words = line.words().list()
  at = each(1..words.size)
  gap = each("_", " _ ").replace("_", "{each(other_breaks.char_list())}")
  broken = words[..at].join(" ") + gap + words[at..].join(" ")
  expect parse("match Cy 2-0 Dev\n{broken}\n") fails BadLine { number: 2, .. }
}

test "a page break or the like is harmless at either end of a line, and isn't counted as one" {
  gap = each("\u{b}", "\u{c}", "\u{85}", "\u{2028}", "\u{2029}")
  text = "{gap}\n{gap} match Ada\u{a0}1-0\tBen {gap}\n"
  expect parse(text).text() == "match Ada 1-0 Ben\n"
  expect parse(text + "nonsense") fails BadLine { number: 3, .. }
}

test "matches are checked against the friend's name, wherever it's given" {
  expect parse("match Somebody 1-0 Ada\nfriend Boo").reports.size == 1
  expect parse("\nmatch boo 1-0 Ada\nfriend Boo") fails BadLine {
    number: 2,
    reason: "Boo is the imaginary friend (see line 3), and can't be listed in a match.",
  }
}

test "a name that could be taken for part of the score is set apart from it" {
  for line in [
    "match Ada, Agent 47, 3-1 Sam -,\n",
    "match Agent 47, Ada 3-1 Sam 1-0, Ben\n",
    "match Ada 3-1 vs v\n",
    "match Ada 3-1 vs v Smith, Ben\n",
  ] {
    expect parse(line).text() == line
  }

  expect parse("match Agent 47, 3-1 vs v").reports[0].players() == ["Agent 47", "v"]
}

test "a friend who took the name of a child in the fixture doesn't spoil the book" {
  var conversation = session_after(["Ada 1-0 Ben", "draft", "Ben", "remove 1", "name Ada"])
  expect conversation.book().text() == "friend Ada\nfixture Ben vs Ada\n"
  expect parse(conversation.book().text()) == conversation.book()
}

const first_words = "v v V Ada ada Sam Somebody match friend fixture without vs. zoe\u{308} 小明"
const later_words = "v 47 - 1-0 3: – Sam vs and , \u{feff} \u{301} \" \\ #"

fn random_word(edit rng: Rng, words: Str) -> Text {
  rng.choice(words.words().list()) else panic("there are words")
}

fn random_name(edit rng: Rng) -> Text {
  first = random_word(edit rng, first_words)
  [first, List.filled_by(rng.below(3), _ => random_word(edit rng, later_words)).join(" ")].join(" ")
    .trim()
}

fn random_side(edit rng: Rng) -> Text {
  listed = List.filled_by(rng.between(1, 2), _ => random_name(edit rng)).join(",")
  if rng.chance(0.7) { ",{listed}," } else { listed }
}

fn random_lines(edit rng: Rng, now: Book) -> List<Text> {
  children = now.reports.flat_map(report => report.players())
  match rng.below(14) {
    0 => ["name {random_name(edit rng)}"]
    1 => [random_word(edit rng, "undo clear cancel")]
    2 => ["remove 1"]
    3 | 4 => ["draft"] + rng.sample(children, children.size).map(name => "pick {name}")
    5 => ["score 2-1"]
    6 => ["score 2-1 without {rng.choice(children) else "Ada"},"]
    7 | 8 => ["rename {rng.choice(children) else "Ada"}, {random_name(edit rng)}"]
    else => ["match {random_side(edit rng)} 1-0 {random_side(edit rng)}"]
  }
}

test "whatever is typed, and whatever the names, the book reads back the same" {
  var rng = random.new(each(0..150)), conversation = session_after([])
  for _ in 0..17 {
    for line in random_lines(edit rng, conversation.book()) {
      _ = conversation.respond(line)
      expect parse(conversation.book().text()) == conversation.book()
    }
  }
}

test "any hand-written book that opens reads back the same, and so does its scored fixture" {
  var rng = random.new(1), opened = 0
  for _ in 0..5000 {
    text =
      "friend {random_name(edit rng)}\nfixture {random_side(edit rng)} vs {random_side(edit rng)}"
    var book = parse(text) catch _ { continue }
    expect parse(book.text()) == book
    report = (book.fixture else panic("it has one")).scored("1-0", [])
    if report.has_player(book.friend_name) { continue }
    book.reports.push(report)
    expect parse(book.text()) == book
    opened += 1
  }

  expect opened > 500
}

test "no bytes crash the reader" (start: List<u8>, rest: List<u8>) {
  _ = parse(concat([start, each("", "\nmatch ", "\nfriend ", "\nfixture "), rest])) catch _ {
    return
  }
}
