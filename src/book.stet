// A season as the text of a book, which people also edit by hand. It uses no ports.
//
//     friend Mr Nobody
//     match Ada, Ben 3-1 Cy, Dev
//     fixture Ada, Cy vs Ben, Dev
import unicode
import ./fixtures { Fixture }
import ./names { unnamed }
import ./reports { Report }
import ./typing

const byte_order_mark = "\u{feff}"

// All that outlives a session.
pub data Book { reports: List<Report> = [], friend_name: Text = unnamed, fixture: Fixture? = none }

pub data BadLine { number: Int, reason: Text }

type Entry = blank | friend(Text) | report(Report) | fixture(Fixture)

type Fault { reason: Text }

pub fn Book.text(self) -> Text {
  var text = ""
  if @friend_name != unnamed { text.add("friend {@friend_name}\n") }
  for report in @reports { text.add("match {report.exact_summary()}\n") }
  if @fixture is some(fixture) { text.add("fixture {fixture.summary()}\n") }
  text
}

// These stay whole in a list of names that has no commas.
pub fn Book.names_with_spaces(self) -> List<Text> {
  var found = Set<Text>()
  if @friend_name.has(' ') { found.add(@friend_name) }
  for report in @reports {
    for name in report.home {
      if name.has(' ') { found.add(name) }
    }

    for name in report.away {
      if name.has(' ') { found.add(name) }
    }
  }

  found.keys()
}

pub fn parse(contents: [u8]) -> Book fails BadLine {
  var book = Book {}, friend_line: Int? = none, match_lines = List<Int>()
  unmarked = contents.strip_prefix(byte_order_mark) else contents
  unified = unmarked.replace("\r\n", "\n").replace("\r", "\n")
  for at, line in unified.split('\n').list() {
    number = at + 1
    match take parse_line(line, number) {
      :blank => {}
      :friend(name) => {
        if friend_line is not none {
          fail BadLine { number, reason: "The friend is named twice." }
        }

        book.friend_name = name
        friend_line = number
      }
      :report(report) => {
        book.reports.push(report)
        match_lines.push(number)
      }
      :fixture(fixture) => {
        if book.fixture is not none { fail BadLine { number, reason: "This is a second fixture." } }
        book.fixture = fixture
      }
    }
  }

  // The friend may be named after the matches. The fixture isn't checked, since `name` can give the
  // friend the name of a child who is only there.
  if book.reports.find_where(report => report.has_player(book.friend_name)) is some(at) {
    named = if friend_line is some(number) { " (see line {number})" } else { "" }
    reason = "{book.friend_name} is the imaginary friend{named}, and can't be listed in a match."
    fail BadLine { number: match_lines[at], reason }
  }

  book
}

fn parse_line(line: [u8], number: Int) -> Entry fails BadLine {
  parse_entry(line) catch e {
    reason = match e {
      Fault(fault) => fault.reason
      typing.Flaw(:not_utf8) => "This is not UTF-8 text."
      typing.Flaw(:control_characters) => "This has control characters in it."
      reports.Problem(problem) => problem.message()
      fixtures.Problem(problem) => problem.message()
      names.BadName(bad) => bad.message()
    }

    fail BadLine { number, reason }
  }
}

fn parse_entry(bytes: [u8]) -> Entry {
  // An editor may show this as two lines. Read as one, the second could vanish into a name.
  if bytes.utf8() is some(text) and has_other_line_break(unicode.trim(text)) {
    fail Fault { reason: "This has an unusual line break in it. End each line with Enter." }
  }

  line = typing.tidy(bytes)
  (word, rest) = line.cut(' ')
  match word.lower_ascii()[..] {
    "" => :blank
    "friend" => :friend(parse_friend(rest else ""))
    "match" => :report(reports.parse_separated(rest else "", :commas))
    "fixture" => :fixture(fixtures.parse(rest else ""))
    else => fail Fault { reason: "Start each line with \"match\", \"friend\" or \"fixture\"." }
  }
}

// These count as whitespace, as CR and LF do, but don't end a line of the book.
fn has_other_line_break(text: Str) -> Bool {
  text.char_list().any(c => c is '\u{b}' | '\u{c}' | '\u{85}' | '\u{2028}' | '\u{2029}')
}

fn parse_friend(name: Str) -> Text {
  if not names.is_one_name(name) {
    fail Fault { reason: "Give one name, like this: friend Mr Nobody" }
  }

  name
}
