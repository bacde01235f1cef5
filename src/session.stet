// The conversation: each typed line gets some lines in reply. It uses no ports.
import unicode
import ./names
import ./reports { Report }

pub type Session {
  reports: List<Report> = [],
  undo_steps: List<Undo> = [],
  pub readonly is_over: Bool = false,
}

type Undo = drop_last_report | restore_reports(List<Report>)

// A line that can't be obeyed. A command refuses before it changes anything.
type Refusal { message: Text }

pub const welcome: List<Text> = [
  "THE INVISIBLE PLAYER'S LINE",
  "Type a result, such as: Ada, Ben 3-1 Cy, Dev",
  "Type \"help\" for the commands.",
]

const help: List<Text> = [
  "Ada, Ben 3-1 Cy, Dev   record a match",
  "matches                list the results",
  "remove NUMBER          strike out a match",
  "clear                  strike out every match",
  "undo                   take back the last change",
  "quit                   leave; nothing is saved",
]

pub fn Session.new() -> Session { Session {} }

pub fn Session.respond(edit self, typed: [u8]) -> List<Text> {
  @obey(typed) catch e {
    match e {
      Refusal(refusal) => [refusal.message]
      reports.Problem(problem) => [problem.message()]
      names.BadName(bad) => [bad.message()]
    }
  }
}

fn Session.obey(edit self, typed: [u8]) -> List<Text> {
  text = typed.utf8() else fail Refusal { message: "That line is not UTF-8 text." }
  line = unicode.words(text).join(" ")
  if line.char_list().any(c => c.is_unsafe_to_print()) {
    fail Refusal { message: "That line has control characters in it." }
  }

  (word, rest) = line.cut(' ')
  command = word.lower_ascii()
  match (command[..], rest) {
    ("", none) => []
    ("help" | "?", none) => help
    ("matches", none) => @list_matches()
    ("match" | "add", _) => @record(rest else "")
    ("remove", _) => @remove(rest else "")
    ("clear", none) => @clear()
    ("undo", none) => @undo()
    ("quit" | "exit", none) => @quit()
    _ if reports.has_score(line) => @record(line)
    else => fail Refusal { message: "No such service. Type \"help\" for the commands." }
  }
}

fn Session.quit(edit self) -> List<Text> {
  @is_over = true
  ["All change, please. Take all your friends with you."]
}

fn Session.need_matches(self) {
  if @reports.is_empty() {
    fail Refusal { message: "No matches yet. Type one, such as: Ada, Ben 3-1 Cy, Dev" }
  }
}

fn Session.record(edit self, line: Str) -> List<Text> {
  report = reports.parse(line)
  @reports.push(report)
  @undo_steps.push(:drop_last_report)
  ["Match {@reports.size}: {report.summary()}"]
}

fn Session.list_matches(self) -> List<Text> {
  @need_matches()
  List.filled_by(@reports.size, at => "Match {at + 1}: {@reports[at].summary()}")
}

// Returns the position of the match whose number was typed.
fn Session.find_match(self, typed: Str) -> Int {
  @need_matches()
  if typed.to_int() is some(number) and 1 <= number <= @reports.size { return number - 1 }
  fail Refusal { message: "Give a match number from 1 to {@reports.size}." }
}

fn Session.remove(edit self, number: Str) -> List<Text> {
  at = @find_match(number)
  @undo_steps.push(:restore_reports(@reports))
  ["Struck out: {@reports.remove(at).summary()}"]
}

fn Session.clear(edit self) -> List<Text> {
  @need_matches()
  @undo_steps.push(:restore_reports(replace(edit @reports, [])))
  ["All lines are closed. Type \"undo\" to reopen them."]
}

fn Session.undo(edit self) -> List<Text> {
  step = @undo_steps.pop() else fail Refusal { message: "There is nothing to undo." }
  match take step {
    :drop_last_report => _ = @reports.pop()
    :restore_reports(earlier) => @reports = earlier
  }

  ["Undone. {@reports.size.with_noun("match", "matches")} on record."]
}
