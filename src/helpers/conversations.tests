// Starts sessions for the tests, and talks to them.
import ../book
import ../display { Display }
import ../reports { Report }
import ../session { Session }

// Types one line, and returns the whole reply.
pub fn say(edit conversation: Session, line: Str) -> Text { conversation.respond(line).join("\n") }

// A session with no book, in which these lines have been typed.
pub fn session_after(lines: [Text], columns: Int = 80) -> Session {
  var conversation = Session(Display { columns }, 1)
  for line in lines { _ = conversation.respond(line) }
  conversation
}

pub fn session_after_results(reported: [Report], columns: Int = 80) -> Session {
  session_after(reported.map(report => report.summary()), columns)
}

// A session that has just opened a book with this text.
pub fn session_from_book(text: Str) -> Session {
  Session.from_book(Display {}, 1, book.parse(text))
}
