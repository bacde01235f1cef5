// Keeps a session's book in a file, which an editor or a second window may change too.
import io
import ./book { Book }
import ./session { Session }

// `seen` is what the file held when it was last read or saved, or none if it was missing.
pub type BookFile { path: Path, seen: List<u8>? }

table Unsaved       | message: Str {
  not_written       | "The book could not be written. Nothing has changed."
  changed_elsewhere | "The book was changed elsewhere. Quit and open it again."
}

pub fn BookFile.open(path: Path) -> BookFile fails io.Error {
  seen = io.read(path) catch io.Error { reason: :missing, .. } {
    return BookFile { path, seen: none }
  }

  BookFile { path, seen }
}

pub fn BookFile.book(self) -> Book fails book.BadLine { book.parse(@seen else []) }

// Tries the line on a copy of the session, which is kept only once any change has been saved.
pub fn BookFile.respond(edit self, edit conversation: Session, typed: [u8]) -> List<Text> {
  // A change to the matches, the friend or the fixture is kept only if just that has been saved.
  claim if conversation.book() != (old conversation).book() {
    any BookFile.save(_, saved) returned _ { saved == conversation.book() }
  }

  // If a save is refused, the session is as it was.
  claim if BookFile.save failed _ { identical(conversation, old conversation) }

  // Only a change writes the book.
  claim if BookFile.save returned _ {
    conversation.change_count() != (old conversation).change_count()
  }

  var next = copy conversation
  reply = next.respond(typed)
  if next.change_count() != conversation.change_count() {
    @save(next.book()) catch e { return [e.message] }
  }

  conversation = next
  reply
}

fn BookFile.save(edit self, changed: Book) fails Unsaved {
  contents = changed.text().into_bytes()
  io.update(@path, found => {
    if found != @seen { fail Unsaved.changed_elsewhere }
    copy contents
  }) catch io.Error(_) {
    // The last sync can fail with the new book already in place, and then something has changed.
    if not @holds(contents) { fail Unsaved.not_written }
  }

  @seen = contents
}

fn BookFile.holds(self, contents: [u8]) -> Bool {
  found = io.read(@path) catch _ { return false }
  found == contents
}
