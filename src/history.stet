// The book as it stands, and the way back through the changes that were made to it. Only these
// methods can change the book, and each one notes how to take its own change back.
import ./book { Book }
import ./fixtures { Fixture }
import ./reports { Report }

pub type History { pub readonly book: Book, changes: List<Change> = [] }
  // The book can't change without the count showing it.
  claim every method {
    identical(self, old self) or @changes.size != old @changes.size
  }

// Each change holds what it overwrote. A whole book is kept only where it has to be, since keeping
// one for every match would slow a long season. It's shared, since BookFile copies the session for
// each line.
type Change =
  | added_match
  | played_fixture(Fixture?)
  | set_fixture(Fixture?)
  | named_friend(Text)
  | rewrote_book(Frozen<Book>)

// The part of the book that `undo` put back.
pub type Undone = friend_name | matches_or_fixture

pub fn History.new(take opened: Book) -> History { History { book: opened } }

// The number of changes that stand. Each change adds one, and `undo` takes one away.
pub fn History.change_count(self) -> Int { @changes.size }

pub fn History.add_match(edit self, take report: Report) {
  @book.reports.push(report)
  @changes.push(:added_match)
}

// Adds the fixture's result and drops the fixture, as one change.
pub fn History.play_fixture(edit self, take report: Report) {
  @book.reports.push(report)
  @changes.push(:played_fixture(@book.fixture.take()))
}

pub fn History.set_fixture(edit self, take fixture: Fixture?) {
  @changes.push(:set_fixture(replace(edit @book.fixture, fixture)))
}

pub fn History.name_friend(edit self, take name: Text) {
  @changes.push(:named_friend(replace(edit @book.friend_name, name)))
}

pub fn History.remove_match(edit self, at: Int) -> Report {
  @changes.push(:rewrote_book(Frozen.of(@book)))
  @book.reports.remove(at)
}

// The fixture goes too, since its sides were picked for the old matches.
pub fn History.start_over(edit self, take reported: List<Report>) {
  @rewrite(Book { reports: reported, friend_name: @book.friend_name })
}

pub fn History.rewrite(edit self, take rewritten: Book) {
  @changes.push(:rewrote_book(Frozen.of(replace(edit @book, rewritten))))
}

// Takes back the latest change, or returns none if there isn't one.
pub fn History.undo(edit self) -> Undone? {
  claim if result is none { identical(self, old self) }

  match take try @changes.pop() {
    :added_match => _ = @book.reports.pop()
    :played_fixture(earlier) => {
      _ = @book.reports.pop()
      @book.fixture = earlier
    }
    :set_fixture(earlier) => @book.fixture = earlier
    :named_friend(earlier) => {
      @book.friend_name = earlier
      return :friend_name
    }
    :rewrote_book(earlier) => @book = earlier.into_owned()
  }

  :matches_or_fixture
}
