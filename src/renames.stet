// Mends a slip in a child's name, wherever it is in the matches and the fixture.
import ./book { Book }
import ./fixtures { Fixture }
import ./names
import ./newcomers
import ./reports { Report }

// Both names are spelled as they were typed.
pub data Rename { wrong: Text, right: Text }

pub type Problem =
  | not_two_names
  | no_line(Text)
  | friend_as_child
  | imaginary(Text)
  | both_in_match(Rename, Int)
  | both_in_fixture(Rename)
  | run_together(Text)

pub fn Problem.message(self) -> Text {
  match self {
    :not_two_names => "Give two names, like this: rename Bne, Ben"
    :no_line(name) => "There is no {name} line."
    :friend_as_child => "Use \"name\" for the friend, like this: name Mr Nobody"
    :imaginary(name) => "{name} is imaginary. Choose another name."
    :both_in_match(rename, number) => rename.both_in("match {number}")
    :both_in_fixture(rename) => rename.both_in("the fixture")
    :run_together(name) => newcomers.missed_comma(name)
  }
}

fn Rename.both_in(self, place: Str) -> Text {
  "{@wrong} and {@right} are both in {place}, so they can't be one child."
}

// The two names are listed as in a result, so `whole_names` need no comma.
pub fn parse(typed: Str, whole_names: [Text]) -> Rename {
  [wrong, right] =
    names.parse_list(typed, names.separator_of(typed), whole_names) else fail Problem.not_two_names
  Rename { wrong, right }
}

// Whether just the first name has changed: each match keeps its place and score, and each child
// their place on a side.
pub spec fn is_renamed(rename: Rename, before: Book, after: Book) -> Bool {
  after.friend_name == before.friend_name
    and after.reports.size == before.reports.size
    and (every at, report in before.reports {
      after.reports[at].home_goals == report.home_goals
        and after.reports[at].away_goals == report.away_goals
        and is_side_renamed(rename, report.home, after.reports[at].home)
        and is_side_renamed(rename, report.away, after.reports[at].away)
    })
    and match before.fixture {
      none => after.fixture is none
      some(fixture) => after.fixture is some(mended)
        and is_side_renamed(rename, fixture.home, mended.home)
        and is_side_renamed(rename, fixture.away, mended.away)
    }
}

spec fn is_side_renamed(rename: Rename, before: [Text], after: [Text]) -> Bool {
  after.size == before.size and every at, name in before {
    after[at] == if names.key(name) == names.key(rename.wrong) { rename.right } else { name }
  }
}

// Whether these are all different children, and none of them has the friend's name.
spec fn can_play(players: [Text], friend_name: Str) -> Bool {
  every at, name in players {
    names.key(name) != names.key(friend_name)
      and every earlier in 0..at { names.key(players[earlier]) != names.key(name) }
  }
}

pub fn Rename.applied_to(self, before: Book) -> Book {
  claim if succeeds { is_renamed(self, before, result) }

  // No match or fixture is left with a child in it twice, or with the friend in it.
  claim if succeeds {
    every at, report in before.reports {
      if can_play(report.home + report.away, before.friend_name) {
        can_play(result.reports[at].home + result.reports[at].away, before.friend_name)
      }
    }
  }

  claim if succeeds and before.fixture is some(fixture) and result.fixture is some(mended) {
    if can_play(fixture.home + fixture.away, before.friend_name) {
      can_play(mended.home + mended.away, before.friend_name)
    }
  }

  @check(before)
  after = Book {
    reports: before.reports.map(report => @in_report(report)),
    friend_name: before.friend_name,
    fixture: before.fixture.map(fixture => @in_fixture(fixture)),
  }

  // This goes by the mended matches, so that Mary can become Mary Jane even if there is a Jane.
  unknown = if @is_respelling() { [] } else { newcomers.among([@right], before.reports) }
  if newcomers.first_run_together(unknown, after.reports) is some(name) {
    fail Problem.run_together(name)
  }

  after
}

fn Rename.check(self, before: Book) {
  // The friend can share a name with a child who is only in the fixture, and the child comes first.
  if not @is_in_fixture(before) and newcomers.is_new(@wrong, before.reports) {
    if names.are_same(@wrong, before.friend_name) { fail Problem.friend_as_child }
    fail Problem.no_line(@wrong)
  }

  // Each of the rest would leave a book that doesn't open.
  fixtures.check_fits_result(@right)
  if names.are_same(@right, before.friend_name) { fail Problem.imaginary(before.friend_name) }
  if before.reports.find_where(report => @has_both(report.players())) is some(at) {
    fail Problem.both_in_match(self, at + 1)
  }

  if before.fixture is some(fixture) and @has_both(fixture.players()) {
    fail Problem.both_in_fixture(self)
  }
}

pub fn Rename.announce(self, before: Book, after: Book) -> List<Text> {
  count = before.reports.count(report => report.has_player(@wrong))
  var reply: List<Text> = ["{@wrong} is now {@right}, in {count.with_noun("match", "matches")}."]
  if not @is_respelling() and not newcomers.is_new(@right, before.reports) {
    reply.push("The two lines are joined. If that is a slip, type \"undo\".")
  }

  if @is_in_fixture(before) and after.fixture is some(fixture) { reply.push(fixture.headline()) }
  reply
}

fn Rename.is_in_fixture(self, before: Book) -> Bool {
  before.fixture is some(fixture) and names.has(fixture.players(), @wrong)
}

fn Rename.is_respelling(self) -> Bool { names.are_same(@wrong, @right) }

fn Rename.has_both(self, players: [Text]) -> Bool {
  not @is_respelling() and names.has(players, @wrong) and names.has(players, @right)
}

fn Rename.in_report(self, report: Report) -> Report {
  Report { ..report, home: @in_side(report.home), away: @in_side(report.away) }
}

fn Rename.in_fixture(self, fixture: Fixture) -> Fixture {
  Fixture { home: @in_side(fixture.home), away: @in_side(fixture.away) }
}

fn Rename.in_side(self, side: [Text]) -> List<Text> {
  key = names.key(@wrong)
  side.map(name => if names.key(name) == key { @right } else { name })
}
