// The conversation: each typed line gets some lines in reply. It uses no ports.
import random
import unicode
import ./book { Book }
import ./diagram
import ./display { Display }
import ./fixtures { Fixture }
import ./help
import ./history { History }
import ./league { League, Player }
import ./maps
import ./names { unnamed }
import ./network { Network }
import ./newcomers
import ./news
import ./rankings
import ./renames
import ./reports { Report }
import ./routes
import ./season
import ./tomorrow { Tomorrow }
import ./typing

const recent_matches = 5

pub type Session {
  screen: Display,
  seed: Int,
  has_book: Bool = false,
  history: History = History(Book {}),
  picking: Tomorrow? = none,
  pub readonly is_over: Bool = false,
}
  // The captain answers each pick at once, so the session never waits on the captain's turn.
  claim if @picking is some(game) { game.draft.turn() != :away }

// A line that can't be obeyed. A command refuses before it changes anything.
type Refusal { message: Text }

pub fn Session.new(screen: Display, seed: Int) -> Session { Session { screen, seed } }

pub fn Session.from_book(screen: Display, seed: Int, take opened: Book) -> Session {
  Session { screen, seed, has_book: true, history: History(opened) }
}

pub fn Session.book(self) -> read Book { @history.book }

pub fn Session.change_count(self) -> Int { @history.change_count() }

pub fn Session.welcome(self) -> List<Text> {
  var reply = help.greeting
  if @has_book { reply.push("Book: {@match_count()} on record.") }
  if @book().fixture is some(fixture) { reply.push(fixture.headline()) }
  reply
}

fn Session.match_count(self) -> Text { @book().reports.size.with_noun("match", "matches") }

pub fn Session.show_on(edit self, screen: Display) { @screen = screen }

pub fn Session.respond(edit self, typed: [u8]) -> List<Text> {
  @obey(typed) catch e {
    match e {
      Refusal(refusal) => [refusal.message]
      typing.Flaw(:not_utf8) => ["That line is not UTF-8 text."]
      typing.Flaw(:control_characters) => ["That line has control characters in it."]
      reports.Problem(problem) => [problem.message()]
      fixtures.Problem(problem) => [problem.message()]
      renames.Problem(problem) => [problem.message()]
      routes.Problem(problem) => [problem.message]
      network.NoLine(missing) => [missing.message()]
      names.BadName(bad) => [bad.message()]
    }
  }
}

fn Session.obey(edit self, typed: [u8]) -> List<Text> {
  // A line that is refused changes nothing.
  claim if fails { identical(self, old self) }

  // Nothing that a book keeps can change without the count showing it.
  claim if @change_count() == (old self).change_count() { @book() == (old self).book() }

  // No slip ends the session.
  claim if @is_over != old @is_over { says_goodbye(typed) }

  // The matches decide who can be picked, so they don't change under a draft.
  claim if old @picking is not none { @book().reports == (old self).book().reports }

  line = typing.tidy(typed)
  (word, rest) = line.cut(' ')
  command = word.lower_ascii()
  match (command[..], rest) {
    ("", none) => []
    _ if @is_waiting(line) => @pick(line)  // The prompt asks for a name, so that comes first.
    ("help" | "?", none) => help.commands
    ("season", _) => @make_up_season(rest)
    ("map", none) => @draw_map()
    ("name", _) => @name_friend(rest)
    ("rankings" | "ranking" | "rank", none) => rankings.draw(@network(), @screen)
    ("route", _) => @draw_route(rest else "")
    ("news" | "announcements", _) => @announce(rest)
    ("draft" | "tomorrow" | "pick", none) => @start_picking()
    ("pick", some(name)) => @pick(name)
    ("fixture", none) => [@need_fixture().headline()]
    ("score", _) => @score(rest else "")
    ("cancel", none) => @cancel()
    ("matches", none) => @list_matches()
    ("match" | "add", _) => @record(rest else "")
    ("remove", _) => @remove(rest else "")
    ("rename", _) => @rename(rest else "")
    ("clear", none) => @clear()
    ("undo", none) => @undo()
    ("quit" | "exit", none) => @quit()
    _ if names.are_same(line, @book().friend_name) => @pick(line)
    _ if reports.has_score(line) => @record(line)
    _ if @picking is not none => @pick(line)
    else => fail Refusal { message: "No such service. Type \"help\" for the commands." }
  }
}

spec fn says_goodbye(typed: [u8]) -> Bool {
  text = typed.utf8() else return false
  (word, rest) = unicode.words(text).join(" ").cut(' ')
  rest is none and (word.lower_ascii() == "quit" or word.lower_ascii() == "exit")
}

fn Session.quit(edit self) -> List<Text> {
  @is_over = true
  ["All change, please. Take all your friends with you."]
}

fn Session.need_matches(self) {
  if @book().reports.is_empty() {
    fail Refusal { message: "No matches yet. Type \"season\", or a result: Ada, Ben 3-1 Cy, Dev" }
  }
}

// The matches decide who can be picked, so they stay as they are until the picking is over.
fn Session.need_no_picking(self) {
  if @picking is not none {
    fail Refusal { message: "Finish picking sides first, or type \"cancel\"." }
  }
}

fn Session.need_fixture(self) -> Fixture {
  @book().fixture else fail Refusal { message: "No fixture. Type \"draft\" to pick sides." }
}

fn Session.next_seed(edit self) -> Int {
  var rng = random.new(@seed)
  @seed = rng.below(Int.max_value())
  @seed
}

fn Session.network(self) -> Network {
  @need_matches()
  Network(@book().reports, @book().friend_name)
}

fn Session.make_up_season(edit self, typed: Str?) -> List<Text> {
  @need_no_picking()
  if @has_book and not @book().reports.is_empty() {
    fail Refusal {
      message: "A made-up season would replace the book. To try one, start without --book.",
    }
  }

  number = match typed {
    some(digits) => digits.to_int()
      else fail Refusal { message: "Type \"season\" or \"season 7\"." }
    none => 1 + @next_seed() % 9999
  }

  made_up = season.make_up(number, @book().friend_name)
  had_matches = not @book().reports.is_empty()
  @history.start_over(made_up.reports)
  var reply: List<Text> = [
    "Season {number}: {@book().reports.size} lunchtimes. "
      + "The three smallest are {names.listed(made_up.smallest)}.",
  ]
  reply.append(@draw_map())
  if had_matches {
    reply.push("This season replaced your matches. Type \"undo\" to have them back.")
  }

  reply
}

fn Session.draw_map(self) -> List<Text> {
  known = @network()
  plan = if @picking is some(game) { game.plan(known, 0) } else { maps.whole_season(known) }
  var reply = diagram.draw(plan, @screen)
  reply.extend(["", maps.key, rankings.verdict(known)])
  if known.has_friend() and @book().friend_name == unnamed {
    reply.push("Who is it? Name them, like this: name Mr Nobody")
  }

  if @picking is none {
    reply.push("Change here for: rankings, route NAME NAME, news, draft")
  }

  reply
}

fn Session.draw_route(self, typed: Str) -> List<Text> {
  known = @network()
  (first, second) = routes.parse(known, typed)
  routes.draw(known, first, second, @screen)
}

fn Session.announce(self, typed: Str?) -> List<Text> {
  count = @book().reports.size
  (first, end) = match typed {
    none => (max(count - recent_matches, 0), count)
    some(word) if word.equals_no_case_ascii("all") => (0, count)
    some(number) => {
      at = @find_match(number)
      (at, at + 1)
    }
  }

  news.announce(@network(), first, end, @screen)
}

fn Session.start_picking(edit self) -> List<Text> {
  known = @network()
  game = @picking.take() else Tomorrow(known, @next_seed())
  @picking = game
  game.briefing(known, @screen)
}

// Whether sides are being picked, and this is the name of someone who can still be taken.
fn Session.is_waiting(self, name: Str) -> Bool {
  game = @picking else return false
  if names.are_same(name, @book().friend_name) { return game.draft.waiting.has(:friend) }
  League(@book().reports).find(name) is some(child) and game.draft.waiting.has(:child(child))
}

fn Session.pick(edit self, name: Str) -> List<Text> {
  known = @network()
  edit game = @picking else fail Refusal { message: "Type \"draft\" to start picking sides." }
  player = known.need(name)
  if not game.draft.waiting.has(player) {
    reason = if game.draft.side_of(player) is none { "has never played" } else { "is taken" }
    fail Refusal { message: "{known.name(player)} {reason}. Pick someone else." }
  }

  reply = game.pick(known, player, @screen)
  if game.draft.turn() is not none { return reply }

  picked = game.fixture(known)
  @picking = none
  fixture = picked else return reply
  @history.set_fixture(fixture)
  reply + [fixture.headline(), "Type the real score when you have it, yours first: score 3-1"]
}

fn Session.cancel(edit self) -> List<Text> {
  if @picking is not none {
    @picking = none
  } else if @book().fixture is not none {
    @history.set_fixture(none)
  } else {
    fail Refusal { message: "There is nothing to cancel." }
  }

  ["Tomorrow is canceled."]
}

fn Session.name_friend(edit self, typed: Str?) -> List<Text> {
  words = typed else fail Refusal { message: "Give a name, like this: name Mr Nobody" }
  name = names.parse(words)
  if not names.is_one_name(name) {
    fail Refusal { message: "That sounds like a list. Give one name, like this: name Mr Nobody" }
  }

  if League(@book().reports).find(name) is not none {
    fail Refusal { message: "{name} is a real child. Choose another name." }
  }

  @history.name_friend(name)
  ["The dotted line is now the {name} line. Please do not sit on {name}."]
}

// After the first match, the reply has a second line just when the result adds a child.
spec fn tells_of_newcomers(reply: [Text], before: [Report], after: [Report]) -> Bool {
  after.last() is some(added)
    and (reply.size == 2)
      == (not before.is_empty()
        and any name in added.home + added.away { not newcomers.is_known(name, before) })
}

fn Session.record(edit self, line: Str) -> List<Text> {
  claim if succeeds {
    tells_of_newcomers(result, (old self).book().reports, @book().reports)
  }

  // The result as it was read becomes the next match, and the friend is never in it.
  claim if succeeds {
    any reports.parse(_, _) returned added {
      @book().reports == (old self).book().reports + [added]
        and every name in added.home + added.away {
          names.key(name) != names.key(@book().friend_name)
        }
    }
  }

  @need_no_picking()
  report = reports.parse(line, @book().names_with_spaces())
  reply = @admit(report)
  @history.add_match(report)
  reply
}

fn Session.score(edit self, typed: Str) -> List<Text> {
  claim if succeeds {
    tells_of_newcomers(result, (old self).book().reports, @book().reports)
  }

  // The fixture becomes the next match, and the friend is never in it.
  claim if succeeds {
    (old self).book().fixture is some(fixture)
      and @book().fixture is none
      and @book().reports.last() is some(added)
      and @book().reports == (old self).book().reports + [added]
      and added.home.all(name => fixture.home.has(name))
      and added.away.all(name => fixture.away.has(name))
      and every name in added.home + added.away {
        names.key(name) != names.key(@book().friend_name)
      }
  }

  @need_no_picking()
  report = @need_fixture().scored(typed, @book().names_with_spaces())
  reply = @admit(report)
  @history.play_fixture(report)
  reply
}

// Refuses a result that can't be the next match, or else returns the reply to it.
fn Session.admit(self, report: Report) -> List<Text> {
  claim if succeeds {
    tells_of_newcomers(result, @book().reports, @book().reports + [report])
  }

  claim if succeeds {
    every name in report.home + report.away { names.key(name) != names.key(@book().friend_name) }
  }

  if report.has_player(@book().friend_name) {
    fail Refusal {
      message: "{@book().friend_name} is imaginary. List only the children you could see.",
    }
  }

  unknown = newcomers.among(report.players(), @book().reports)
  if newcomers.first_run_together(unknown, @book().reports) is some(name) {
    fail Refusal { message: newcomers.missed_comma(name) }
  }

  number = @book().reports.size + 1
  var reply: List<Text> = ["Match {number}: {report.summary()}"]
  if number > 1 and not unknown.is_empty() { reply.push(newcomers.announce(unknown)) }
  reply
}

fn Session.list_matches(self) -> List<Text> {
  @need_matches()
  List.filled_by(@book().reports.size, at => "Match {at + 1}: {@book().reports[at].summary()}")
}

// Returns the position of the match whose number was typed.
fn Session.find_match(self, typed: Str) -> Int {
  @need_matches()
  if typed.to_int() is some(number) and 1 <= number <= @book().reports.size { return number - 1 }
  fail Refusal { message: "Give a match number from 1 to {@book().reports.size}." }
}

fn Session.remove(edit self, number: Str) -> List<Text> {
  @need_no_picking()
  at = @find_match(number)
  ["Struck out: {@history.remove_match(at).summary()}"]
}

fn Session.rename(edit self, typed: Str) -> List<Text> {
  claim if succeeds {
    any renames.parse(_, _) returned asked { renames.is_renamed(asked, (old self).book(), @book()) }
  }

  @need_no_picking()
  in_fixture = @book().fixture?.players() else []
  rename = renames.parse(typed, @book().names_with_spaces() + in_fixture)
  renamed = rename.applied_to(@book())
  reply = rename.announce(@book(), renamed)
  @history.rewrite(renamed)
  reply
}

fn Session.clear(edit self) -> List<Text> {
  // The reply has a second line, for the warning, just when a book loses matches.
  claim if succeeds {
    (result.size == 2) == (old @has_book and @book().reports != (old self).book().reports)
  }

  @need_no_picking()
  if @book().fixture is none { @need_matches() }
  var reply: List<Text> = ["All lines are closed. Type \"undo\" to reopen them."]
  if @has_book and not @book().reports.is_empty() {
    reply.push("This clears the book too. Once you quit, its matches are gone for good.")
  }

  @history.start_over([])
  reply
}

fn Session.undo(edit self) -> List<Text> {
  @need_no_picking()
  match @history.undo() {
    none => fail Refusal { message: "There is nothing to undo." }
    some(:friend_name) => ["Undone. The friend is {@book().friend_name} again."]
    some(:matches_or_fixture) => ["Undone. {@match_count()} on record."]
  }
}

// One `undo` is accepted after any rename, and gives back all that there was. Nothing calls this.
pub fn undo_takes_back_a_rename(before: Session, typed: Str) -> Bool {
  claim result

  var after = copy before
  _ = after.rename(typed) catch _ { return true }
  _ = after.undo() catch _ { return false }
  after.history == before.history
}
