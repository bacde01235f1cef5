// The conversation: each typed line gets some lines in reply. It uses no ports. This file
// chooses the command and has what the commands share. The commands themselves are in its parts.
part commands/charts, commands/edits, commands/picking, commands/results

import random
import unicode
import ./book { Book }
import ./diagram
import ./display { Display }
import ./fixtures { Fixture }
import ./help
import ./history { History }
import ./league { League }
import ./maps
import ./names { unnamed }
import ./network { Network }
import ./newcomers
import ./news
import ./rankings
import ./renames
import ./reports { Report }
import ./routes
import ./season
import ./tomorrow { Tomorrow }
import ./typing

pub type Session {
  screen: Display,
  seed: Int,
  has_book: Bool = false,
  history: History = History(Book {}),
  picking: Tomorrow? = none,
  pub readonly is_over: Bool = false,
}
  // The captain answers each pick at once, so the session never waits on the captain's turn.
  claim if @picking is some(game) { game.draft.turn() != :away }

// A line that can't be obeyed. A command refuses before it changes anything.
type Refusal { message: Text }

pub fn Session.new(screen: Display, seed: Int) -> Session { Session { screen, seed } }

pub fn Session.from_book(screen: Display, seed: Int, take opened: Book) -> Session {
  Session { screen, seed, has_book: true, history: History(opened) }
}

pub fn Session.book(self) -> read Book { @history.book }

pub fn Session.change_count(self) -> Int { @history.change_count() }

pub fn Session.welcome(self) -> List<Text> {
  var reply = help.greeting
  if @has_book { reply.push("Book: {@match_count()} on record.") }
  if @book().fixture is some(fixture) { reply.push(fixture.headline()) }
  reply
}

fn Session.match_count(self) -> Text { @book().reports.size.with_noun("match", "matches") }

pub fn Session.show_on(edit self, screen: Display) { @screen = screen }

pub fn Session.respond(edit self, typed: [u8]) -> List<Text> {
  @obey(typed) catch e {
    match e {
      Refusal(refusal) => [refusal.message]
      typing.Flaw(:not_utf8) => ["That line is not UTF-8 text."]
      typing.Flaw(:control_characters) => ["That line has control characters in it."]
      reports.Problem(problem) => [problem.message()]
      fixtures.Problem(problem) => [problem.message()]
      renames.Problem(problem) => [problem.message()]
      routes.Problem(problem) => [problem.message]
      network.NoLine(missing) => [missing.message()]
      names.BadName(bad) => [bad.message()]
    }
  }
}

fn Session.obey(edit self, typed: [u8]) -> List<Text> {
  // A line that is refused changes nothing.
  claim if fails { identical(self, old self) }

  // Nothing that a book keeps can change without the count showing it.
  claim if @change_count() == (old self).change_count() { @book() == (old self).book() }

  // No slip ends the session.
  claim if @is_over != old @is_over { says_goodbye(typed) }

  // The matches decide who can be picked, so they don't change under a draft.
  claim if old @picking is not none { @book().reports == (old self).book().reports }

  line = typing.tidy(typed)
  (word, rest) = line.cut(' ')
  command = word.lower_ascii()
  match (command[..], rest) {
    ("", none) => []
    _ if @is_waiting(line) => @pick(line)  // The prompt asks for a name, so that comes first.
    ("help" | "?", none) => help.commands
    ("season", _) => @make_up_season(rest)
    ("map", none) => @draw_map()
    ("name", _) => @name_friend(rest)
    ("rankings" | "ranking" | "rank", none) => rankings.draw(@network(), @screen)
    ("route", _) => @draw_route(rest else "")
    ("news" | "announcements", _) => @announce(rest)
    ("draft" | "tomorrow" | "pick", none) => @start_picking()
    ("pick", some(name)) => @pick(name)
    ("fixture", none) => [@need_fixture().headline()]
    ("score", _) => @score(rest else "")
    ("cancel", none) => @cancel()
    ("matches", none) => @list_matches()
    ("match" | "add", _) => @record(rest else "")
    ("remove", _) => @remove(rest else "")
    ("rename", _) => @rename(rest else "")
    ("clear", none) => @clear()
    ("undo", none) => @undo()
    ("quit" | "exit", none) => @quit()
    _ if names.are_same(line, @book().friend_name) => @pick(line)
    _ if reports.has_score(line) => @record(line)
    _ if @picking is not none => @pick(line)
    else => fail Refusal { message: "No such service. Type \"help\" for the commands." }
  }
}

spec fn says_goodbye(typed: [u8]) -> Bool {
  text = typed.utf8() else return false
  (word, rest) = unicode.words(text).join(" ").cut(' ')
  rest is none and (word.lower_ascii() == "quit" or word.lower_ascii() == "exit")
}

fn Session.quit(edit self) -> List<Text> {
  @is_over = true
  ["All change, please. Take all your friends with you."]
}

fn Session.need_matches(self) {
  if @book().reports.is_empty() {
    fail Refusal { message: "No matches yet. Type \"season\", or a result: Ada, Ben 3-1 Cy, Dev" }
  }
}

// The matches decide who can be picked, so they stay as they are until the picking is over.
fn Session.need_no_picking(self) {
  if @picking is not none {
    fail Refusal { message: "Finish picking sides first, or type \"cancel\"." }
  }
}

fn Session.need_fixture(self) -> Fixture {
  @book().fixture else fail Refusal { message: "No fixture. Type \"draft\" to pick sides." }
}

fn Session.next_seed(edit self) -> Int {
  var rng = random.new(@seed)
  @seed = rng.below(Int.max_value())
  @seed
}

fn Session.network(self) -> Network {
  @need_matches()
  Network(@book().reports, @book().friend_name)
}

// Returns the position of the match whose number was typed.
fn Session.find_match(self, typed: Str) -> Int {
  @need_matches()
  if typed.to_int() is some(number) and 1 <= number <= @book().reports.size { return number - 1 }
  fail Refusal { message: "Give a match number from 1 to {@book().reports.size}." }
}
