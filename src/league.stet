// The reported matches, with each child's name replaced by a number.
import ./names
import ./reports { Goals, Report }

// A position in the league's list of children.
pub type Child = Int

pub type Player = child(Child) | friend

pub table Side | sign: Int {
  home         | 1
  away         | -1
}

pub fn Side.other(self) -> Side {
  if self == :home { :away } else { :home }
}

pub data Team { players: List<Child>, goals: Goals }

pub data Match { home: Team, away: Team }

pub fn Match.team(self, side: Side) -> read Team {
  if side == :home { @home } else { @away }
}

// The number of goals that the home side won by, which is negative if it lost.
pub fn Match.margin(self) -> Int { Int(@home.goals) - Int(@away.goals) }

pub fn Match.side_of(self, child: Child) -> Side? {
  if @home.players.has(child) { :home } else if @away.players.has(child) { :away } else { none }
}

// Children are numbered in the order that they first played, and keep their first spelling.
pub type League {
  pub readonly children: List<Text> = [],
  pub readonly matches: List<Match> = [],
  by_key: Map<Text, Child> = Map(),
  head_counts: List<Size> = [0],
}
  // A name leads to the child who has it, and to no other.
  claim every key, child in @by_key {
    0 <= child < @children.size and names.key(@children[child]) == key
  }
  claim every child, name in @children { @by_key.get(names.key(name)) == child }
  // Everyone who played is one of the children.
  claim every game in @matches { are_enrolled(game, @children.size) }

spec fn are_enrolled(game: Match, child_count: Int) -> Bool {
  (every child in game.home.players { 0 <= child < child_count })
    and every child in game.away.players { 0 <= child < child_count }
}

// Whether the league has just these matches, with each score and each child on the side as typed.
pub spec fn records(league: League, reported: [Report]) -> Bool {
  league.matches.size == reported.size
    and every at, report in reported { is_match(league.children, league.matches[at], report) }
}

spec fn is_match(children: [Text], game: Match, report: Report) -> Bool {
  game.home.goals == report.home_goals
    and are_named(children, game.home.players, report.home)
    and game.away.goals == report.away_goals
    and are_named(children, game.away.players, report.away)
}

spec fn are_named(children: [Text], players: [Child], typed: [Text]) -> Bool {
  players.size == typed.size and every at, child in players {
    0 <= child < children.size and names.key(children[child]) == names.key(typed[at])
  }
}

pub fn League.new(reported: [Report]) -> League {
  claim records(result, reported)

  var league = League {}
  for report in reported {
    home = Team { players: league.enroll_all(report.home), goals: report.home_goals }
    away = Team { players: league.enroll_all(report.away), goals: report.away_goals }
    league.matches.push(Match { home, away })
    league.head_counts.push(league.children.size)
  }

  league
}

fn League.enroll_all(edit self, typed: [Text]) -> List<Child> {
  claim are_named(@children, result, typed)
  claim (old @children).is_prefix_of(@children) and @matches == old @matches

  var players = List<Child>()
  for at, name in typed {
    invariant are_named(@children, players, typed[..at])

    players.push(@enroll(name))
  }

  players
}

fn League.enroll(edit self, name: Str) -> Child {
  claim 0 <= result < @children.size and names.key(@children[result]) == names.key(name)
  claim (old @children).is_prefix_of(@children) and @matches == old @matches

  if @find(name) is some(child) { return child }
  @by_key[names.key(name)] = @children.size
  @children.push(name)
  @children.size - 1
}

pub fn League.find(self, name: Str) -> Child? { @by_key.get(names.key(name)) }

// How many children had played by the end of this many matches.
pub fn League.children_after(self, match_count: Int) -> Size { @head_counts[match_count] }

pub fn League.everyone(self) -> List<Child> {
  claim result.size == @children.size and every at, child in result { child == at }

  List.filled_by(@children.size, child => child)
}

pub data Record { won: Int = 0, drawn: Int = 0, lost: Int = 0 }

pub fn Record.add(edit self, game: Match, side: Side) {
  lead = game.margin() * side.sign
  if lead > 0 { @won += 1 } else if lead < 0 { @lost += 1 } else { @drawn += 1 }
}

pub fn Record.played(self) -> Int { @won + @drawn + @lost }

test "a child is the same child however the name is capitalized" {
  league = League([reports.parse("Ada 1-0 Ben"), reports.parse("Cy BEN 2-3 ada")])
  expect league.children == ["Ada", "Ben", "Cy"]
  expect league.matches[1].home == Team { players: [2, 1], goals: 2 }
  expect league.matches[1].side_of(0) == :away
  expect league.matches[0].side_of(2) is none
}
