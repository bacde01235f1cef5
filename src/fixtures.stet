// The sides for a match that hasn't been played yet: "Ada, Cy vs Ben, Dev".
import unicode
import ./names
import ./reports { Goals, Report }

// Yours is the home side.
pub data Fixture { home: List<Text>, away: List<Text> }

pub type Problem = bad_sides | number_in_name(Text) | bad_score | not_in_fixture(Text)

pub fn Problem.message(self) -> Text {
  match self {
    :bad_sides => "Put \"vs\" between the sides, like this: Ada, Cy vs Ben, Dev"
    :number_in_name(name) => "Part of \"{name}\" would be taken for a score."
    :bad_score => "Give the score, yours first, like this: score 3-1"
    :not_in_fixture(name) => "{name} is not in the fixture."
  }
}

pub fn Fixture.players(self) -> List<Text> { @home + @away }

pub fn Fixture.summary(self) -> Text { "{@home.join(", ")} vs {@away.join(", ")}" }

pub fn Fixture.headline(self) -> Text { "Fixture: {@summary()}" }

// Reads a summary. Spaces don't separate its names.
pub fn parse(text: Str) -> Fixture {
  spaced = text.replace(",", " , ")
  words = unicode.words(spaced)
  [first, second] =
    words.split_where(word => word.equals_no_case_ascii("vs")) else fail Problem.bad_sides
  home = names.parse_list(first.join(" "), :commas)
  away = names.parse_list(second.join(" "), :commas)
  reports.check_sides(home, away)
  for name in home + away { check_fits_result(name) }
  Fixture { home, away }
}

// A child's name has to be in a result one day, where only a comma can keep a number in a name.
pub fn check_fits_result(name: Str) {
  if reports.has_score("{name},") { fail Problem.number_in_name(name) }
}

// Reads "3-1" or "3-1 without Ada, Ben" as this fixture's result. The absentees are listed as in a
// result, so `whole_names` need no comma, and nor do the fixture's own.
pub fn Fixture.scored(self, typed: Str, whole_names: [Text]) -> Report {
  // Nobody is added, and nobody changes sides.
  claim if succeeds {
    (every name in result.home { @home.has(name) })
      and every name in result.away { @away.has(name) }
  }

  words = unicode.words(typed)
  end = words.find_where(word => not reports.is_part_of_score(word)) else words.size
  (home_goals, away_goals) = reports.parse_score(words[..end].join(" ")) catch :bad_score {
    fail Problem.bad_score
  }

  absent = parse_absentees(words[end..], whole_names + @players())
  @played_without(absent, home_goals, away_goals)
}

fn parse_absentees(words: [Str], whole_names: [Text]) -> List<Text> {
  first = words.first() else return []
  if not first.equals_no_case_ascii("without") { fail Problem.bad_score }
  list = words[1..].join(" ")
  absent = names.parse_list(list, names.separator_of(list), whole_names)
  if absent.is_empty() { fail Problem.bad_score }
  absent
}

fn Fixture.played_without(self, absent: [Text], home_goals: Goals, away_goals: Goals) -> Report {
  expected = Set.of(@players().map(name => names.key(name)))
  if absent.first_where(name => not expected.has(names.key(name))) is some(stranger) {
    fail Problem.not_in_fixture(stranger)
  }

  reports.check_listed_once(absent)
  home = present(@home, absent)
  away = present(@away, absent)
  reports.check_sides(home, away)
  Report { home, home_goals, away_goals, away }
}

fn present(side: [Text], absent: [Text]) -> List<Text> {
  keys = absent.map(name => names.key(name))
  side.filter(name => not keys.has(names.key(name)))
}
