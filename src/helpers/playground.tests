// Generated playgrounds, which the other tests share.
import random { Rng }
import ../league { League }
import ../network { Network }
import ../reports { Goals, Report }

pub type Place = home | away | resting
pub type FewGoals = u32 where it <= 12

pub const children: List<Text> = ["Ada", "Ben", "Cy", "Dev", "Eli", "Fay", "Gus"]

// Where each child was in one lunchtime, and the score.
pub data Lunchtime { places: [Place; 7], home_goals: FewGoals, away_goals: FewGoals }

fn Lunchtime.names_at(self, place: Place) -> List<Text> {
  var found = List<Text>()
  for at, name in children {
    if @places[at] == place { found.push(name) }
  }

  found
}

// There's no match in a lunchtime when a side has nobody on it.
pub fn reports_of(lunchtimes: [Lunchtime]) -> List<Report> {
  all = lunchtimes.map(day => Report {
    home: day.names_at(:home),
    home_goals: day.home_goals,
    away_goals: day.away_goals,
    away: day.names_at(:away),
  })

  all.filter(report => not report.home.is_empty() and not report.away.is_empty())
}

// Every name starts with the same letter, so all but one of them need some other badge.
pub fn class_of(size: Size) -> List<Text> { List.filled_by(size, at => "Kid{at}") }

// Any of the class may play, on sides of any sizes, and the score has nothing to do with who did.
pub fn free_for_all(edit rng: Rng, class: [Text], most_goals: Goals) -> Report {
  playing = rng.sample(class, rng.between(2, class.size))
  cut = rng.between(1, playing.size - 1)
  Report {
    home: playing[..cut],
    home_goals: Goals(rng.between(0, most_goals)),
    away_goals: Goals(rng.between(0, most_goals)),
    away: playing[cut..],
  }
}

pub fn league_of(lines: [Str]) -> League { League(lines.map(line => reports.parse(line))) }

pub fn network_of(lines: [Str]) -> Network {
  Network(lines.map(line => reports.parse(line)), "Nobody")
}
