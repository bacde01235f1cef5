// Makes up a season of lunchtime football, in which an imaginary friend really does play.
import random { Rng }
import ./analysis
import ./league { League, Side }
import ./luck
import ./names
import ./reports { Goals, Report }

// `friend_sides` is the truth, which only the tests look at. The tool has to work it out.
pub data Season { reports: List<Report>, smallest: List<Text>, friend_sides: List<Side?> }

const match_count = 15

// Each name has its own initial, since that is what an interchange shows.
const register = "Ada Ben Cleo Dev Esme Femi Gus Hana Ivo Jun Kit Lola Mo Nia Otis Priya Rafa Sol"

// The goals that each child is worth, from the smallest to the biggest.
const abilities = [0.0, 0.2, 0.4, 0.8, 1.0, 1.2, 1.5, 1.9, 2.3]
const friend_ability = 8.0

data Pupil { name: Text, ability: F64 }

data Teams { home: List<Pupil>, away: List<Pupil> }

fn Teams.advantage(self) -> F64 {
  @home.sum(pupil => pupil.ability) - @away.sum(pupil => pupil.ability)
}

// In about 3 seasons in 100, the results make the three smallest look good enough to have won by
// themselves. The tool mustn't be told otherwise, so such a season is thrown away for the next.
pub fn make_up(seed: Int, friend_name: Str) -> Season {
  var rng = random.new(seed)
  var season = make_up_once(edit rng, friend_name)
  while not season.is_giant_killing_explained() { season = make_up_once(edit rng, friend_name) }
  season
}

// Whether the results alone put the friend with the three smallest when they beat everyone.
fn Season.is_giant_killing_explained(self) -> Bool {
  day = @reports.find_where(report => {
    report.home == @smallest and report.players().size == abilities.size
  }) else panic("the three smallest play everyone")

  analysis.analyze(League(@reports)).friend.sides[day] == :home
}

// A season as it comes, whatever the tool would make of it. A child who would have the friend's
// name gets another, and the season is otherwise the same.
pub fn make_up_once(edit rng: Rng, friend_name: Str) -> Season {
  sampled = rng.sample(register.words().list(), abilities.size)
  spare = register.words().first_where(name => not sampled.has(name)) else panic("a name is left")
  chosen = sampled.map(name => if names.are_same(name, friend_name) { spare } else { name })
  pupils = List.filled_by(abilities.size, at => Pupil { name: chosen[at], ability: abilities[at] })

  // The friend stays away for the first few days, and saves the best for the last visit.
  later_days = List.filled_by(match_count - 3, day => day + 3)
  visits = rng.sample(later_days, 3).sorted()

  var season = Season { reports: [], smallest: names_of(pupils[..3]), friend_sides: [] }
  for day in 0..match_count {
    (report, side) = if visits.last() == day {
      giant_killing(edit rng, pupils)
    } else if visits.has(day) {
      upset(edit rng, pupils)
    } else {
      ordinary_match(edit rng, pupils)
    }

    season.reports.push(report)
    season.friend_sides.push(side)
  }

  season
}

// A few children may be kept in, and the rest split as evenly as they can.
fn pick_sides(edit rng: Rng, pupils: [Pupil]) -> Teams {
  count = rng.between(pupils.size - 3, pupils.size)
  playing = rng.sample(pupils, count)
  Teams { home: playing[..count / 2], away: playing[count / 2..] }
}

fn ordinary_match(edit rng: Rng, pupils: [Pupil]) -> (Report, Side?) {
  teams = pick_sides(edit rng, pupils)
  (play(edit rng, teams, teams.advantage()), none)
}

// The friend joins a side that is plainly outmatched.
fn upset(edit rng: Rng, pupils: [Pupil]) -> (Report, Side?) {
  var teams = pick_sides(edit rng, pupils)
  while teams.advantage().abs() < 3.0 { teams = pick_sides(edit rng, pupils) }
  side: Side = if teams.advantage() < 0.0 { :home } else { :away }
  (play(edit rng, teams, teams.advantage() + F64(side.sign) * friend_ability), side)
}

// The three smallest beat everyone.
fn giant_killing(edit rng: Rng, pupils: [Pupil]) -> (Report, Side?) {
  (play(edit rng, Teams { home: pupils[..3], away: pupils[3..] }, 1.5), :home)
}

fn play(edit rng: Rng, teams: Teams, advantage: F64) -> Report {
  (home_goals, away_goals) = luck.imagine_score(edit rng, advantage)
  Report {
    home: names_of(teams.home),
    home_goals: Goals(home_goals),
    away_goals: Goals(away_goals),
    away: names_of(teams.away),
  }
}

fn names_of(pupils: [Pupil]) -> List<Text> { pupils.map(pupil => pupil.name).sorted() }
