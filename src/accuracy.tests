// Measures how often the friend that is found is the one who played, when goals are as much a
// matter of luck as they really are. README.md quotes these figures, so change it with them.
import random { Rng }
import ./analysis
import ./league { League, Side }
import ./helpers/playground { class_of }
import ./reports { Goals, Report }

const seasons = 200

// A Poisson count, by Knuth's method.
fn goals(edit rng: Rng, average: F64) -> Goals {
  var count = 0, product = rng.float()
  while product > (-average).exp() {
    count += 1
    product *= rng.float()
  }

  Goals(count)
}

// Ten children, worth from 0.0 to 1.8 goals, are shuffled into five a side. Each side averages two
// goals, plus its lead if it has one. A friend who comes joins the weaker side.
fn lunchtime(edit rng: Rng, friend_worth: F64?) -> (Report, Side?) {
  class = class_of(10)
  order = rng.sample(List.filled_by(10, child => child), 10)
  (home, away) = (order[..5], order[5..])
  gap = 0.2 * F64(home.sum() - away.sum())
  weaker: Side = if gap < 0.0 { :home } else { :away }
  lead = gap + F64(weaker.sign) * (friend_worth else 0.0)
  report = Report {
    home: home.map(child => class[child]),
    home_goals: goals(edit rng, 2.0 + max(lead, 0.0)),
    away_goals: goals(edit rng, 2.0 + max(-lead, 0.0)),
    away: away.map(child => class[child]),
  }

  (report, friend_worth.map(_ => weaker))
}

// The last three count appearances.
data Tally { seasons_with_friend: Int = 0, played: Int = 0, found: Int = 0, invented: Int = 0 }

// Each season has 15 matches, and a friend who exists comes to every fifth.
fn measure(friend_worth: F64?) -> Tally {
  var tally = Tally {}, rng = random.new(1)
  for _ in 0..seasons {
    days = List.filled_by(15, day => {
      lunchtime(edit rng, if day % 5 == 4 { friend_worth } else { none })
    })

    found = analysis.analyze(League(days.map(day => day.0))).friend
    if found.appearances() > 0 { tally.seasons_with_friend += 1 }
    for at, (_, truth) in days {
      if truth is not none { tally.played += 1 }
      if found.sides[at] is none { continue }
      if found.sides[at] == truth { tally.found += 1 } else { tally.invented += 1 }
    }
  }

  tally
}

test "these seasons' goals have a Poisson count's mean and variance" {
  var rng = random.new(1)
  counts = List.filled_by(10_000, _ => F64(goals(edit rng, 2.0)))
  expect (counts.sum() / 10_000.0 - 2.0).abs() < 0.05
  expect (counts.sum(count => (count - 2.0).powi(2)) / 10_000.0 - 2.0).abs() < 0.1
}

test "where no friend played, luck is nearly always put down to one" {
  set_time_limit(120s)
  expect measure(none) == Tally { seasons_with_friend: 190, invented: 374 }
}

test "where a friend worth 6 goals played, a third of the appearances are found" {
  set_time_limit(120s)
  expect measure(6.0) == Tally { seasons_with_friend: 198, played: 600, found: 200, invented: 332 }
}
