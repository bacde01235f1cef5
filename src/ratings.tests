import ./league { League }
import ./playground { Lunchtime, league_of, reports_of }

fn fit_all(played: League) -> List<Tenths> {
  fit(played.children.size, played.matches, played.matches.map(game => some(real_margin(game))))
}

expect [0, 7, -7, -120].map(amount => as_goals(amount)) == ["0.0", "0.7", "-0.7", "-12.0"]

test "ratings that were worked out by hand" {
  expect fit_all(league_of(["Ada 3-0 Ben"])) == [20, 0]
  expect fit_all(league_of(["Ada 3-0 Ben", "Ada 0-3 Ben"])) == [10, 10]
  expect fit_all(league_of(["Ada Ben 1-0 Cy"])) == [10, 10, 10]
  expect fit(2, league_of(["Ada 3-0 Ben", "Ada 0-9 Ben"]).matches, [30, none]) == [20, 0]
}

// The slow way: set each rating in turn to its best value, given the others, over and over.
fn relaxed(played: League) -> List<F64> {
  var values = List.filled(played.children.size, 10.0)
  for _ in 0..1000 {
    for child in played.everyone() {
      var pull = 10.0 - values[child], weight = 1.0
      for game in played.matches {
        side = game.side_of(child) else continue
        var miss = 10.0 * F64(game.margin())
        for player in game.home.players { miss -= values[player] }
        for player in game.away.players { miss += values[player] }
        pull += F64(side.sign) * miss
        weight += 1.0
      }

      values[child] += pull / weight
    }
  }

  values
}

test "the solver agrees with a slow one" (lunchtimes: List<Lunchtime>) {
  played = League(reports_of(lunchtimes))
  exact = relaxed(played)
  for child, rating in fit_all(played) { expect (F64(rating) - exact[child]).abs() <= 0.501 }
}
