import ./league { League }
import ./helpers/playground { Lunchtime, league_of, reports_of }

fn fit_all(played: League) -> List<Tenths> {
  fit(played.children.size, played.matches, played.matches.map(game => some(real_margin(game))))
}

expect [0, 7, -7, -120].map(amount => as_goals(amount)) == ["0.0", "0.7", "-0.7", "-12.0"]

test "ratings that were worked out by hand" {
  expect fit_all(league_of(["Ada 3-0 Ben"])) == [20, 0]
  expect fit_all(league_of(["Ada 3-0 Ben", "Ada 0-3 Ben"])) == [10, 10]
  expect fit_all(league_of(["Ada Ben 1-0 Cy"])) == [10, 10, 10]
  expect fit(2, league_of(["Ada 3-0 Ben", "Ada 0-9 Ben"]).matches, [30, none]) == [20, 0]
}

// The slow way: write out the normal equations, a row for each child, and eliminate each in turn.
fn eliminated(played: League) -> List<F64> {
  count = played.children.size
  var rows = List.filled_by(count, child => {
    List.filled_by(count, other => if other == child { 1.0 } else { 0.0 }) + [10.0]
  })

  for game in played.matches {
    signs = played.everyone().map(child => F64(game.side_of(child)?.sign else 0))
    for child, sign in signs {
      for at, term in signs + [10.0 * F64(game.margin())] { rows[child][at] += sign * term }
    }
  }

  for child in 0..count {
    pivot = rows[child].map(term => term / rows[child][child])
    for edit row in rows {
      row = List.filled_by(count + 1, at => row[at] - row[child] * pivot[at])
    }

    rows[child] = pivot
  }

  rows.map(row => row[count])
}

test "the solver agrees with a slow one" (lunchtimes: List<Lunchtime>) {
  played = League(reports_of(lunchtimes))
  exact = eliminated(played)
  for child, rating in fit_all(played) { expect (F64(rating) - exact[child]).abs() <= 0.501 }
}

test "a fixture that is played over and over is rated exactly, just past a rounding edge" {
  var lines: List<Str> = ["Cy Eli Fay 3-0 Ada Ben Gus", "Cy Eli Fay 6-0 Ada Ben Gus"]
  lines.grow_by(2, "Cy Dev Eli Fay 0-6 Ada Ben Gus")
  lines.grow_by(67, "Cy Eli Fay 0-6 Ada Ben Gus")
  played = league_of(lines)
  expect (eliminated(played)[0] - 0.5091).abs() < 0.0001  // This was worked out in fractions.
  expect fit_all(played) == [1, 1, 1, 19, 19, 19, 1]
}
