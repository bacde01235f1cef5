// Rates children by the goals that each is worth to a side. A match's predicted margin is the
// home side's total rating minus the away side's.
import ./league { Child, Match }

// Ratings are whole tenths of a goal, so the figures that are printed are the ones that decide.
pub type Tenths = Int

pub const one_goal: Tenths = 10

// What a child is worth until results say otherwise. It makes the larger side the favorite.
pub const newcomer: Tenths = one_goal

pub fn as_goals(amount: Tenths) -> Text {
  "{if amount < 0 { "-" } else { "" }}{amount.abs() / 10}.{amount.abs() % 10}"
}

pub fn real_margin(game: Match) -> Tenths { game.margin() * one_goal }

pub fn predicted_margin(game: Match, ratings: [Tenths]) -> Tenths {
  game.home.players.sum(child => ratings[child]) - game.away.players.sum(child => ratings[child])
}

// Ridge regression: minimizes the squared errors in the margins, plus each rating's squared
// distance from a newcomer's. `margins` has what the children earned in each match, or none to
// leave that match out.
pub fn fit(child_count: Size, matches: [Match], margins: [Tenths?]) -> List<Tenths> {
  require margins.size == matches.size

  baseline = List.filled(child_count, newcomer)
  var surplus = List.filled(child_count, 0.0)
  for at, game in matches {
    if margins[at] is some(margin) {
      credit(edit surplus, game, F64(margin - predicted_margin(game, baseline)))
    }
  }

  offsets = solve(surplus, trial => {
    var product = copy trial
    for at, game in matches {
      if margins[at] is not none { credit(edit product, game, difference(game, trial)) }
    }

    product
  })

  offsets.map(offset => newcomer + rounded(offset))
}

// The first rounding removes the solver's noise, which could otherwise split a tie at a half.
fn rounded(value: F64) -> Int {
  ((value * 1e4).round() / 1e4).round().to_int() else panic("a rating is finite")
}

// Adds the amount to each home player's total, and takes it from each away player's.
fn credit(edit totals: [F64], game: Match, amount: F64) {
  for child in game.home.players { totals[child] += amount }
  for child in game.away.players { totals[child] -= amount }
}

fn difference(game: Match, values: [F64]) -> F64 {
  game.home.players.sum(child => values[child]) - game.away.players.sum(child => values[child])
}

fn dot(first: [F64], second: [F64]) -> F64 {
  var total = 0.0
  for at, value in first { total += value * second[at] }
  total
}

// Finds x such that multiply(x) is the target, by conjugate gradients. `multiply` has to stand
// for a symmetric, positive definite matrix.
fn solve(target: [F64], multiply: fn([F64]) -> List<F64>) -> List<F64> {
  var solution = List.filled(target.size, 0.0), residual = copy target, direction = copy target
  var error = dot(residual, residual)
  tolerance = error * 1e-22
  while error > tolerance {
    product = multiply(direction)
    step = error / dot(direction, product)
    for at in 0..target.size {
      solution[at] += step * direction[at]
      residual[at] -= step * product[at]
    }

    previous_error = replace(edit error, dot(residual, residual))
    for at in 0..target.size {
      direction[at] = residual[at] + direction[at] * error / previous_error
    }
  }

  solution
}
