type Margin = Int where -90 <= it <= 90

fn outcomes_of(margins: [(Margin, Margin)]) -> List<Outcome> {
  margins.map(((predicted, real)) => Outcome { predicted, real })
}

test "there's no friend without an upset" {
  // A rout by the favorite, a win between equals, a narrow surprise and a narrow defeat.
  found = find(outcomes_of([(10, 90), (0, 50), (-9, 10), (-60, -10)]))
  expect found.strength == 0 and found.appearances() == 0
  expect find([]) == Friend { strength: 0, sides: [] }
}

test "a strong friend stays out of a small upset" {
  expect find(outcomes_of([(-40, 30), (20, 20), (50, -40), (-10, 10)]))
    == Friend { strength: 80, sides: [:home, none, :away, none] }
}

test "a draw can be an upset" {
  expect find(outcomes_of([(20, 0)])) == Friend { strength: 20, sides: [:away] }
}

fn square(n: Int) -> Int { n * n }

test "trying every strength finds nothing better" (margins: List<(Margin, Margin)>) {
  found = find(outcomes_of(margins))
  var error = 0
  for at, (predicted, real) in margins { error += square(real - predicted - found.effect(at)) }

  for strength in 0..=200 {
    expect error <= margins.sum(((predicted, real)) => {
      miss = (real - predicted).abs()
      is_upset = predicted != 0 and predicted * real <= 0 and miss >= 20
      if is_upset { min(square(miss), square(miss - strength)) } else { square(miss) }
    })
  }
}
