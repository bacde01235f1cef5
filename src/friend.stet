// Finds the imaginary friend's strength and appearances, given what each match should have been.
import ./league { Side }
import ./ratings { Tenths }

// A match's margins, for the home side. The prediction counts only the real children.
pub data Outcome { predicted: Tenths, real: Tenths }

pub const least_upset: Tenths = 2 * ratings.one_goal

pub fn Outcome.miss(self) -> Tenths { (@real - @predicted).abs() }

// The side that should have lost and didn't, if the prediction was far enough out.
pub fn Outcome.upset_by(self) -> Side? {
  if @miss() < least_upset { return none }
  if @predicted < 0 <= @real { :home } else if @real <= 0 < @predicted { :away } else { none }
}

// How much there is for a friend to explain.
fn Outcome.surprise(self) -> Tenths {
  if @upset_by() is none { 0 } else { @miss() }
}

// The side that a friend of this strength played for. One who is twice as strong as the miss
// would overshoot the real score by as much as the children fall short of it.
fn Outcome.friend_side(self, strength: Tenths) -> Side? {
  if 0 < strength < 2 * @miss() { @upset_by() } else { none }
}

// `sides` has one entry for each match, so the friend can't be on both sides of one.
pub data Friend { strength: Tenths, sides: List<Side?> }

pub fn Friend.appearances(self) -> Int { @sides.count(side => side is not none) }

// What the friend adds to the home side's margin in a match.
pub fn Friend.effect(self, at: Int) -> Tenths {
  if @sides[at] is some(side) { side.sign * @strength } else { 0 }
}

pub fn find(outcomes: [Outcome]) -> Friend {
  claim result.sides.size == outcomes.size

  // The friend appears only where that brings the prediction closer to the real score.
  claim every at, outcome in outcomes {
    if result.sides[at] is not none {
      (outcome.predicted + result.effect(at) - outcome.real).abs()
        < (outcome.predicted - outcome.real).abs()
    }
  }

  // No favorite has its win put down to the friend, and the friend is never blamed for a defeat.
  claim every at, outcome in outcomes {
    match result.sides[at] {
      some(:home) => outcome.predicted < 0 and outcome.real >= 0
      some(:away) => outcome.predicted > 0 and outcome.real <= 0
      none => true
    }
  }

  strength = best_strength(outcomes.map(outcome => outcome.surprise()).sorted())
  Friend { strength, sides: outcomes.map(outcome => outcome.friend_side(strength)) }
}

// The strength that removes the most squared error. Whatever its strength, a friend helps with
// the largest few surprises, and suits them best at their mean. So only those means are tried.
fn best_strength(surprises: [Tenths]) -> Tenths {
  var best = 0, best_gain = i128(0), total = 0
  for at, surprise in reverse surprises {
    total += surprise
    count = surprises.size - at
    mean = (2 * total + count) / (2 * count)
    gain = i128(mean) * (2 * total - count * mean)
    if gain > best_gain {
      best = mean
      best_gain = gain
    }
  }

  best
}
