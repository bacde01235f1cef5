// Finds the imaginary friend's strength and appearances, given what each match should have been.
import ./league { Side }
import ./ratings { Tenths }

// A match's margins, for the home side. The prediction counts only the real children.
pub data Outcome { predicted: Tenths, real: Tenths }

pub const least_upset: Tenths = 2 * ratings.one_goal

pub fn Outcome.miss(self) -> Tenths { (@real - @predicted).abs() }

// The side that should have lost and didn't, if the prediction was far enough out.
pub fn Outcome.upset_by(self) -> Side? {
  if @miss() < least_upset { return none }
  if @predicted < 0 <= @real { :home } else if @real <= 0 < @predicted { :away } else { none }
}

// How much there is for a friend to explain.
fn Outcome.surprise(self) -> Tenths {
  if @upset_by() is none { 0 } else { @miss() }
}

// The side that a friend of this strength played for. One who is twice as strong as the miss
// would overshoot the real score by as much as the children fall short of it.
fn Outcome.friend_side(self, strength: Tenths) -> Side? {
  if 0 < strength < 2 * @miss() { @upset_by() } else { none }
}

// `sides` has one entry for each match, so the friend can't be on both sides of one.
pub data Friend { strength: Tenths, sides: List<Side?> }

pub fn Friend.appearances(self) -> Int { @sides.count(side => side is not none) }

// What the friend adds to the home side's margin in a match.
pub fn Friend.effect(self, at: Int) -> Tenths {
  claim result == help(@strength, @sides[at])

  if @sides[at] is some(side) { side.sign * @strength } else { 0 }
}

// The rules for the friend, given these outcomes.
pub spec fn accounts_for(found: Friend, outcomes: [Outcome]) -> Bool {
  found.sides.size == outcomes.size
    and brings_closer(found, outcomes)
    and helps_only_underdogs(found, outcomes)
    and leaves_least_error(found, outcomes)
}

// The friend appears only where that brings the prediction closer to the real score.
spec fn brings_closer(found: Friend, outcomes: [Outcome]) -> Bool {
  every at, outcome in outcomes {
    if found.sides.get(at) is some(some(side)) {
      (outcome.predicted + help(found.strength, side) - outcome.real).abs()
        < (outcome.predicted - outcome.real).abs()
    }
  }
}

// No favorite has its win put down to the friend, and the friend is never blamed for a defeat.
spec fn helps_only_underdogs(found: Friend, outcomes: [Outcome]) -> Bool {
  every at, outcome in outcomes {
    match found.sides.get(at) else none {
      some(:home) => outcome.predicted < 0 and outcome.real >= 0
      some(:away) => outcome.predicted > 0 and outcome.real <= 0
      none => true
    }
  }
}

// No other appearances would leave less error, and nor would any other strength.
spec fn leaves_least_error(found: Friend, outcomes: [Outcome]) -> Bool {
  (every at, outcome in outcomes {
    error(outcome, found.strength, found.sides.get(at) else none)
      == least_error(outcome, found.strength)
  })
    and every rival: Tenths {
      if rival >= 0 {
        total_error(outcomes, found.strength) <= total_error(outcomes, rival)
      }
    }
}

pub fn find(outcomes: [Outcome]) -> Friend {
  claim accounts_for(result, outcomes)

  surprises = outcomes.map(outcome => outcome.surprise())
  spec by_match = surprises
  rising = surprises.sorted()
  strength = best_strength(rising)
  prove every rival: Tenths {
    total_error(outcomes, rival) == total_error(outcomes, 0) - total_gain(rising, rival)
  } by {
    gain_is_error_removed(outcomes, by_match, rival)
  }

  Friend { strength, sides: outcomes.map(outcome => outcome.friend_side(strength)) }
}

// The strength that removes the most squared error. Whatever its strength, a friend helps with
// the largest few surprises, and suits them best at their mean. So only those means are tried.
fn best_strength(surprises: [Tenths]) -> Tenths {
  proved require surprises.is_sorted() and surprises.all(surprise => surprise >= 0)
  claim result >= 0
  claim every rival: Tenths {
    if rival >= 0 {
      total_gain(surprises, rival) <= total_gain(surprises, result)
    }
  }

  var best = 0, best_gain = i128(0), total = 0
  for at, surprise in reverse surprises {
    invariant best >= 0 and total >= 0 and total == surprises[at..].sum()
    invariant best_gain <= total_gain(surprises[at..], best)
    invariant every rival: Tenths {
      if rival >= 0 { total_gain(surprises[at..], rival) <= best_gain }
    }

    total += surprise
    count = surprises.size - at
    mean = (2 * total + count) / (2 * count)
    gain = i128(mean) * (2 * total - count * mean)
    prove surprises[at..].all(larger => larger >= surprise)
    proof gain_from_all(surprises[at..], mean)
    prove every rival: Tenths {
      if 0 <= rival <= 2 * surprise { total_gain(surprises[at..], rival) <= gain }
    } by {
      gain_from_all(surprises[at..], rival)
      mean_is_best(total, count, mean, rival)
    }

    if gain > best_gain {
      best = mean
      best_gain = gain
    }
  }

  best
}

// What the claims mean by an upset, and by how well a friend explains one.

spec fn underdogs(outcome: Outcome) -> Side? {
  gap = outcome.real - outcome.predicted
  if outcome.predicted < 0 and outcome.real >= 0 and gap >= 20 { return :home }
  if outcome.predicted > 0 and outcome.real <= 0 and gap <= -20 { return :away }
  none
}

spec fn help(strength: Int, side: Side?) -> Int {
  if side == :home { strength } else if side == :away { -strength } else { 0 }
}

spec fn error(outcome: Outcome, strength: Int, side: Side?) -> Int {
  gap = outcome.real - (outcome.predicted + help(strength, side))
  gap * gap
}

// The friend may join the underdogs in an upset, or stay away.
spec fn least_error(outcome: Outcome, strength: Int) -> Int {
  min(error(outcome, strength, underdogs(outcome)), error(outcome, strength, none))
}

spec fn total_error(outcomes: [Outcome], strength: Int) -> Int {
  outcomes.sum(outcome => least_error(outcome, strength))
}

// The squared error that a friend removes from one match.
spec fn gain_of(surprise: Int, strength: Int) -> Int {
  max(strength * (2 * surprise - strength), 0)
}

spec fn total_gain(surprises: [Int], strength: Int) -> Int {
  surprises.sum(surprise => gain_of(surprise, strength))
}

// With just one upset to explain, the best friend is the one who leaves no error at all.
pub proof fn fills_a_lone_upset(found: Friend, outcomes: [Outcome]) {
  require outcomes.size == 1 and accounts_for(found, outcomes)
  require outcomes[0].miss() <= Int.max_value()
  claim if outcomes[0].upset_by() is some(side) {
    found.sides[0] == side and found.strength == outcomes[0].miss()
  }

  spec outcome = outcomes[0]
  if outcome.upset_by() is not none {
    prove total_error(outcomes, outcome.miss()) == 0
    prove total_error(outcomes, found.strength) == least_error(outcome, found.strength)
    prove outcome.real == outcome.predicted + help(found.strength, found.sides[0])
  }
}

proof fn gain_is_error_removed(outcomes: [Outcome], surprises: [Int], strength: Int) {
  require surprises.size == outcomes.size
  require every at, outcome in outcomes {
    surprises[at]
      == if underdogs(outcome) is none { 0 } else { (outcome.real - outcome.predicted).abs() }
  }

  claim total_error(outcomes, strength)
    == total_error(outcomes, 0) - total_gain(surprises, strength)

  if outcomes.size > 0 {
    gain_is_error_removed(outcomes[1..], surprises[1..], strength)
    prove least_error(outcomes[0], strength)
      == least_error(outcomes[0], 0) - gain_of(surprises[0], strength)
  }
}

// Playing in every one of these matches is one option, and it's the best if it helps in each.
proof fn gain_from_all(surprises: [Int], strength: Int) {
  spec from_all = strength * (2 * surprises.sum() - surprises.size * strength)
  claim total_gain(surprises, strength) >= from_all
  claim if surprises.all(surprise => 0 <= strength <= 2 * surprise) {
    total_gain(surprises, strength) == from_all
  }

  if surprises.size > 0 { gain_from_all(surprises[1..], strength) }
}

proof fn mean_is_best(total: Int, count: Int, mean: Int, rival: Int) {
  require count > 0 and -count <= 2 * (total - count * mean) <= count
  claim rival * (2 * total - count * rival) <= mean * (2 * total - count * mean)
}
