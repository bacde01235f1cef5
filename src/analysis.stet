// Rates the children and finds the friend together. Each depends on the other: an upset flatters
// its winners' ratings, and flattered ratings hide the upset.
import random
import ./friend { Friend, Outcome }
import ./league { Child, League, Match, Side }
import ./ratings { Tenths }
import ./rematches

pub type Analysis {
  // The part of each margin that the children are credited with, and rated on.
  earned: List<Tenths?>,
  pub readonly ratings: List<Tenths>,
  pub readonly outcomes: List<Outcome>,
  pub readonly friend: Friend,
}
  claim friend.accounts_for(@friend, @outcomes)

// Whether each outcome is that match's score, set against the published ratings of its two sides.
pub spec fn is_about(found: Analysis, played: League) -> Bool {
  found.outcomes.size == played.matches.size and every at, game in played.matches {
    found.outcomes[at].real == 10 * (Int(game.home.goals) - Int(game.away.goals))
      and found.outcomes[at].predicted
        == worth(game.home.players, found.ratings) - worth(game.away.players, found.ratings)
  }
}

spec fn worth(team: [Child], rated: [Tenths]) -> Int { team.sum(child => rated.get(child) else 0) }

// If the only match was won or drawn by a side that was two or more children short, the friend
// played for them. Each child is worth a goal, and the friend the shortfall plus the margin.
pub spec fn explains_lone_giant_killing(found: Analysis, played: League) -> Bool {
  [game] = played.matches else return true
  every side: Side {
    shortfall = game.team(side.other()).players.size - game.team(side).players.size
    lead = Int(game.team(side).goals) - Int(game.team(side.other()).goals)
    if shortfall >= 2 and lead >= 0 {
      found.friend.sides.get(0) == some(some(side))
        and found.friend.strength == 10 * (shortfall + lead)
        and found.ratings.all(rating => rating == 10)
    }
  }
}

// A season that is just one giant-killing has a rule of its own. Any other is searched.
pub fn analyze(played: League) -> Analysis {
  claim is_about(result, played)
  claim explains_lone_giant_killing(result, played)

  if played.matches is [game] and is_giant_killing(game) { return credit_to_friend(played) }
  search(played)
}

fn is_giant_killing(game: Match) -> Bool {
  Side.all.any(side => {
    (team, rivals) = (game.team(side), game.team(side.other()))
    is_two_short = rivals.players.size - team.players.size >= 2
    won_or_drew = team.goals >= rivals.goals
    is_two_short and won_or_drew
  })
}

// The search would excuse a lone giant-killing by rating its winners as stars, on no other
// evidence. So the children are left as newcomers, and the friend makes up the whole difference.
fn credit_to_friend(played: League) -> Analysis {
  proved require played.matches.size == 1
  claim is_about(result, played) and explains_lone_giant_killing(result, played)

  // The match is left out of what the children earned, so that `ratings_after` doesn't rate them on
  // it either.
  earned: List<Tenths?> = [none]
  found = find_friend(played, List.filled(played.children.size, ratings.newcomer), earned)

  // Each side is worth its head count, so the short one should have lost by its shortfall.
  spec game = played.matches[0]
  prove worth(game.home.players, found.ratings) == 10 * game.home.players.size
    and worth(game.away.players, found.ratings) == 10 * game.away.players.size
  proof friend.fills_a_lone_upset(found.friend, found.outcomes)
  found
}

// These bound the search's effort, and not what it can be given.
const guesses = 100
const rounds_per_guess = 30

// A few upsets can cover for each other, so doubting one match at a time doesn't find them. This
// makes many guesses at which matches to doubt, and keeps the best explanation. The guesses come
// from a fixed seed, so the same matches always get the same answer.
fn search(played: League) -> Analysis {
  claim is_about(result, played)

  are_usual = List.filled_by(played.matches.size, at => rematches.went_as_usual(played, at))
  var rng = random.new(0)
  var best = try_guess(played, List.filled(played.matches.size, false))
  for _ in 0..guesses {
    candidate = try_guess(played, played.matches.map(_ => rng.chance(0.5)))
    if candidate.cost(played, are_usual) < best.cost(played, are_usual) { best = candidate }
  }

  refine_until_repeat(played, best)
}

// Rates the children without the doubted matches. Then it rates them on every match, less the
// friend's goals, until nothing changes or the guess has had its rounds.
fn try_guess(played: League, doubts: [Bool]) -> Analysis {
  claim is_about(result, played)

  trusted = List.filled_by(doubts.size, at => if doubts[at] {
    none
  } else {
    some(ratings.real_margin(played.matches[at]))
  })

  var current = rate_and_find_friend(played, trusted)
  for _ in 0..rounds_per_guess {
    earned = current.margins_less_friend()
    if earned == current.earned { break }
    current = rate_and_find_friend(played, earned)
  }

  current
}

// Huge scores need more rounds than a guess gets, so the best guess carries on until an answer
// repeats. Waiting for nothing to change could take forever: ratings are rounded to tenths, and
// that can leave two strengths that each lead to the other.
fn refine_until_repeat(played: League, take best: Analysis) -> Analysis {
  claim is_about(result, played)

  var current = best, seen = Set<Friend>()
  while seen.add(current.friend) {
    current = rate_and_find_friend(played, current.margins_less_friend())
  }

  current
}

// One round of the search: rates the children on these margins, and then finds the friend.
fn rate_and_find_friend(played: League, take earned: List<Tenths?>) -> Analysis {
  claim is_about(result, played)

  find_friend(played, ratings.fit(played.children.size, played.matches, earned), earned)
}

// Finds the friend that suits these ratings, which it doesn't change.
fn find_friend(played: League, take rated: List<Tenths>, take earned: List<Tenths?>) -> Analysis {
  claim is_about(result, played) and result.ratings == rated

  outcomes = played.matches.map(game => Outcome {
    predicted: ratings.predicted_margin(game, rated),
    real: ratings.real_margin(game),
  })

  Analysis { earned, ratings: rated, friend: friend.find(outcomes), outcomes }
}

fn Analysis.margins_less_friend(self) -> List<Tenths?> {
  List.filled_by(@outcomes.size, at => some(@outcomes[at].real - @friend.effect(at)))
}

// The squared error that an appearance has to remove to be believed. Without this, the search
// would bend the ratings to turn ordinary luck into upsets.
const cost_of_appearance = F64(friend.least_upset * friend.least_upset)

// What the ratings minimize, plus the cost of believing in each appearance.
fn Analysis.cost(self, played: League, are_usual: [Bool]) -> F64 {
  var total = cost_of_appearance * F64(@friend.appearances())
  total += @cost_of_usual_results(played, are_usual)
  for rating in @ratings { total += F64(rating - ratings.newcomer).powi(2) }
  for at, outcome in @outcomes {
    total += F64(outcome.real - outcome.predicted - @friend.effect(at)).powi(2)
  }

  total
}

// When the same sides have had different results, the friend can explain either. The odd one out is
// the likelier upset, whichever was bigger. So it costs extra to put the usual result down to the
// friend, unless that side was outnumbered.
fn Analysis.cost_of_usual_results(self, played: League, are_usual: [Bool]) -> F64 {
  // An appearance that fits its match exactly removes the strength squared from the error. Charging
  // half of that tips a close choice, without taking away all that the appearance is worth.
  // The half is a judgment, and isn't derived from anything.
  charge = F64(@friend.strength).powi(2) / 2.0
  var total = 0.0
  for at, game in played.matches {
    side = @friend.sides[at] else continue
    is_outnumbered = game.team(side).players.size < game.team(side.other()).players.size
    if are_usual[at] and not is_outnumbered { total += charge }
  }

  total
}

// The children's ratings as of an earlier day, given what is now known about the friend.
pub fn Analysis.ratings_after(self, played: League, match_count: Int) -> List<Tenths> {
  ratings.fit(played.children.size, played.matches[..match_count], @earned[..match_count])
}
