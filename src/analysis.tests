import ./helpers/playground { FewGoals, Lunchtime, class_of, free_for_all, league_of, reports_of }
import ./reports { Goals, Report }
import ./season { Season }

test "the friend is found when the three smallest beat everyone" {
  played = league_of([
    "Dev Eli Fay 5-0 Ada Ben Cy",
    "Ada Dev Eli 3-1 Ben Cy Fay",
    "Ada Ben Cy 6-1 Dev Eli Fay",
    "Dev Eli Fay 4-0 Ada Ben Cy",
  ])
  found = analyze(played)
  expect found.friend.sides == [none, none, :home, none]

  // The smallest get no credit for it, and stay at the bottom.
  expect played.children[3..] == ["Ada", "Ben", "Cy"]
  expect found.ratings[3..].all(small => found.ratings[..3].all(big => small < big))
}

test "one match can be an upset, if the sides are uneven" {
  expect analyze(league_of(["Ada Ben Cy 5-0 Dev Eli Fay Gus Hal"])).friend.sides == [:home]
  expect analyze(league_of(["Ada Ben 5-0 Cy Dev"])).friend.sides == [none]
}

test "results that make sense need no friend" {
  expect analyze(league_of([])).friend.appearances() == 0
  expect analyze(league_of(["Ada 2-0 Ben", "Ben 2-0 Cy", "Ada 5-0 Cy", "Ben 1-2 Ada"])).friend
      .appearances()
    == 0
}

test "when an opening rout is reversed, the reversal is the upset" {
  rout = "Ada Ben Cy 0-{each(5..12)} Dev Eli Fay"
  reversal = "Ada Ben Cy {each(2..6)}-1 Dev Eli Fay"
  expect analyze(league_of([rout, reversal])).friend.sides == [none, :home]
  expect analyze(league_of([rout, rout, reversal])).friend.sides == [none, none, :home]
}

test "an opening upset isn't outvoted by the five defeats that follow it" {
  var lines: List<Str> = ["Ada Ben Cy 6-1 Dev Eli Fay"]
  lines.grow_by(5, "Ada Ben Cy 0-5 Dev Eli Fay")
  found = analyze(league_of(lines))
  expect found.friend.sides == [:home, none, none, none, none, none]
  expect found.ratings[..3].all(small => found.ratings[3..].all(big => small < big))
}

type SideSize = Int where 1 <= it <= 6
type Repeats = Int where 2 <= it <= 10
type Lead = u32 where 3 <= it <= 20

test "when the same sides keep meeting, the friend is in the odd result out, wherever it comes" (
  size: SideSize,
  repeats: Repeats,
  usual_lead: Lead,
  odd_lead: FewGoals,
  are_swapped: [Bool; 11],
) {
  class = class_of(2 * size)
  (big, small) = (class[..size], class[size..])
  odd_day = each(0, 1, repeats)
  reported = List.filled_by(repeats + 1, day => {
    (big_goals, small_goals): (Goals, Goals) = if day == odd_day {
      (0, odd_lead)
    } else {
      (usual_lead, 0)
    }

    if are_swapped[day] {
      Report { home: small, home_goals: small_goals, away_goals: big_goals, away: big }
    } else {
      Report { home: big, home_goals: big_goals, away_goals: small_goals, away: small }
    }
  })

  for day, side in analyze(League(reported)).friend.sides {
    expect (side is not none) == (day == odd_day)
  }
}

// `make_up` throws away the seasons that the tool gets most wrong, which would flatter a measure.
fn unsifted_season(seed: Int) -> Season {
  var rng = random.new(seed)
  season.make_up_once(edit rng, "Somebody")
}

test "the visits are found just as often when one of them is the first match" {
  var exact = 0
  for seed in 0..200 {
    var made_up = unsifted_season(seed)
    visit = made_up.friend_sides.find_where(side => side is not none) else panic("there is a visit")
    made_up.reports.swap(0, visit)
    made_up.friend_sides.swap(0, visit)
    if analyze(League(made_up.reports)).friend.sides == made_up.friend_sides { exact += 1 }
  }

  expect exact >= 190
}

test "ordinary luck isn't bent into an upset" {
  played = league_of(["Ada 1-0 Ben", "Ada 0-1 Ben", "Ada 0-1 Ben", "Ada 0-1 Ben", "Cy 3-0 Ada"])
  expect analyze(played).friend.appearances() == 0
}

test "the friend's visits to made-up seasons are nearly always found exactly" {
  var exact = 0
  for seed in 0..200 {
    made_up = unsifted_season(seed)
    if analyze(League(made_up.reports)).friend.sides == made_up.friend_sides { exact += 1 }
  }

  expect exact >= 190
}

test "the published ratings bear out every appearance" (lunchtimes: List<Lunchtime>) {
  played = League(reports_of(lunchtimes))
  found = analyze(played)
  for at, game in played.matches {
    side = found.friend.sides[at] else continue
    var shortfall = 10 * (Int(game.team(side).goals) - Int(game.team(side.other()).goals))
    for child in game.team(side).players { shortfall -= found.ratings[child] }
    for child in game.team(side.other()).players { shortfall += found.ratings[child] }
    expect (shortfall - found.friend.strength).abs() < shortfall.abs()
  }
}

test "the ratings' history ends at the published ratings" (lunchtimes: List<Lunchtime>) {
  played = League(reports_of(lunchtimes))
  found = analyze(played)
  expect found.ratings_after(played, played.matches.size) == found.ratings
}

// The children's ratings, once this friend's goals are taken off the scores.
fn ratings_given(played: League, helper: Friend) -> List<Tenths> {
  margins = List.filled_by(played.matches.size, at => {
    home = 10 * Int(played.matches[at].home.goals)
    away = 10 * Int(played.matches[at].away.goals)
    some(match helper.sides[at] {
      some(:home) => (home - helper.strength) - away
      some(:away) => home - (away - helper.strength)
      none => home - away
    })
  })

  ratings.fit(played.children.size, played.matches, margins)
}

fn friend_given(played: League, rated: [Tenths]) -> Friend {
  friend.find(played.matches.map(game => Outcome {
    predicted: ratings.predicted_margin(game, rated),
    real: ratings.real_margin(game),
  }))
}

fn random_league(seed: Int, most_goals: Goals) -> League {
  var rng = random.new(seed)
  class = class_of(rng.between(2, 10))
  League(List.filled_by(rng.between(1, 15), _ => free_for_all(edit rng, class, most_goals)))
}

test "the ratings are the fit for the published friend, or in a few seasons a tenth from it" {
  set_time_limit(120s)
  var inexact = 0
  for seed in 0..1000 {
    played = random_league(seed, 12)
    found = analyze(played)
    fitted = ratings_given(played, found.friend)
    expect played.everyone().all(child => (found.ratings[child] - fitted[child]).abs() <= 1)
    if found.ratings != fitted { inexact += 1 }
  }

  expect inexact <= 10
}

test "more rounds only lead back to the published ratings, however high the scores" {
  played = random_league(each(0..40), each(12, 999, Goals.max_value()))
  published = analyze(played).ratings
  var rated = copy published, passed = Set<List<Tenths>>()
  while passed.add(rated) { rated = ratings_given(played, friend_given(played, rated)) }
  expect rated == published
}

test "a season of huge scores settles, though it takes more rounds than a guess gets" {
  played = league_of(["Ada Ben 969-22 Cy", "Ada 64-279 Ben Dev Cy", "Eli Ada 146-751 Ben Cy Dev"])
  found = analyze(played)
  expect found.ratings == ratings_given(played, found.friend)
}

test "where rounding leaves no strength that settles, the friend suits the published ratings" {
  played = league_of([
    "Mo, Ada 2-0 Abe",
    "Cy 9-8 Mo, Ada, Wes",
    "Wes 0-1 Abe",
    "Abe, Wes, Ada 5-1 Mo",
    "Ada, Abe, Mo 2-2 Wes",
    "Mo, Cy 7-12 Wes, Ada",
  ])
  found = analyze(played)
  for strength in 0..=200 {
    rival = Friend { ..found.friend, strength }
    expect friend_given(played, ratings_given(played, rival)) != rival
  }

  expect found.friend.strength == 44 and found.friend == friend_given(played, found.ratings)
  expect found.ratings == ratings_given(played, Friend { ..found.friend, strength: 43 })
}
