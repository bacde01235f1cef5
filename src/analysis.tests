import ./playground { Lunchtime, league_of, reports_of }
import ./season

test "the friend is found when the three smallest beat everyone" {
  played = league_of([
    "Dev Eli Fay 5-0 Ada Ben Cy",
    "Ada Dev Eli 3-1 Ben Cy Fay",
    "Ada Ben Cy 6-1 Dev Eli Fay",
    "Dev Eli Fay 4-0 Ada Ben Cy",
  ])
  found = analyze(played)
  expect found.friend.sides == [none, none, :home, none]

  // The smallest get no credit for it, and stay at the bottom.
  expect played.children[3..] == ["Ada", "Ben", "Cy"]
  expect found.ratings[3..].all(small => found.ratings[..3].all(big => small < big))
}

test "one match can be an upset, if the sides are uneven" {
  expect analyze(league_of(["Ada Ben Cy 5-0 Dev Eli Fay Gus Hal"])).friend.sides == [:home]
  expect analyze(league_of(["Ada Ben 5-0 Cy Dev"])).friend.sides == [none]
}

test "results that make sense need no friend" {
  expect analyze(league_of([])).friend.appearances() == 0
  expect analyze(league_of(["Ada 2-0 Ben", "Ben 2-0 Cy", "Ada 5-0 Cy", "Ben 1-2 Ada"])).friend
      .appearances()
    == 0
}

test "when an opening rout is reversed, the reversal is the upset" {
  rout = "Ada Ben Cy 0-{each(5..12)} Dev Eli Fay"
  reversal = "Ada Ben Cy {each(2..6)}-1 Dev Eli Fay"
  expect analyze(league_of([rout, reversal])).friend.sides == [none, :home]
  expect analyze(league_of([rout, rout, reversal])).friend.sides == [none, none, :home]
}

test "ordinary luck isn't bent into an upset" {
  played = league_of(["Ada 1-0 Ben", "Ada 0-1 Ben", "Ada 0-1 Ben", "Ada 0-1 Ben", "Cy 3-0 Ada"])
  expect analyze(played).friend.appearances() == 0
}

test "the friend's visits to made-up seasons are nearly always found exactly" {
  var exact = 0
  for seed in 0..200 {
    made_up = season.make_up(seed, "Somebody")
    if analyze(League(made_up.reports)).friend.sides == made_up.friend_sides { exact += 1 }
  }

  expect exact >= 190
}

test "the published ratings bear out every appearance" (lunchtimes: List<Lunchtime>) {
  played = League(reports_of(lunchtimes))
  found = analyze(played)
  for at, game in played.matches {
    side = found.friend.sides[at] else continue
    var shortfall = 10 * (Int(game.team(side).goals) - Int(game.team(side.other()).goals))
    for child in game.team(side).players { shortfall -= found.ratings[child] }
    for child in game.team(side.other()).players { shortfall += found.ratings[child] }
    expect (shortfall - found.friend.strength).abs() < shortfall.abs()
  }
}

test "the ratings' history ends at the published ratings" (lunchtimes: List<Lunchtime>) {
  played = League(reports_of(lunchtimes))
  found = analyze(played)
  expect found.ratings_after(played, played.matches.size) == found.ratings
}
