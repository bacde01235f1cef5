test "in every season, the three smallest beat everyone" (seed: Int) {
  season = make_up(seed, "ADA")
  expect season == make_up(seed, "ADA")
  expect season.reports.any(report => {
    report.home == season.smallest
      and report.away.size == 6
      and report.home_goals > report.away_goals
  })

  for report in season.reports {
    expect reports.parse(report.summary()) == report
    expect not report.players().has("Ada")
  }
}

test "a number keeps the first season that it makes up, unless that has to be thrown away" {
  set_time_limit(120s)
  remade = List.filled_by(1000, at => at + 1).filter(number => {
    var rng = random.new(number)
    make_up(number, "Somebody") != make_up_once(edit rng, "Somebody")
  })

  expect remade.size == 30 and remade[..4] == [34, 36, 63, 71]
  expect make_up(7, "Somebody").reports[12].summary()
    == "Femi, Mo, Priya 3-1 Ada, Dev, Gus, Ivo, Rafa, Sol"
}

fn expect_same_season(seed: Int, name: Str) {
  (plain, named) = (make_up(seed, "Somebody"), make_up(seed, name))
  children = Set.of(plain.reports.flat_map(report => report.players()))
  for at, report in named.reports {
    expect not report.players().has(name)
    expect Report {
      ..report,
      home: report.home.map(child => if children.has(child) { child } else { "{name}" }).sorted(),
      away: report.away.map(child => if children.has(child) { child } else { "{name}" }).sorted(),
    } == plain.reports[at]
  }
}

test "the friend's name changes nothing in a season but a child who would share it" (seed: Int) {
  expect_same_season(seed, each(register.words().list()))
}

test "the friend's name doesn't change which seasons are thrown away" {
  expect_same_season(each(34, 36, 63, 71), each(register.words().list()))
}
