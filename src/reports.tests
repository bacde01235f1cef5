test "a match can be written in several ways" {
  line = each(
    "Ada, Ben 3-1 Cy, Dev",
    "Ada Ben 3:1 Cy Dev",
    "  Ada and Ben 3 - 1 Cy & Dev ",
    "Ada,Ben 3–1 Cy,Dev",
    "Ada Ben 3-1 v Cy Dev",
    "Ada, Ben 3-1 vs Cy, Dev",
  )
  expect parse(line)
    == Report { home: ["Ada", "Ben"], home_goals: 3, away_goals: 1, away: ["Cy", "Dev"] }
}

test "a comma anywhere lets names have spaces" {
  expect parse("Big Sam 0-2 Little Sam, Ada").players() == ["Big Sam", "Little Sam", "Ada"]
}

test "faulty reports are refused" {
  expect parse(
    each("Ada Ben", "Ada 3 Ben", "Ada -3-1 Ben", "Ada 3 1-1 Ben", "Ada 1-0 Ben 2-0 Cy")
  ) fails Problem.bad_score
  expect parse(each("3-1 Ben", "Ada v Ben 3-1", ", 3-1 Ben")) fails Problem.empty_side
  expect parse("Ada, Ben 1-0 ADA") fails Problem.listed_twice("ADA")
  expect parse("Ada, Ada 1-0 Ben") fails Problem.listed_twice("Ada")
  expect parse(
    "Ada {each("4294967296", "99999999999999999999")}-0 Ben"
  ) fails Problem.too_many_goals
}

test "a summary reads back as the same report" (home_goals: Goals, away_goals: Goals) {
  report = Report { home: ["Big Sam", "Zoë"], home_goals, away_goals, away: ["Mary-Jane"] }
  expect parse(report.summary()) == report
}
