import ./helpers/playground { league_of }

fn usual_in(lines: [Str]) -> List<Bool> {
  List.filled_by(lines.size, at => went_as_usual(league_of(lines), at))
}

test "the usual result is the commonest, whichever end the sides were at" {
  expect usual_in(["Ada 9-0 Ben", "Ada 0-1 Ben", "Ben 2-0 Ada"]) == [false, true, true]
}

test "on an even record, only the season's first match is usual" {
  expect usual_in(["Ada 1-0 Ben", "Ada 0-0 Ben", "Cy 1-0 Dev", "Cy 0-1 Dev"])
    == [true, false, false, false]
}

test "the first match breaks no tie in a season that is mostly other matches" {
  expect usual_in(["Ada 1-0 Ben", "Ada 0-0 Ben", "Cy 1-0 Ada", "Dev 1-0 Ben", "Cy 1-0 Dev"])
    == [false, false, false, false, false]
}

test "a result that was never contradicted may still be the friend's doing" {
  expect usual_in(["Ada 1-0 Ben", "Ada 2-0 Ben", "Cy 1-0 Ada"]) == [false, false, false]
}

test "one child in four may be missing or new in a rematch, but no more" {
  first = "Ada Ben 1-0 Cy Dev"
  expect usual_in([first, each("Ada 0-1 Cy Dev", "Ada Eli 0-1 Cy Dev")]) == [true, false]
  expect usual_in([first, each("Ada 0-1 Cy", "Ada Cy 0-1 Ben Dev")]) == [false, false]
}
