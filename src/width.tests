// Checks that an ordinary class's maps fit an ordinary window, from just what a session prints.
import random
import unicode
import ./helpers/conversations { session_after_results }
import ./helpers/playground { class_of, free_for_all }
import ./reports { Report }
import ./helpers/tracer { trace_all }

type ClassSize = Int where 2 <= it <= 30

// The first `home` children thrash all the others. If they're outnumbered, that takes the friend.
fn thrashing(size: Size, home: Size) -> Report {
  class = class_of(size)
  Report { home: class[..home], home_goals: 9, away_goals: 0, away: class[home..] }
}

fn expect_fit(printed: [Text]) {
  track = printed.filter(row => row.starts_with(" "))
  expect not track.is_empty() and track.all(row => unicode.display_width(row) <= 80)
  expect not printed.any(row => row.contains("needs a window"))
}

// Asks for each kind of map, and goes on with the draft for this many picks.
fn expect_every_map_to_fit(reported: [Report], picks: Int) {
  var conversation = session_after_results(reported)
  route = "route {reported[0].home[0]}, {reported[0].away[0]}"
  for line in ["map", route, "draft", "map"] { expect_fit(conversation.respond(line)) }

  var made = 0
  for name in Set.of(reported.flat_map(report => report.players())) {
    if made == picks { break }
    reply = conversation.respond(name)
    if not reply[0].starts_with("You pick") { continue }
    expect_fit(reply)
    made += 1
  }
}

test "a class of 30 fits in 80 columns, wherever it's split and whichever side is at home" {
  report = thrashing(30, each(1..30))
  swapped = Report { home: report.away, home_goals: 0, away_goals: 9, away: report.home }
  for reported in [[report, report], [report, swapped], [swapped, swapped]] {
    expect_every_map_to_fit(reported, picks: 1)
    expect trace_all(session_after_results(reported).respond("map")).size >= 30
  }
}

test "any class of up to 30 fits in 80 columns, to the end of a draft" (
  size: ClassSize,
  seed: Int,
) {
  set_time_limit(120s)
  var rng = random.new(seed)
  reported = List.filled_by(3, _ => free_for_all(edit rng, class_of(size), 12))
  expect_every_map_to_fit(reported, picks: size)
}

test "a class of 30 and the friend fit in 80 columns after 200 matches of any shape" {
  set_time_limit(120s)
  var rng = random.new(200)
  reported = [thrashing(30, 1)] + List.filled_by(199, _ => free_for_all(edit rng, class_of(30), 12))
  expect session_after_results(reported)
    .respond("rankings")
    .any(row => row.contains("Somebody played"))
  expect_every_map_to_fit(reported, picks: 1)
}

// A map mustn't be made to fit by giving a small class the track of a large one.
test "names stay beside the track in a window of 28 columns and two more for each line" {
  size = each(2..=30)
  reported = [thrashing(size, each(1, size / 2, size - 1))]
  lines = trace_all(session_after_results(reported).respond("map")).size
  printed = session_after_results(reported, columns: 28 + 2 * lines).respond("map")
  expect not printed.any(row => row.starts_with("["))
}
