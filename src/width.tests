// Checks that an ordinary class's maps fit 80 columns, and what happens to a map that doesn't fit.
import random
import unicode
import ./diagram
import ./display { Display }
import ./helpers/conversations { session_after_results }
import ./helpers/playground { class_of, free_for_all, network_of }
import ./helpers/tracer { trace_all }
import ./helpers/true_maps { expect_true_map }
import ./maps
import ./reports { Report }

type ClassSize = Int where 2 <= it <= 30

// The first `home` children thrash all the others. If they're outnumbered, that takes the friend.
fn thrashing(size: Size, home: Size) -> Report {
  class = class_of(size)
  Report { home: class[..home], home_goals: 9, away_goals: 0, away: class[home..] }
}

fn expect_fit(printed: [Text]) {
  track = printed.filter(row => row.starts_with(" "))
  expect not track.is_empty() and track.all(row => unicode.display_width(row) <= 80)
  expect not printed.any(row => row.contains("needs a window"))
}

// Asks for each kind of map, and goes on with the draft for this many picks.
fn expect_every_map_to_fit(reported: [Report], picks: Int) {
  var conversation = session_after_results(reported)
  route = "route {reported[0].home[0]}, {reported[0].away[0]}"
  for line in ["map", route, "draft", "map"] { expect_fit(conversation.respond(line)) }

  var made = 0
  for name in Set.of(reported.flat_map(report => report.players())) {
    if made == picks { break }
    reply = conversation.respond(name)
    if not reply[0].starts_with("You pick") { continue }
    expect_fit(reply)
    made += 1
  }
}

test "a class of 30 fits in 80 columns, wherever it's split and whichever side is at home" {
  report = thrashing(30, each(1..30))
  swapped = Report { home: report.away, home_goals: 0, away_goals: 9, away: report.home }
  for reported in [[report, report], [report, swapped], [swapped, swapped]] {
    expect_every_map_to_fit(reported, picks: 1)
    expect trace_all(session_after_results(reported).respond("map")).size >= 30
  }
}

test "any class of up to 30 fits in 80 columns, to the end of a draft" (
  size: ClassSize,
  seed: Int,
) {
  set_time_limit(120s)
  var rng = random.new(seed)
  reported = List.filled_by(3, _ => free_for_all(edit rng, class_of(size), 12))
  expect_every_map_to_fit(reported, picks: size)
}

test "a class of 30 and the friend fit in 80 columns after 200 matches of any shape" {
  set_time_limit(120s)
  var rng = random.new(200)
  reported = [thrashing(30, 1)] + List.filled_by(199, _ => free_for_all(edit rng, class_of(30), 12))
  expect session_after_results(reported)
    .respond("rankings")
    .any(row => row.contains("Somebody played"))
  expect_every_map_to_fit(reported, picks: 1)
}

// A map mustn't be made to fit by giving a small class the track of a large one.
test "names stay beside the track in a window of 28 columns and two more for each line" {
  size = each(2..=30)
  reported = [thrashing(size, each(1, size / 2, size - 1))]
  lines = trace_all(session_after_results(reported).respond("map")).size
  printed = session_after_results(reported, columns: 28 + 2 * lines).respond("map")
  expect not printed.any(row => row.starts_with("["))
}

test "when the three smallest beat everyone, the map fits in 80 columns" {
  class = class_of(3 + each(21, 18, 27))
  upset = Report { home: class[..3], home_goals: 4, away_goals: 3, away: class[3..] }
  expect not expect_true_map([upset]).any(line => line.contains("needs a window"))
}

test "an evenly split class of 30 still fits in 80 columns after its 38th match" {
  var rng = random.new(38)
  printed = expect_true_map(List.filled_by(38, _ => {
    class = rng.sample(class_of(30), 30)
    reports.parse("{class[..15].join(" ")} {rng.below(9)}-{rng.below(9)} {class[15..].join(" ")}")
  }))

  expect not printed.any(line => line.contains("needs a window"))
}

test "long captions and narrow windows never push a row of track over the edge" {
  network = network_of([
    "Wolfeschlegelsteinhausenbergerdorff, 小明 5-0 Big Sam, Little Sam, Zoë, The Other Sam",
    "Zoë, Big Sam 1-1 小明, Little Sam",
  ])
  columns = each(32, 45, 60, 80)
  printed = diagram.draw(maps.whole_season(network), Display { columns })
  expect trace_all(printed).size == 7
  expect printed.all(line => line.starts_with("[") or unicode.display_width(line) <= columns)
  expect printed.any(line => line.contains("Wolfeschlegelsteinhausenbergerdorff"))
}

test "a map that can't fit says so" {
  printed = diagram.draw(maps.whole_season(network_of(["Ada 1-0 Ben"])), Display { columns: 10 })
  expect printed.last() == "This map needs a window 19 columns wide."
}

test "a crowd that can't fit in 80 columns gets the window that it asks for" {
  class = class_of(40)
  reported = [Report { home: class[..3], home_goals: 4, away_goals: 3, away: class[3..] }]
  expect expect_true_map(reported).last() == "This map needs a window 98 columns wide."
  expect expect_true_map(reported, Display { columns: 98 }).last() is some(last)
    and last.starts_with("[")
}
