// Checks giant-killings as a reader could, from just what the session prints.
import ./display { Display }
import ./helpers/conversations { session_after }
import ./helpers/playground { Place, class_of }
import ./reports { Goals, Report }
import ./session { Session }
import ./helpers/tracer { captions, trace_all }

// The three smallest are named in the first line, and are the only three who ever face six.
fn expect_dotted_giant_killing(printed: [Text]) {
  named = printed[0].cut_text("The three smallest are ").1 else panic("the smallest are named")
  smallest = named.trim_suffix(".").replace(" and ", ", ")
  journeys = trace_all(printed[1..])
  at = captions(printed[1..]).find_where(caption => {
    (before, some(after)) = caption.cut_text(" UPSET").0.cut_text(" {smallest} ") else return false
    not before.ends_with(",") and after.count(", ") == 5
  }) else panic("the three smallest play everyone")

  for journey in journeys {
    is_small = journey.is_dotted or smallest.contains(journey.name())
    expect journey.places[at] == if is_small { Place.home } else { Place.away }
  }

  expect journeys.size == 10
}

test "in any season, the dotted line is with the three smallest, as it is if the results are typed" (
  number: Int,
) {
  var made_up = Session(Display {}, 1), by_hand = Session(Display {}, 2)
  printed = made_up.respond("season {number}")
  expect_dotted_giant_killing(printed)

  for row in made_up.respond("matches") {
    _ = by_hand.respond(row.cut_text(": ").1 else panic("a match is listed"))
  }

  expect by_hand.respond("map") == printed[1..]
}

// A random number seldom fails, so this tries enough of them in a row. They include 34, 36, 63 and
// 71, which once did.
test "the dotted line is with the three smallest in each of the first 1,000 seasons" {
  set_time_limit(120s)
  var conversation = Session(Display {}, 1)
  expect_dotted_giant_killing(conversation.respond("season {each(1..=1000)}"))
}

test "when three children beat six in the only match, it's an upset" {
  var conversation = session_after(["Ada Ben Cy 3-0 Dev Eli Fay Gus Hal Ivo"])
  expect conversation.respond("map") == [
    "       ╭┄┄┄┄┄┄┄┄┄┄┄┄┄┄┄┄┄┄┄┄┄┄┄ Somebody (?)",
    "       ┆ ╭───────────────────── Cy",
    "       ┆ │ ╭─────────────────── Ben",
    "       ┆ │ │ ╭───────────────── Ada",
    "       ┆ │ │ │   ╭───────────── Dev",
    "       ┆ │ │ │   │ ╭─────────── Eli",
    "       ┆ │ │ │   │ │ ╭───────── Fay",
    "       ┆ │ │ │   │ │ │ ╭─────── Gus",
    "       ┆ │ │ │   │ │ │ │ ╭───── Hal",
    "       ┆ │ │ │   │ │ │ │ │ ╭─── Ivo",
    "      ╔╧═╧═╧═╧═══╧═╧═╧═╧═╧═╧╗   Match 1, Bike Sheds",
    "      ║? C B A v D E F G H I║   3  Ada, Ben, Cy",
    "      ╚╤═╤═╤═╤═══╤═╤═╤═╤═╤═╤╝   0  Dev, Eli, Fay, Gus, Hal, Ivo",
    "       ┆ │ │ │   │ │ │ │ │ │    UPSET: winners should have lost by 3.0.",
    "       ┆ │ │ │   │ │ │ │ │ │    With Somebody, they'd have won by 3.0.",
    "       ┆ │ │ │   │ │ │ │ │ │",
    "       ╰┄┼┄┼┄┼┄┄┄┼┄┼┄┼┄┼┄┼┄┼┄┄┄ 1. Somebody, worth 6.0",
    "         │ │ ╰───┼─┼─┼─┼─┼─┼─── 2. Ada, worth 1.0",
    "         │ ╰─────┼─┼─┼─┼─┼─┼─── 2. Ben, worth 1.0",
    "         ╰───────┼─┼─┼─┼─┼─┼─── 2. Cy, worth 1.0",
    "                 ╰─┼─┼─┼─┼─┼─── 2. Dev, worth 1.0",
    "                   ╰─┼─┼─┼─┼─── 2. Eli, worth 1.0",
    "                     ╰─┼─┼─┼─── 2. Fay, worth 1.0",
    "                       ╰─┼─┼─── 2. Gus, worth 1.0",
    "                         ╰─┼─── 2. Hal, worth 1.0",
    "                           ╰─── 2. Ivo, worth 1.0",
    "",
    "Follow a line downward. At ┼ go straight on. The dotted line ┆ is imaginary.",
    "Somebody played in 1 of 1 match, and is worth 6.0 goals.",
    "Who is it? Name them, like this: name Mr Nobody",
    "Change here for: rankings, route NAME NAME, news, draft",
  ]
}

test "in the only match, a draw from two short takes the friend, and a win from one short needn't" {
  var conversation = session_after(["Ada Ben Cy 1-1 Dev"])
  expect conversation.respond("rankings") == [
    "   Line      P  W  D  L  Worth",
    "1  Somebody  1  0  1  0    2.0  ┄┄┄┄┄┄┄┄┄┄┄┄┄┄┄┄┄┄┄┄┄┄┄┄┄┄┄┄┄┄┄┄○",
    "2  Ada       1  0  1  0    1.0  ────────────────●",
    "2  Ben       1  0  1  0    1.0  ────────────────●",
    "2  Cy        1  0  1  0    1.0  ────────────────●",
    "2  Dev       1  0  1  0    1.0  ────────────────●",
    "Worth is the goals that a player adds to a side.",
    "Somebody played in 1 of 1 match, and is worth 2.0 goals.",
  ]

  for line in ["clear", "Ada 1-0 Ben Cy"] { _ = conversation.respond(line) }
  expect conversation.respond("rankings") == [
    "   Line  P  W  D  L  Worth",
    "1  Ada   1  1  0  0    1.5  ────────────────────────────────●",
    "2  Ben   1  0  0  1    0.5  ──────────●",
    "2  Cy    1  0  0  1    0.5  ──────────●",
    "Worth is the goals that a player adds to a side.",
    "No upsets. No sign of Somebody.",
  ]
}

test "the dotted line is with any side that wins or draws the only match from two or more short" {
  (few, shortfall) = (each(1, 2, 3, 7), each(2, 3, 4, 9, 16))
  (conceded, lead): (Goals, Goals) = (each(0, 2), each(0, 1, 2, 3, 4, 12, 4_000_000_000))
  class = class_of(2 * few + shortfall)
  (short, full) = (class[..few], class[few..])
  place = each(Place.home, Place.away)
  report = if place == :home {
    Report { home: short, home_goals: conceded + lead, away_goals: conceded, away: full }
  } else {
    Report { home: full, home_goals: conceded, away_goals: conceded + lead, away: short }
  }

  var conversation = session_after([report.summary()])
  journeys = trace_all(conversation.respond("map"))
  expect journeys.filter(journey => journey.is_dotted).map(journey => journey.places) == [[place]]
  for journey in journeys {
    worth = if journey.is_dotted { shortfall + Int(lead) } else { 1 }
    expect journey.end.ends_with(", worth {worth}.0")
  }
}
