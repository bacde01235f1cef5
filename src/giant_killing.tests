// Checks a made-up season's giant-killing as a reader could, from just what the session prints.
import ./display { Display }
import ./playground { Place }
import ./session { Session }
import ./tracer { captions, trace_all }

// The three smallest are named in the first line, and are the only three who ever face six.
fn expect_dotted_giant_killing(printed: [Text]) {
  named = printed[0].cut_text("The three smallest are ").1 else panic("the smallest are named")
  smallest = named.trim_suffix(".").replace(" and ", ", ")
  journeys = trace_all(printed[1..])
  at = captions(printed[1..]).find_where(caption => {
    (before, some(after)) = caption.cut_text(" UPSET").0.cut_text(" {smallest} ") else return false
    not before.ends_with(",") and after.count(", ") == 5
  }) else panic("the three smallest play everyone")

  for journey in journeys {
    is_small = journey.is_dotted or smallest.contains(journey.name())
    expect journey.places[at] == if is_small { Place.home } else { Place.away }
  }

  expect journeys.size == 10
}

test "the dotted line doesn't pass by when season 34's three smallest beat everyone" {
  var conversation = Session(Display {}, 1)
  expect_dotted_giant_killing(conversation.respond("season {each(7, 34, 36, 63, 71)}"))
}

test "in any season, the dotted line is with the three smallest, as it is if the results are typed" (
  number: Int,
) {
  var made_up = Session(Display {}, 1), by_hand = Session(Display {}, 2)
  printed = made_up.respond("season {number}")
  expect_dotted_giant_killing(printed)

  for row in made_up.respond("matches") {
    _ = by_hand.respond(row.cut_text(": ").1 else panic("a match is listed"))
  }

  expect by_hand.respond("map") == printed[1..]
}

// A drawn number seldom fails, so this tries enough of them in a row.
test "the dotted line is with the three smallest in each of the first 1,000 seasons" {
  set_time_limit(120s)
  var conversation = Session(Display {}, 1)
  expect_dotted_giant_killing(conversation.respond("season {each(1..=1000)}"))
}
