// Checks a made-up season's giant-killing as a reader could, from just what the session prints.
import ./display { Display }
import ./playground { Place }
import ./session { Session }
import ./tracer { captions, trace_all }

// The three smallest are named in the first line, and are the only three who ever face six.
fn expect_dotted_giant_killing(printed: [Text]) {
  named = printed[0].cut_text("The three smallest are ").1 else panic("the smallest are named")
  smallest = named.trim_suffix(".").replace(" and ", ", ")
  journeys = trace_all(printed[1..])
  at = captions(printed[1..]).find_where(caption => {
    caption.cut_text(" UPSET").0.count(", ") == 1 + 2 + 5 and caption.contains(" {smallest} ")
  }) else panic("the three smallest play everyone")

  for journey in journeys {
    is_small = journey.is_dotted or smallest.contains(journey.name())
    expect journey.places[at] == if is_small { Place.home } else { Place.away }
  }

  expect journeys.size == 10
}

test "the dotted line doesn't pass by when season 34's three smallest beat everyone" {
  var conversation = Session(Display {}, 1)
  expect_dotted_giant_killing(conversation.respond("season {each(7, 34, 36, 63, 71)}"))
}
