// Draws a season's map, and checks what the tracer reads from it against the reported matches.
import unicode
import ../diagram
import ../display { Display }
import ../maps
import ../network { Network }
import ../reports { Report }
import ./playground { Place }
import ./tracer { captions, trace_all }

// Each line has to lead from a name, through just that player's teams, to the same name. Each
// interchange has to be captioned with its own match.
pub fn expect_true_map(reported: [Report], screen: Display = Display {}) -> List<Text> {
  network = Network(reported, "Nobody")
  printed = diagram.draw(maps.whole_season(network), screen)
  journeys = trace_all(printed)
  var expected = Set.of(reported.flat_map(report => report.players()))
  if network.has_friend() { expected.add("Nobody") }
  expect journeys.map(journey => journey.name()).sorted() == expected.keys().sorted()

  written = captions(printed)
  expect written.size == reported.size
  for at, report in reported {
    home = "{report.home_goals} {report.home.join(", ")}"
    away = "{report.away_goals} {report.away.join(", ")}"
    expect written[at].starts_with("Match {at + 1}, ")
    expect written[at].cut_text(" UPSET").0.ends_with(" {home} {away}")
  }

  for journey in journeys {
    name = journey.name()
    expect (journey.badge() == '?') == (name == "Nobody")
    expect journey.is_dotted == (name == "Nobody")
    expect journey.end.contains(". {name}, worth")
    expect journey.places == List.filled_by(reported.size, at => {
      side = if name == "Nobody" { network.analysis.friend.sides[at] } else { none }
      if reported[at].home.has(name) or side == :home { return Place.home }
      if reported[at].away.has(name) or side == :away { Place.away } else { Place.resting }
    })
  }

  // A row that the terminal wrapped would cut every line, so the map fits, or says what it needs.
  track = printed.filter(line => line.starts_with(" "))
  widest = track.map(line => unicode.display_width(line)).max() else 0
  if widest > screen.columns {
    expect printed.last() == "This map needs a window {widest} columns wide."
  }

  printed
}
