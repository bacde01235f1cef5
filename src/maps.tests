import random
import ./display { Display }
import ./helpers/playground { Lunchtime, Place, class_of, free_for_all, network_of, reports_of }
import ./reports { Report }
import ./season
import ./helpers/tracer { captions, trace_all }

// Each line has to lead from a name, through just that player's teams, to the same name. Each
// interchange has to be captioned with its own match.
fn expect_true_map(reported: [Report], screen: Display = Display {}) -> List<Text> {
  known = Network(reported, "Nobody")
  printed = diagram.draw(whole_season(known), screen)
  journeys = trace_all(printed)
  var expected = Set.of(reported.flat_map(report => report.players()))
  if known.has_friend() { expected.add("Nobody") }
  expect journeys.map(journey => journey.name()).sorted() == expected.keys().sorted()

  written = captions(printed)
  expect written.size == reported.size
  for at, report in reported {
    home = "{report.home_goals} {report.home.join(", ")}"
    away = "{report.away_goals} {report.away.join(", ")}"
    expect written[at].starts_with("Match {at + 1}, ")
    expect written[at].cut_text(" UPSET").0.ends_with(" {home} {away}")
  }

  for journey in journeys {
    name = journey.name()
    expect (journey.badge() == '?') == (name == "Nobody")
    expect journey.is_dotted == (name == "Nobody")
    expect journey.end.contains(". {name}, worth")
    expect journey.places == List.filled_by(reported.size, at => {
      side = if name == "Nobody" { known.analysis.friend.sides[at] } else { none }
      if reported[at].home.has(name) or side == :home { return Place.home }
      if reported[at].away.has(name) or side == :away { Place.away } else { Place.resting }
    })
  }

  // A row that the terminal wrapped would cut every line, so the map fits, or says what it needs.
  track = printed.filter(line => line.starts_with(" "))
  widest = track.map(line => unicode.display_width(line)).max() else 0
  if widest > screen.columns {
    expect printed.last() == "This map needs a window {widest} columns wide."
  }

  printed
}

test "every line can be followed, whoever plays" (lunchtimes: List<Lunchtime>) {
  _ = expect_true_map(reports_of(lunchtimes) + [reports.parse("Ada 1-0 Ben")])
}

test "every line can be followed through a made-up season" {
  _ = expect_true_map(season.make_up(each(0..30), "Nobody").reports)
}

test "every line can be followed in a class of any size, however uneven the sides" {
  size = each(2..=40)
  var rng = random.new(size)
  _ = expect_true_map(List.filled_by(8, _ => free_for_all(edit rng, class_of(size), 12)))
}

test "a class of 30 can be followed for a school year, with every label a footnote" {
  set_time_limit(120s)
  var rng = random.new(30)
  printed = expect_true_map(List.filled_by(200, _ => {
    playing = rng.sample(class_of(30), 22)
    reports.parse(
      "{playing[..11].join(" ")} {rng.below(9)}-{rng.below(9)} {playing[11..].join(" ")}"
    )
  }))

  // There are 31 lines, with the friend's, and each has a label at both ends.
  expect printed.count(line => line.starts_with("[")) == 200 + 2 * 31
  expect not printed.any(line => line.contains("needs a window"))
}

test "when the three smallest beat everyone, the map fits in 80 columns" {
  class = class_of(3 + each(21, 18, 27))
  upset = Report { home: class[..3], home_goals: 4, away_goals: 3, away: class[3..] }
  expect not expect_true_map([upset]).any(line => line.contains("needs a window"))
}

test "an evenly split class of 30 still fits in 80 columns after its 38th match" {
  var rng = random.new(38)
  printed = expect_true_map(List.filled_by(38, _ => {
    class = rng.sample(class_of(30), 30)
    reports.parse("{class[..15].join(" ")} {rng.below(9)}-{rng.below(9)} {class[15..].join(" ")}")
  }))

  expect not printed.any(line => line.contains("needs a window"))
}

test "each line shows its own badge, whatever the names" {
  lines = [
    "Sam, Sally, sid, Big Sam 5-0 Émile, Vic, vera, ßeta",
    "小明, Ada, שרה 1-1 Sam, Ｗei, Little Sam",
    "Ada 9-0 Sally, vera, 小明, Wolfeschlegelsteinhausenbergerdorff",
  ]
  _ = expect_true_map(lines.map(line => reports.parse(line)), Display {
    columns: each(40, 60, 80, 200),
  })
}

test "a small map" {
  known = network_of(["Ada 0-1 Ben Cy", "Ben 3-0 Ada Cy"])
  expect diagram.draw(whole_season(known), Display {}) == [
    "   ╭┄┄┄┄┄┄┄┄┄┄┄┄┄┄┄ Nobody (?)",
    "   ┆   ╭─────────── Ada",
    "   ┆   │   ╭─────── Ben",
    "   ┆   │   │ ╭───── Cy",
    "   ┆  ╔╧═══╧═╧╗     Match 1, Bike Sheds",
    "   ┆  ║A v B C║     0  Ada",
    "   ┆  ╚╤═══╤═╤╝     1  Ben, Cy",
    "   ╰┄╮ │   │ │",
    "     ┆ ╰─╮ │ │",
    "     ┆ ╭─┼─╯ │",
    "     ┆ │ ╰─╮ │",
    "    ╔╧═╧═══╧═╧╗     Match 2, Wet Paint",
    "    ║? B v A C║     3  Ben",
    "    ╚╤═╤═══╤═╤╝     0  Ada, Cy",
    "     ┆ │   │ │      UPSET: winners should have lost by 1.0.",
    "     ┆ │   │ │      With Nobody, they'd have won by 3.0.",
    "     ┆ │   │ │",
    "     ╰┄┼┄┄┄┼┄┼┄┄┄┄┄ 1. Nobody, worth 4.0",
    "       │   ╰─┼───── 2. Ada, worth 1.0",
    "       ╰─────┼───── 2. Ben, worth 1.0",
    "             ╰───── 2. Cy, worth 1.0",
  ]
}

test "long captions and narrow windows never push a row of track over the edge" {
  known = network_of([
    "Wolfeschlegelsteinhausenbergerdorff, 小明 5-0 Big Sam, Little Sam, Zoë, The Other Sam",
    "Zoë, Big Sam 1-1 小明, Little Sam",
  ])
  columns = each(32, 45, 60, 80)
  printed = diagram.draw(whole_season(known), Display { columns })
  expect trace_all(printed).size == 7
  expect printed.all(line => line.starts_with("[") or unicode.display_width(line) <= columns)
  expect printed.any(line => line.contains("Wolfeschlegelsteinhausenbergerdorff"))
}

test "a map that can't fit says so" {
  printed = diagram.draw(whole_season(network_of(["Ada 1-0 Ben"])), Display { columns: 10 })
  expect printed.last() == "This map needs a window 19 columns wide."
}

test "a crowd that can't fit in 80 columns gets the window that it asks for" {
  class = class_of(40)
  reported = [Report { home: class[..3], home_goals: 4, away_goals: 3, away: class[3..] }]
  expect expect_true_map(reported).last() == "This map needs a window 98 columns wide."
  expect expect_true_map(reported, Display { columns: 98 }).last() is some(last)
    and last.starts_with("[")
}

expect badges(["Sam", "Sally", "ada", "Émile"]) == ['S', 'L', 'A', 'É']
