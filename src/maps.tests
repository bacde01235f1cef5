// How a map fits its window is tested in width.tests.
import random
import ./display { Display }
import ./helpers/playground { Lunchtime, class_of, free_for_all, network_of, reports_of }
import ./helpers/true_maps { expect_true_map }
import ./reports
import ./season

test "every line can be followed, whoever plays" (lunchtimes: List<Lunchtime>) {
  _ = expect_true_map(reports_of(lunchtimes) + [reports.parse("Ada 1-0 Ben")])
}

test "every line can be followed through a made-up season" {
  _ = expect_true_map(season.make_up(each(0..30), "Nobody").reports)
}

test "every line can be followed in a class of any size, however uneven the sides" {
  size = each(2..=40)
  var rng = random.new(size)
  _ = expect_true_map(List.filled_by(8, _ => free_for_all(edit rng, class_of(size), 12)))
}

test "a class of 30 can be followed for a school year, with every label a footnote" {
  set_time_limit(120s)
  var rng = random.new(30)
  printed = expect_true_map(List.filled_by(200, _ => {
    playing = rng.sample(class_of(30), 22)
    reports.parse(
      "{playing[..11].join(" ")} {rng.below(9)}-{rng.below(9)} {playing[11..].join(" ")}"
    )
  }))

  // There are 31 lines, with the friend's, and each has a label at both ends.
  expect printed.count(line => line.starts_with("[")) == 200 + 2 * 31
  expect not printed.any(line => line.contains("needs a window"))
}

test "each line shows its own badge, whatever the names" {
  lines = [
    "Sam, Sally, sid, Big Sam 5-0 Émile, Vic, vera, ßeta",
    "小明, Ada, שרה 1-1 Sam, Ｗei, Little Sam",
    "Ada 9-0 Sally, vera, 小明, Wolfeschlegelsteinhausenbergerdorff",
  ]
  _ = expect_true_map(lines.map(line => reports.parse(line)), Display {
    columns: each(40, 60, 80, 200),
  })
}

test "a small map" {
  network = network_of(["Ada 0-1 Ben Cy", "Ben 3-0 Ada Cy"])
  expect diagram.draw(whole_season(network), Display {}) == [
    "   ╭┄┄┄┄┄┄┄┄┄┄┄┄┄┄┄ Nobody (?)",
    "   ┆   ╭─────────── Ada",
    "   ┆   │   ╭─────── Ben",
    "   ┆   │   │ ╭───── Cy",
    "   ┆  ╔╧═══╧═╧╗     Match 1, Bike Sheds",
    "   ┆  ║A v B C║     0  Ada",
    "   ┆  ╚╤═══╤═╤╝     1  Ben, Cy",
    "   ╰┄╮ │   │ │",
    "     ┆ ╰─╮ │ │",
    "     ┆ ╭─┼─╯ │",
    "     ┆ │ ╰─╮ │",
    "    ╔╧═╧═══╧═╧╗     Match 2, Wet Paint",
    "    ║? B v A C║     3  Ben",
    "    ╚╤═╤═══╤═╤╝     0  Ada, Cy",
    "     ┆ │   │ │      UPSET: winners should have lost by 1.0.",
    "     ┆ │   │ │      With Nobody, they'd have won by 3.0.",
    "     ┆ │   │ │",
    "     ╰┄┼┄┄┄┼┄┼┄┄┄┄┄ 1. Nobody, worth 4.0",
    "       │   ╰─┼───── 2. Ada, worth 1.0",
    "       ╰─────┼───── 2. Ben, worth 1.0",
    "             ╰───── 2. Cy, worth 1.0",
  ]
}

expect badges(["Sam", "Sally", "ada", "Émile"]) == ['S', 'L', 'A', 'É']
