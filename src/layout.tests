import ./helpers/playground { Place }

fn track_with(lanes: [Player?]) -> Grid {
  var track = Grid(lanes.size)
  for to, lane in lanes {
    line = lane else continue
    expect track.try_move(Move { line, from: lanes.size, to })
    track.add_row()
  }

  track
}

test "two lines swap columns by way of an empty one" {
  var track = track_with([:child(0), none, :friend])
  rows_before = track.rows.size
  reroute(edit track, [:friend, none, :child(0)])
  expect track.lanes() == [:friend, none, :child(0)]
  expect track.rows.size == rows_before + 3
}

test "an interchange leaves the middle only as far as a side needs" {
  lines = List.filled_by(24, child => Player.child(child))
  (home, center) = each((12, 14), (11, 14), (13, 14), (14, 15), (21, 22), (3, 6), (0, 3), (24, 25))
  expect Sides { home: lines[..home], away: lines[home..] }.center(width_for(24)) == center
}

test "teams are bunched by the center, whoever plays" (lunchtimes: List<[Place; 6]>) {
  lines = List.filled_by(6, child => Player.child(child))
  width = width_for(6)
  var track = track_with(List.filled_by(width, column => lines.get(column)))
  for places in lunchtimes {
    sides = Sides {
      home: lines.filter(line => line is :child(child) and places[child] == :home),
      away: lines.filter(line => line is :child(child) and places[child] == :away),
    }

    reroute(edit track, arrange(track.lanes(), lines, sides))
    for child, place in places {
      offset =
        (track.lanes().find(lines[child]) else panic("a line was lost")) - sides.center(width)
      expect (place == :home) == (-sides.home.size <= offset < 0)
      expect (place == :away) == (0 < offset <= sides.away.size)
    }

    expect arrange(track.lanes(), lines, sides) == track.lanes()
  }
}
