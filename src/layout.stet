// Decides which column each line needs at an interchange, and routes it there.
//
// The home side is bunched to the left of the interchange's center column and the away side to its
// right, and lines that aren't playing pass outside.
import ./grid { Grid, Move }
import ./league { Player }

pub type Sides { pub readonly home: List<Player>, pub readonly away: List<Player> }
  // Nobody is drawn on both sides of a match.
  claim every line in @home { not @away.has(line) }

pub fn Sides.new(take home: List<Player>, take away: List<Player>) -> Sides {
  proved require every line in home { not away.has(line) }

  Sides { home, away }
}

pub fn Sides.has(self, line: Player) -> Bool { @home.has(line) or @away.has(line) }

// The column between the sides. It's the middle of the map, unless a large side needs the room.
pub fn Sides.center(self, width: Size) -> Int {
  leftmost = max(@home.size, 1) + 1
  rightmost = width - 1 - (max(@away.size, 1) + 1)
  min(max(width / 2, leftmost), rightmost)
}

// The first and last columns inside the interchange. An empty side still has a platform.
pub fn Sides.span(self, width: Size) -> (Int, Int) {
  (@center(width) - max(@home.size, 1), @center(width) + max(@away.size, 1))
}

// Leaves room for every line, the center, two empty platforms and a gap beside each.
pub fn width_for(line_count: Size) -> Size { line_count + 5 }

// Each side's lines are all in its own columns beside the center. Other lines keep clear of those,
// of the center and of the frame.
pub spec fn is_bunched(lanes: [Player?], sides: Sides) -> Bool {
  (every line in sides.home { lanes.has(line) })
    and (every line in sides.away { lanes.has(line) })
    and every column, lane in lanes {
      if lane is some(line) { belongs_at(line, column - sides.center(lanes.size), sides) }
    }
}

spec fn belongs_at(line: Player, offset: Int, sides: Sides) -> Bool {
  if sides.home.has(line) { return -sides.home.size <= offset < 0 }
  if sides.away.has(line) { return 0 < offset <= sides.away.size }
  offset < -max(sides.home.size, 1) - 1 or offset > max(sides.away.size, 1) + 1
}

// Returns the line that each column should hold at the interchange, given what it holds now.
pub fn arrange(lanes: [Player?], lines: [Player], sides: Sides) -> List<Player?> {
  claim is_bunched(result, sides)
  claim every line in lines { result.has(line) }

  center = sides.center(lanes.size)
  (first, last) = sides.span(lanes.size)
  columns = List.filled_by(lanes.size, column => column)
  resting = lines.filter(line => not sides.has(line))

  var wanted: List<Player?> = List.filled(lanes.size, none)
  seat(edit wanted, lanes, sides.home, columns[first..center])
  seat(edit wanted, lanes, sides.away, columns[center + 1..last + 1])
  seat(edit wanted, lanes, resting, columns[..first - 1] + columns[last + 2..])
  wanted
}

// A line that is already in one of the columns stays there, and the rest take the nearest.
fn seat(edit wanted: [Player?], lanes: [Player?], group: [Player], columns: [Int]) {
  proved require every at in 1..columns.size { columns[at - 1] < columns[at] }
  proved require every column in columns { wanted.get(column) is some(none) }
  claim every line in group { wanted.has(line) }
  claim only_seats(old wanted, wanted, group, columns)

  var free = List<Int>()
  for at, column in columns {
    invariant every later in at..columns.size { wanted[columns[later]] is none }
    invariant every empty in free { columns[..at].has(empty) and wanted[empty] is none }
    invariant every empty in free { free.count_of(empty) == 1 }

    if lanes[column] is some(line) and group.has(line) {
      wanted[column] = line
    } else {
      free.push(column)
    }
  }

  for line in group {
    invariant every empty in free { columns.has(empty) and wanted[empty] is none }
    invariant every empty in free { free.count_of(empty) == 1 }

    if wanted.has(line) { continue }
    from = lanes.find(line) else (lanes.size / 2)
    nearest = free.find_min_by(column => (column - from).abs()) else panic("the map is wide enough")
    wanted[free.remove(nearest)] = line
  }
}

spec fn only_seats(before: [Player?], after: [Player?], group: [Player], columns: [Int]) -> Bool {
  after.size == before.size and every column, lane in after {
    lane == before[column] or (columns.has(column) and lane is some(line) and group.has(line))
  }
}

// Adds rows until every line is in the column that it wants. Short moves go first, since several
// of those fit in a row.
pub fn reroute(edit track: Grid, wanted: [Player?]) {
  claim track.lanes() == wanted and grid.extends(track, old track)

  while track.lanes() != wanted {
    track.add_row()
    lanes = track.lanes()
    moves = moves_between(lanes, wanted).sorted_by(move => (move.to - move.from).abs())
    for move in moves { _ = track.try_move(move) }

    if track.lanes() == lanes { step_aside(edit track, moves[0]) }
  }
}

fn moves_between(lanes: [Player?], wanted: [Player?]) -> List<Move> {
  var moves = List<Move>()
  for from, lane in lanes {
    line = lane else continue
    if wanted[from] == line { continue }
    moves.push(Move { line, from, to: wanted.find(line) else panic("every line has a column") })
  }

  moves
}

// When lines are all waiting for each other's columns, one pulls into an empty column.
fn step_aside(edit track: Grid, blocked: Move) {
  lanes = track.lanes()
  empty = List.filled_by(lanes.size, column => column).filter(column => lanes[column] is none)
  siding = empty.min_by(column => (column - blocked.from).abs() + (column - blocked.to).abs())
    else panic("there are more columns than lines")
  if not track.try_move(Move { ..blocked, to: siding }) { panic("the row is clear") }
}
