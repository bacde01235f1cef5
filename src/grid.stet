// The map's track, as rows of cells. Lines run down the columns, and change column along a row.
// Only this module can lay track, and its claims say that the track has no breaks.
import ./league { Player }

pub type Way = west | east

// Each kind of cell leads every line that comes into it out again.
pub type Cell =
  | straight(down: Player?, across: Player?)  // With both, it's a crossing.
  | turn_aside(Player, toward: Way)
  | turn_down(Player, from: Way)

// The line at the cell's top edge.
pub fn Cell.top(self) -> Player? {
  match self {
    :straight(down, _) => down
    :turn_aside(line, _) => line
    :turn_down(_, _) => none
  }
}

pub fn Cell.bottom(self) -> Player? {
  match self {
    :straight(down, _) => down
    :turn_aside(_, _) => none
    :turn_down(line, _) => line
  }
}

pub fn Cell.side(self, edge: Way) -> Player? {
  match self {
    :straight(_, across) => across
    :turn_aside(line, way) | :turn_down(line, way) => if way == edge { line } else { none }
  }
}

// A line's change of column. The column after the last is the margin, where the labels are. A
// line starts by moving from there, and ends by moving there.
pub data Move { line: Player, from: Size, to: Size }

fn Move.covers(self, column: Int) -> Bool { min(@from, @to) <= column <= max(@from, @to) }

// Whether the move can be laid over this cell without disturbing another line.
fn Move.fits(self, column: Int, cell: Cell) -> Bool {
  if not @covers(column) { return true }
  :straight(down, none) = cell else return false
  (column != @from or down == @line) and (column != @to or down is none)
}

fn Move.laid_over(self, column: Int, cell: Cell) -> Cell {
  if column == @from {
    return :turn_aside(@line, if @to < @from { :west } else { :east })
  }

  if column == @to {
    return :turn_down(@line, if @from < @to { :west } else { :east })
  }

  if @covers(column) { :straight(cell.top(), @line) } else { cell }
}

pub type Row { pub readonly cells: List<Cell> }
  // A line that leaves a cell sideways carries on in the next one.
  claim every at in 1..@cells.size { @cells[at - 1].side(:east) == @cells[at].side(:west) }
  // No line runs off the left of the map.
  claim if @cells.size > 0 { @cells[0].side(:west) is none }

fn Row.allows(self, move: Move) -> Bool {
  every column, cell in @cells { move.fits(column, cell) }
}

fn Row.with_move(self, move: Move) -> Row {
  proved require @allows(move)
  claim result.cells.size == @cells.size
  claim every at, cell in @cells { result.cells[at].top() == cell.top() }

  Row { cells: List.filled_by(@cells.size, at => move.laid_over(at, @cells[at])) }
}

fn Row.continued(self) -> Row {
  claim meets(self, result)

  Row { cells: @cells.map(cell => Cell.straight(cell.bottom(), none)) }
}

spec fn meets(above: Row, below: Row) -> Bool {
  above.cells.size == below.cells.size
    and every at, cell in above.cells { cell.bottom() == below.cells[at].top() }
}

pub type Grid { pub readonly rows: List<Row> }
  claim @rows.size > 0
  // A line that leaves a row carries on in the next, in the same column.
  claim every at in 1..@rows.size { meets(@rows[at - 1], @rows[at]) }

pub fn Grid.new(width: Size) -> Grid {
  Grid { rows: [Row { cells: List.filled(width, Cell.straight(none, none)) }] }
}

// The line that leaves the last row by each column.
pub fn Grid.lanes(self) -> List<Player?> { @rows[@rows.size - 1].cells.map(cell => cell.bottom()) }

// The line that comes into a row by each column.
pub spec fn arrivals(row: Row) -> [Player?] { row.cells.map(cell => cell.top()) }

// Whether all the lines still come into the earlier rows where they did.
pub spec fn extends(later: Grid, earlier: Grid) -> Bool {
  later.rows.size >= earlier.rows.size
    and every at, row in earlier.rows { arrivals(later.rows[at]) == arrivals(row) }
}

pub fn Grid.add_row(edit self) {
  claim extends(self, old self) and @rows.size == old @rows.size + 1
  claim arrivals(@rows[@rows.size - 1]) == (old self).lanes() and @lanes() == (old self).lanes()

  @rows.push(@rows[@rows.size - 1].continued())
}

// Lays the move in the last row, or returns false if something is in its way.
pub fn Grid.try_move(edit self, move: Move) -> Bool {
  claim extends(self, old self)

  last = @rows.size - 1
  if not @rows[last].allows(move) { return false }
  @rows[last] = @rows[last].with_move(move)
  true
}

test "a line may cross another, but not run along it or land on it" {
  var track = Grid(3)
  expect track.try_move(Move { line: :child(0), from: 3, to: 1 })
  expect not track.try_move(Move { line: :friend, from: 3, to: 0 })
  track.add_row()
  expect not track.try_move(Move { line: :friend, from: 3, to: 1 })
  expect not track.try_move(Move { line: :friend, from: 1, to: 2 })
  expect track.try_move(Move { line: :friend, from: 3, to: 0 })
  expect track.rows[1].cells
    == [:turn_down(:friend, :east), :straight(:child(0), :friend), :straight(none, :friend)]
}
