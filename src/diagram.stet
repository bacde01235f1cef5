// Draws lines and interchanges as rows of text, with captions in the right margin.
import unicode
import ./display { Display, Ink }
import ./grid { Cell, Grid, Move }
import ./labels { Label }
import ./layout { Sides }
import ./league { Player }

// The badge stands for the line inside an interchange, and the label is written where it starts.
pub data Line { player: Player, badge: Char, label: Label }

pub data Stop { sides: Sides, caption: List<Label> }

// Lines end in the order of `endings`, and any that aren't there run off the bottom.
pub data Plan { lines: List<Line>, stops: List<Stop>, endings: List<(Player, Label)> = [] }

// A margin narrower than this gets footnote numbers in place of captions.
const narrowest_caption = 16

// The three rows of an interchange's frame.
table Tier | left: Char | fill: Char | right: Char {
  roof     | '╔'        | '═'        | '╗'
  platform | '║'        | ' '        | '║'
  floor    | '╚'        | '═'        | '╝'
}

data Frame { tier: Tier, sides: Sides }

data Glyph { char: Char, ink: Ink = :plain }

// `frames` and `margin` are keyed by row.
type Sheet {
  screen: Display,
  width: Size,
  badges: Map<Player, Char>,
  track: Grid,
  frames: Map<Int, Frame> = Map(),
  margin: Map<Int, Label> = Map(),
  margin_end: Int = 0,
  footnotes: List<Text> = [],
}
  // The lines that come into a frame are its two sides, and the rest pass outside it.
  claim every row, frame in @frames {
    0 <= row < @track.rows.size and layout.is_bunched(grid.arrivals(@track.rows[row]), frame.sides)
  }

// Whether there is one interchange for each stop, in order, and no other.
spec fn calls_at(frames: [Frame], stops: [Stop]) -> Bool {
  frames.size == 3 * stops.size and every at, frame in frames {
    Int(frame.tier) == at % 3 and frame.sides == stops[at / 3].sides
  }
}

pub fn draw(plan: Plan, screen: Display) -> List<Text> {
  require plan.stops.size > 0

  lay_out(plan, screen).text()
}

fn lay_out(plan: Plan, screen: Display) -> Sheet {
  require plan.stops.size > 0
  claim calls_at(result.frames.values(), plan.stops)

  // However the sides are split, a class of 30 and the friend leave room for a footnote's number.
  claim if plan.lines.size <= 31 { track_columns(result.width) + " [999]".size <= 80 }

  players = plan.lines.map(line => line.player)
  width = layout.width_for(players.size)
  badges = Map.of(plan.lines, line => (line.player, line.badge))
  var sheet = Sheet { screen, width, badges, track: Grid(width) }

  // Lines start where the first stop wants them, from left to right, so none cross on the way.
  for column, lane in layout.arrange(sheet.track.lanes(), players, plan.stops[0].sides) {
    line = plan.lines.first_where(line => lane == line.player) else continue
    sheet.add_terminus(Move { line: line.player, from: width, to: column }, line.label)
  }

  for stop in plan.stops {
    layout.reroute(edit sheet.track, layout.arrange(sheet.track.lanes(), players, stop.sides))
    sheet.add_interchange(stop)
  }

  for (line, label) in plan.endings {
    from = sheet.track.lanes().find(line) else panic("a line ends only once")
    sheet.add_terminus(Move { line, from, to: width }, label)
  }

  sheet.pass_captions()
  sheet
}

// Runs the lines straight on, as far as the captions have reached.
fn Sheet.pass_captions(edit self) {
  claim @track.lanes() == (old @track).lanes() and grid.extends(@track, old @track)

  while @track.rows.size < @margin_end { @track.add_row() }
}

// Starts a row with this caption beside it. A long caption carries on beside the later rows.
fn Sheet.start_row(edit self, caption: [Label]) {
  claim @track.rows.size > old @track.rows.size and @track.lanes() == (old @track).lanes()
  claim grid.arrivals(@track.rows[@track.rows.size - 1]) == @track.lanes()

  @pass_captions()
  @margin_end = @track.rows.size
  @track.add_row()
  rows = @wrap_in_margin(caption) else [@add_footnote(caption)]
  for label in rows {
    @margin[@margin_end] = label
    @margin_end += 1
  }
}

// Returns none if the caption doesn't fit. It mustn't be left for the terminal to wrap, since that
// would cut every line.
fn Sheet.wrap_in_margin(self, caption: [Label]) -> List<Label>? {
  room = @screen.columns - track_columns(@width) - 1
  if room < narrowest_caption { return none }
  wrapped = caption.flat_map(label => label.wrap(room))
  if wrapped.all(label => unicode.display_width(label.text) <= room) { wrapped } else { none }
}

// Puts the caption under the map, and returns the marker that stands for it in the margin.
fn Sheet.add_footnote(edit self, caption: [Label]) -> Label {
  marker = "[{@footnotes.size + 1}]"
  @footnotes.push("{marker} {caption.map(label => label.text).join(" · ")}")
  Label(marker)
}

fn Sheet.add_terminus(edit self, move: Move, label: Label) {
  @start_row([label])
  if not @track.try_move(move) { panic("the row is clear") }
}

fn Sheet.add_interchange(edit self, stop: Stop) {
  proved require layout.is_bunched(@track.lanes(), stop.sides)
  claim @frames.values()
    == (old @frames).values() + Tier.all.map(tier => Frame { tier, sides: stop.sides })

  @start_row(stop.caption)
  for tier in Tier.all {
    if tier != :roof { @track.add_row() }
    @frames[@track.rows.size - 1] = Frame { tier, sides: stop.sides }
  }

  // A clear row follows both the frame and its caption.
  @margin_end = max(@margin_end, @track.rows.size) + 1
}

// A cell takes two characters: the track that leads in from its left, and its middle.
fn track_columns(width: Int) -> Int { 2 * width + 1 }

fn Sheet.text(self) -> List<Text> {
  // The grid's first row is empty.
  var lines = List.filled_by(@track.rows.size - 1, row => @row_text(row + 1))
  lines.extend(@footnotes)
  needed = track_columns(@width) + " [{@footnotes.size}]".size
  if needed > @screen.columns { lines.push("This map needs a window {needed} columns wide.") }
  lines
}

fn Sheet.row_text(self, row: Int) -> Text {
  cells = @track.rows[row].cells
  var glyphs = List<Glyph>()
  for cell in cells { glyphs.extend([horizontal(cell.side(:west)), middle(cell)]) }
  glyphs.push(horizontal(cells[cells.size - 1].side(:east)))
  if @frames.get(row) is some(frame) { @overlay(edit glyphs, frame, cells) }

  var text = glyphs.map(glyph => @screen.paint(glyph.ink, "{glyph.char}")).join("")
  if @margin.get(row) is some(label) { text.add(" {@screen.paint(label.ink, label.text)}") }
  text.trim_end()
}

fn Sheet.overlay(self, edit glyphs: [Glyph], frame: Frame, cells: [Cell]) {
  (first, last) = frame.sides.span(@width)
  for at in 2 * first + 1..=2 * last + 1 { glyphs[at] = Glyph { char: frame.tier.fill } }

  glyphs[2 * first] = Glyph { char: frame.tier.left }
  glyphs[2 * last + 2] = Glyph { char: frame.tier.right }
  if frame.tier == :platform {
    glyphs[2 * frame.sides.center(@width) + 1] = Glyph { char: 'v' }
  }

  for column in first..=last {
    line = cells[column].top() else continue
    glyphs[2 * column + 1] = match frame.tier {
      :roof => Glyph { char: '╧' }
      :platform => Glyph {
        char: @badges.get(line) else panic("a line has a badge"),
        ink: :line(line),
      }
      :floor => Glyph { char: '╤' }
    }
  }
}

fn stroke(lane: Player?, solid: Char, dotted: Char) -> Glyph {
  line = lane else return Glyph { char: ' ' }
  Glyph { char: if line == :friend { dotted } else { solid }, ink: :line(line) }
}

fn horizontal(lane: Player?) -> Glyph {
  claim shows(result.char, Cell.straight(none, lane))

  stroke(lane, '─', '┄')
}

fn middle(cell: Cell) -> Glyph {
  claim shows(result.char, cell)

  match cell {
    :straight(none, across) => horizontal(across)
    :straight(down, none) => stroke(down, '│', '┆')
    :straight(some(down), some(_)) => Glyph { char: '┼', ink: :line(down) }
    :turn_aside(line, :west) => Glyph { char: '╯', ink: :line(line) }
    :turn_aside(line, :east) => Glyph { char: '╰', ink: :line(line) }
    :turn_down(line, :west) => Glyph { char: '╮', ink: :line(line) }
    :turn_down(line, :east) => Glyph { char: '╭', ink: :line(line) }
  }
}

// A character's strokes reach just the edges that have a line, and a straight one is dotted only if
// it is the friend's. This also checks the edges that the grid's claims are about.
spec fn shows(char: Char, cell: Cell) -> Bool {
  (char is '│' | '┆' | '┼' | '╯' | '╰') == (cell.top() is not none)
    and (char is '│' | '┆' | '┼' | '╮' | '╭') == (cell.bottom() is not none)
    and (char is '─' | '┄' | '┼' | '╯' | '╮') == (cell.side(:west) is not none)
    and (char is '─' | '┄' | '┼' | '╰' | '╭') == (cell.side(:east) is not none)
    and (if char is '│' | '┆' { (char == '┆') == (cell.top() == :friend) })
    and (if char is '─' | '┄' { (char == '┄') == (cell.side(:west) == :friend) })
    and joins_same_lines(char, cell)
}

// Whoever follows the strokes, going straight on at a crossing, stays on the same line.
spec fn joins_same_lines(char: Char, cell: Cell) -> Bool {
  match char {
    '╯' => cell.top() == cell.side(:west)
    '╰' => cell.top() == cell.side(:east)
    '╮' => cell.bottom() == cell.side(:west)
    '╭' => cell.bottom() == cell.side(:east)
    else => cell.top() == cell.bottom() and cell.side(:west) == cell.side(:east)
  }
}
