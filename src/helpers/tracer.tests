// Follows lines on a printed map, as a finger would. It sees only the characters, without color,
// and shares nothing with the code that draws them.
import unicode
import ./playground { Place }

type Heading = down | left | right

// `places` has where the line was at each interchange, and `end` is "" if it runs off the bottom.
pub data Journey { start: Text, places: List<Place>, end: Text, is_dotted: Bool }

// A label gives its line's badge as its last thing, if that's one character in brackets, as in
// "Abe (B)". Otherwise the badge is its initial, with any accent, however that was typed.
fn Journey.bracketed(self) -> Char? {
  if @start.char_list() is [.., '(', c, ')'] { c } else { none }
}

pub fn Journey.name(self) -> Text {
  if @bracketed() is some(c) { @start.trim_suffix(" ({c})") } else { @start }
}

pub fn Journey.badge(self) -> Char {
  @bracketed() else unicode.nfc(unicode.upper(@start)).char_list()[0]
}

const track_marks = "│┆─┄┼╭╮╰╯╧╤"

// `margin` is the last column of track, and a footnote is keyed by its marker.
data Page { rows: List<List<Char>>, margin: Int, footnotes: Map<Text, Text> }

// Follows every line, and expects that this uses each badge and piece of track once, and each
// crossing twice.
pub fn trace_all(printed: [Text]) -> List<Journey> {
  page = Page(printed)
  var visits = page.rows.map(_ => List.filled(page.margin + 1, 0)), journeys = List<Journey>()
  for y, row in page.rows {
    if row.has('╔') { break }
    if page.is_terminus(y) { journeys.push(page.follow(y, edit visits)) }
  }

  for y, row in page.rows {
    for x, c in row.first_items(page.margin + 1) {
      is_scenery = c is ' ' | 'v' | '╔' | '═' | '╗' | '║' | '╚' | '╝'
      expect visits[y][x] == if is_scenery { 0 } else if c == '┼' { 2 } else { 1 }
      expect c == ' ' or unicode.char_width(c) == 1  // A wider one would bend the lines after it.
    }
  }

  // Only a crowd that has used up the letters and digits has to share a badge.
  badges = journeys.map(journey => journey.badge()).filter(c => c != '●' or journeys.size <= 35)
  expect Set.of(badges).size == badges.size
  journeys
}

// What is written beside each interchange, as one line.
pub fn captions(printed: [Text]) -> List<Text> {
  page = Page(printed)
  List.filled_by(page.rows.size, y => y).filter(y => page.rows[y].has('╔')).map(y => page.label(y))
}

// Expects one map, with no other text in the middle of it.
fn Page.new(printed: [Text]) -> Page {
  all = printed.map(line => line.char_list())
  top = all.find_where(row => is_track(row)) else panic("there is a map")
  margin = all[top].find_last_where(c => c is '─' | '┄') else panic("the map starts with a line")
  var end = top
  while end < all.size
      and (is_track(all[end]) or all[end].find_where(c => c != ' ') == margin + 2) {
    end += 1
  }

  expect not all[end..].any(row => is_track(row))
  var footnotes = Map<Text, Text>()
  for line in printed[end..] {
    if line.starts_with("[") and line.cut(' ') is (marker, some(note)) {
      expect not footnotes.has(marker)
      footnotes[marker] = note.replace(" · ", " ")
    }
  }

  Page { rows: all[top..end], margin, footnotes }
}

fn is_track(row: [Char]) -> Bool {
  row.first_where(c => c != ' ') is some(first) and "{track_marks}╔║╚".contains("{first}")
}

fn Page.is_terminus(self, y: Int) -> Bool { @rows[y].get(@margin) is some('─' | '┄') }

// Reads down the margin as far as the next label, and looks up a footnote.
fn Page.label(self, top: Int) -> Text {
  var written = ""
  for y in top..@rows.size {
    if y > top and (@is_terminus(y) or @rows[y].has('╔')) { break }
    for x in @margin + 1..@rows[y].size { written.push_char(@rows[y][x]) }
  }

  label = written.trim()
  text = if label.starts_with("[") {
    @footnotes.get(label) else panic("a marker has a footnote")
  } else {
    label
  }

  text.words().list().join(" ")
}

fn Page.follow(self, top: Int, edit visits: [List<Int>]) -> Journey {
  is_dotted = @rows[top][@margin] == '┄'
  (vertical, horizontal): (Char, Char) = if is_dotted { ('┆', '┄') } else { ('│', '─') }
  var journey = Journey { start: @label(top), places: [], end: "", is_dotted }
  var x = @margin, y = top, heading = Heading.left
  while y < @rows.size and x <= @margin {
    visits[y][x] += 1
    is_platform = @rows[y].has('║')
    if is_platform { journey.places.push(place_at(@rows[y], x)) }
    match (heading, @rows[y][x]) {
      (:left, '╭') | (:right, '╮') => heading = :down
      (:down, '╯') => heading = :left
      (:down, '╰') => heading = :right
      (:down, c) if is_platform and journey.places.last() != :resting => {
        expect c == journey.badge() and @rows[y - 1][x] == '╧' and @rows[y + 1][x] == '╤'
      }
      (_, '┼') | (:down, '╧' | '╤') => {}
      (:down, c) => expect c == vertical
      (_, c) => expect c == horizontal
    }

    match heading {
      :down => y += 1
      :left => x -= 1
      :right => x += 1
    }
  }

  if y < @rows.size { journey.end = @label(y) }
  journey
}

fn place_at(platform: [Char], x: Int) -> Place {
  if platform[..x].count(c => c == '║') != 1 { return :resting }

  // There are no gaps in a bunch.
  expect platform[x - 1] == '║' or platform[x - 2] != ' '
  expect platform[x + 1] == '║' or platform[x + 2] != ' '
  if platform[..x].has('v') { :away } else { :home }
}
