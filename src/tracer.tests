// Follows lines on a printed map, as a finger would. It sees only the characters, without color,
// and shares nothing with the code that draws them.
import ./playground { Place }

type Heading = down | left | right

// `places` has where the line was at each interchange, and `end` is "" if it runs off the bottom.
pub data Journey { start: Text, places: List<Place>, end: Text, is_dotted: Bool }

const track_marks = "│┆─┄┼╭╮╰╯╧╤"

// Follows every line, and expects that this uses each piece of track once, and each crossing twice.
pub fn trace_all(printed: [Text]) -> List<Journey> {
  rows = printed.map(line => line.char_list()).filter(row => is_track(row))
  var visits = Map<(Int, Int), Int>(), journeys = List<Journey>()
  margin = rows[0].find_last_where(c => c is '─' | '┄') else panic("the map starts with a line")
  for y, row in rows {
    if row.has('╔') { break }
    if row.get(margin) is some('─' | '┄') { journeys.push(follow(rows, margin, y, edit visits)) }
  }

  marks = track_marks.char_list()
  for y, row in rows {
    for x, c in row {
      if marks.has(c) {
        expect visits.get((x, y)) == if c == '┼' { 2 } else { 1 }
      }
    }
  }

  journeys
}

fn is_track(row: [Char]) -> Bool {
  row.first_where(c => c != ' ') is some(first) and "{track_marks}╔║╚".contains("{first}")
}

fn label(row: [Char], margin: Int) -> Text { row[margin + 2..].map(c => "{c}").join("") }

fn follow(rows: [List<Char>], margin: Int, top: Int, edit visits: Map<(Int, Int), Int>) -> Journey {
  is_dotted = rows[top][margin] == '┄'
  (vertical, horizontal): (Char, Char) = if is_dotted { ('┆', '┄') } else { ('│', '─') }
  var journey = Journey { start: label(rows[top], margin), places: [], end: "", is_dotted }
  var x = margin, y = top, heading = Heading.left
  while y < rows.size and x <= margin {
    visits.increment((x, y))
    if rows[y].has('║') { journey.places.push(place_at(rows[y], x)) }
    match (heading, rows[y][x]) {
      (:left, '╭') | (:right, '╮') => heading = :down
      (:down, '╯') => heading = :left
      (:down, '╰') => heading = :right
      (_, '┼') | (:down, '╧' | '╤') => {}
      (:down, c) => expect c == vertical or (rows[y - 1][x] == '╧' and c != ' ')
      (_, c) => expect c == horizontal
    }

    match heading {
      :down => y += 1
      :left => x -= 1
      :right => x += 1
    }
  }

  if y < rows.size { journey.end = label(rows[y], margin) }
  journey
}

fn place_at(platform: [Char], x: Int) -> Place {
  if platform[..x].count(c => c == '║') != 1 { return :resting }
  expect platform[x - 1] == '║' or platform[x - 2] != ' '  // There are no gaps in a bunch.
  if platform[..x].has('v') { :away } else { :home }
}
