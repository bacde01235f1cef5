// What the terminal can show, and how to color and wrap text for it.
import unicode
import unicode/wrapping
import ./league { Player }

pub data Display { has_color: Bool = false, columns: Int = 80 }

pub type Ink = plain | bold | line(Player)

// From the 256-color palette, chosen to show on both dark and light backgrounds.
const line_colors = [196, 33, 34, 214, 165, 37, 130, 211, 99, 142, 202, 75, 161, 71, 179, 61]
const friend_color = 246

pub fn Display.paint(self, ink: Ink, text: Str) -> Text {
  if not @has_color { return text }
  code = match ink {
    :plain => return text
    :bold => "1"
    :line(:friend) => "1;38;5;{friend_color}"
    :line(:child(child)) => "38;5;{line_colors[child % line_colors.size]}"
  }

  "\u{1b}[{code}m{text}\u{1b}[0m"
}

pub fn wrap(text: Str, columns: Int) -> List<Text> {
  if unicode.display_width(text) <= columns { return [text] }
  wrapping.at_spaces(text, F64(columns), word => F64(unicode.display_width(word)))
}

// Like `wrap`, but never breaks an item across rows.
pub fn pack(items: [Text], columns: Int) -> List<Text> {
  var rows = List<Text>()
  for item in items {
    if rows.last() is some(row) and unicode.display_width("{row}  {item}") <= columns {
      rows[rows.size - 1].add("  {item}")
    } else {
      rows.push(item)
    }
  }

  rows
}

expect Display {}.paint(:bold, "Ada") == "Ada"
expect Display { has_color: true }.paint(:line(:child(0)), "Ada") == "\u{1b}[38;5;196mAda\u{1b}[0m"
expect wrap("mind the gap", 8) == ["mind the", "gap"]
expect pack(["Ada 1", "Ben 2", "Cy 3"], 16) == ["Ada 1  Ben 2", "Cy 3"]
