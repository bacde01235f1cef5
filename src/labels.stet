// What is written beside the track. A label adds its own commas and full stop, so that it knows
// which marks it can leave off. A name never has a comma, but may end with a full stop of its own.
import unicode
import ./display { Ink }

const comma = ","
const full_stop = "."

// `ending` is the mark that was added to the end of the text, if any.
pub type Label { pub readonly text: Text, pub readonly ink: Ink, ending: Text = "" }

pub fn Label.new(take text: Text, ink: Ink = :plain) -> Label { Label { text, ink } }

// The heading and then the items, with commas between those.
pub fn list(heading: Str, items: [Text], ink: Ink = :plain) -> Label {
  Label { text: heading + items.join("{comma} "), ink }
}

// The clauses, with commas between them and a full stop at the end.
pub fn sentence(clauses: [Text], ink: Ink = :plain) -> Label {
  Label { text: clauses.join("{comma} ") + full_stop, ink, ending: full_stop }
}

// Makes a label for each row. A word that fills its row does without the mark that was added to it.
pub fn Label.wrap(self, room: Int) -> List<Label> {
  rows = display.wrap(@text, room)
  List.filled_by(rows.size, at => {
    mark: Str = if at == rows.size - 1 { @ending } else { comma }
    is_too_wide = unicode.display_width(rows[at]) > room
    Label(if is_too_wide { rows[at].trim_suffix(mark) } else { rows[at] }, @ink)
  })
}

test "a full row loses a mark that the label added, and never one that is part of a name" {
  (label, rows) = each(
    (list("You: ", ["Sam.", "Jane"]), "You:|Sam.|Jane"),
    (list("", ["Mary.", "Jane."]), "Mary.|Jane."),
    (sentence(["Mary", "Jo", "Jane"]), "Mary|Jo,|Jane"),
    (sentence(["Mary. Sam."]), "Mary.|Sam."),
  )
  expect label.wrap(4).map(row => row.text).join("|") == rows
}
