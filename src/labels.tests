// Checks the names that are written beside the track, from just what a session prints.
import random
import unicode
import ./display { Display }
import ./helpers/conversations { session_after }
import ./helpers/tracer { captions, trace_all }

test "Sam (B) isn't taken for the line whose badge is B" {
  var conversation = session_after(["Sam (B), Ada 1-0 Ben, Cy"])
  expect conversation.respond("map")[..12] == [
    "     ╭───────────── Ada",
    "     │ ╭─────────── Sam (B) (S)",
    "     │ │   ╭─────── Ben",
    "     │ │   │ ╭───── Cy",
    "    ╔╧═╧═══╧═╧╗     Match 1, Bike Sheds",
    "    ║A S v B C║     1  Sam (B), Ada",
    "    ╚╤═╤═══╤═╤╝     0  Ben, Cy",
    "     │ │   │ │",
    "     │ ╰───┼─┼───── 1. Sam (B), worth 1.2",
    "     ╰─────┼─┼───── 1. Ada, worth 1.2",
    "           ╰─┼───── 3. Ben, worth 0.8",
    "             ╰───── 3. Cy, worth 0.8",
  ]

  expect conversation.respond("route Sam (B), Ben")[..9] == [
    "The route of Sam (B) and Ben",
    "     ╭───────── Sam (B) (S)",
    "     │   ╭───── Ben",
    "    ╔╧═══╧╗     Match 1, Bike Sheds",
    "    ║S v B║     1  Sam (B), Ada",
    "    ╚╤═══╤╝     0  Ben, Cy",
    "     │   │",
    "     ╰───┼───── 1. Sam (B), worth 1.2",
    "         ╰───── 3. Ben, worth 0.8",
  ]
}

const stems: List<Text> = ["Sam", "sid", "Ben", "Bo (S) Li", "Émile", "E\u{301}va", "小明"]
const tails = "| (B)| (S)| (d)|(B)| (7)| (?)| (小)| (()| ())| (Jr)| ()| (B) (S)| (B).| [B]"

// The tracer expects each line to show the badge that its label gives, at each of its interchanges.
test "whatever the names, the label at the top of a line gives its name and its badge" {
  var rng = random.new(each(0..200))
  all = stems.flat_map(stem => tails.split('|').map(tail => "{stem}{tail}"))
  cast = rng.sample(all, 5)
  var conversation =
    session_after(["name {cast[0]}", "{cast[1]} 2-0 {cast[2..].join(", ")}"], columns: each(40, 80))

  for (line, shown) in [("map", 5), ("route {cast[1]}, {cast[2]}", 3), ("draft", 5)] {
    journeys = trace_all(conversation.respond(line))
    expect journeys.map(journey => journey.name()).sorted() == cast[..shown].sorted()
  }
}

test "an initial whose accent was typed separately isn't taken for the accented badge" {
  journeys = trace_all(session_after(["E\u{301}va 1-0 Émile"]).respond("map"))
  expect journeys.map(journey => journey.start) == ["E\u{301}va (E)", "Émile"]
}

test "a name that ends with one character in round brackets gets its badge, even the same one" {
  (name, label) = each(
    ("Sam (S)", "Sam (S) (S)"),
    ("Sam(B)", "Sam(B) (S)"),
    ("Sam (e\u{301})", "Sam (e\u{301}) (S)"),
    ("Sam (Jr)", "Sam (Jr)"),
    ("Sam (B) Li", "Sam (B) Li"),
    ("Sam ()", "Sam ()"),
    ("Sam [B]", "Sam [B]"),
  )
  expect trace_all(session_after(["{name}, 1-0 Ben"]).respond("map"))[0].start == label
}

test "Christopher-John stays beside a track of 26 lines in 80 columns" {
  result = "Christopher-John A B D E F G H I J K L M 1-1 N O P Q R S T U V W X Y Z"
  printed = session_after([result]).respond("map")
  expect not printed.any(row => row.contains("["))

  margin = printed
    .map(row => row.char_list())
    .filter(row => row.size > 64)
    .map(row => row[64..].map(c => "{c}").join(""))
  expect margin[26..38] == [
    "Match 1, Bike",
    "Sheds",
    "1",
    "Christopher-John",
    "A, B, D, E, F,",
    "G, H, I, J, K,",
    "L, M",
    "1 N, O, P, Q, R,",
    "S, T, U, V, W,",
    "X, Y, Z",
    "1.",
    "Christopher-John",
  ]
  expect margin[38..40] == ["worth 1.0", "1. A, worth 1.0"]
}

// Some have wide letters, and some end with a full stop of their own.
fn random_name(edit rng: random.Rng, initial: Str, width: Int) -> Text {
  ending = ["", ".", "..", "小明", "e\u{301}"][rng.below(5)]
  unicode.pad_end(initial, width - unicode.display_width(ending)).replace(" ", "x") + ending
}

// All that is written beside the track of each kind of map, given this much room there. `cast` is
// four children and then the friend, who has one upset to explain and one that's too small.
fn written_with(cast: [Text], room: Int) -> List<Text> {
  [ada, ben, cy, dev, friend] = cast else panic("there are five names")
  var conversation = session_after(["name {friend}"])
  for score in ["3-0", "3-0", "0-2"] { _ = conversation.respond("{ada}, {score} {ben}") }
  for score in ["3-0", "3-0", "0-12"] { _ = conversation.respond("{cy}, {score} {dev}") }
  for line in ["{ada}, {cy} 6-0 {ben}, {dev}", "draft", friend, ben] {
    _ = conversation.respond(line)
  }

  var written = List<Text>()
  for (line, line_count) in [("draft", 5), ("route {cy}, {dev}", 3), ("cancel", 0), ("map", 5)] {
    conversation.show_on(Display { columns: room + 12 + 2 * line_count })
    printed = conversation.respond(line)
    if line_count == 0 { continue }
    written.append(captions(printed))
    for journey in trace_all(printed) { written.extend([journey.start, journey.end]) }
    if cast.all(name => unicode.display_width(name) <= room) {
      expect not printed.any(row => row.contains("["))
      expect printed
        .filter(row => row.starts_with(" "))
        .all(row => unicode.display_width(row) <= room + 12 + 2 * line_count)
    }
  }

  written
}

test "a name that fits stays beside the track, and loses only a mark that follows a full row" {
  var rng = random.new(each(0..40))
  room = each(16, 17, 24)
  cast = ["A", "B", "C", "A2", "F"].map(initial => {
    random_name(edit rng, initial, room - max(rng.between(-2, 2), 0))
  })

  in_full = written_with(cast, 200)
  for phrase in ["With {cast[4]},", "job for {cast[4]}.", "You: {cast[4]},", "{cast[0]}, worth"] {
    expect in_full.any(label => label.contains(phrase))
  }

  filling = cast.filter(name => unicode.display_width(name) == room)
  expect written_with(cast, room) == in_full.map(label => {
    label.words()
      .map(word => {
        "{filling.first_where(name => word == "{name}," or word == "{name}.") else word}"
      })
      .join(" ")
  })
}

test "a name that is too wide keeps all of itself in a footnote, even its own full stop" {
  var rng = random.new(each(0..20))
  var cast: List<Text> = ["Ada", "Ben", "Cy", "Dev", "Friend"]
  at = each(0..5)
  cast[at] = random_name(edit rng, cast[at], 17)
  expect written_with(cast, 16) == written_with(cast, 200)
}
