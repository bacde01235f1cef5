// Checks the names that are written beside the track, from just what a session prints.
import ./display { Display }
import ./session { Session }

fn session_after(lines: [Text], columns: Int = 80) -> Session {
  var conversation = Session(Display { columns }, 1)
  for line in lines { _ = conversation.respond(line) }
  conversation
}

test "Sam (B) isn't taken for the line whose badge is B" {
  var conversation = session_after(["Sam (B), Ada 1-0 Ben, Cy"])
  expect conversation.respond("map")[..12] == [
    "     ╭───────────── Ada",
    "     │ ╭─────────── Sam (B) (S)",
    "     │ │   ╭─────── Ben",
    "     │ │   │ ╭───── Cy",
    "    ╔╧═╧═══╧═╧╗     Match 1, Bike Sheds",
    "    ║A S v B C║     1  Sam (B), Ada",
    "    ╚╤═╤═══╤═╤╝     0  Ben, Cy",
    "     │ │   │ │",
    "     │ ╰───┼─┼───── 1. Sam (B), worth 1.2",
    "     ╰─────┼─┼───── 1. Ada, worth 1.2",
    "           ╰─┼───── 3. Ben, worth 0.8",
    "             ╰───── 3. Cy, worth 0.8",
  ]

  expect conversation.respond("route Sam (B), Ben")[..9] == [
    "The route of Sam (B) and Ben",
    "     ╭───────── Sam (B) (S)",
    "     │   ╭───── Ben",
    "    ╔╧═══╧╗     Match 1, Bike Sheds",
    "    ║S v B║     1  Sam (B), Ada",
    "    ╚╤═══╤╝     0  Ben, Cy",
    "     │   │",
    "     ╰───┼───── 1. Sam (B), worth 1.2",
    "         ╰───── 3. Ben, worth 0.8",
  ]
}
