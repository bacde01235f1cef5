import ./playground { network_of }
import ./tracer { trace_all }

fn example() -> Network {
  network_of(["Ada 2-0 Ben", "Ada 1-0 Cy", "Ben 1-2 Ada", "Cy 0-1 Ada Ben", "Cy 0-0 Dev"])
}

test "a route calls only where both played, and adds up those matches" {
  printed = draw(example(), :child(1), :child(0), Display {})
  expect trace_all(printed).map(journey => (journey.start, journey.places))
    == [("Ada", [:home, :away, :away]), ("Ben", [:away, :home, :away])]
  expect printed.last_items(3) == [
    "As rivals: Ben won 0, Ada won 2, 0 drawn.",
    "As teammates: won 1, lost 0, 0 drawn.",
    "Ada is running 1.2 goals ahead.",
  ]
}

test "strangers have no route" {
  expect draw(example(), :child(0), :child(3), Display {})
    == ["No direct route. Ada and Dev have never played in the same match."]
}

test "the dotted line is on a route through an upset, once" {
  known = network_of(["Ada 5-0 Ben Cy Dev"])
  printed = draw(known, :child(1), each(Player.child(0), Player.friend), Display {})
  expect trace_all(printed).count(journey => journey.is_dotted) == 1
}
