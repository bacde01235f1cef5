import random
import ./helpers/playground { class_of, free_for_all, network_of }
import ./helpers/tracer { trace_all }

fn example() -> Network {
  network_of(["Ada 2-0 Ben", "Ada 1-0 Cy", "Ben 1-2 Ada", "Cy 0-1 Ada Ben", "Cy 0-0 Dev"])
}

test "a route calls only where both played, and adds up those matches" {
  printed = draw(example(), :child(1), :child(0), Display {})
  expect trace_all(printed).map(journey => (journey.start, journey.places))
    == [("Ada", [:home, :away, :away]), ("Ben", [:away, :home, :away])]
  expect printed.last_items(3) == [
    "As rivals: Ben won 0, Ada won 2, 0 drawn.",
    "As teammates: won 1, lost 0, 0 drawn.",
    "Ada is running 1.2 goals ahead.",
  ]
}

test "strangers have no route" {
  expect draw(example(), :child(0), :child(3), Display {})
    == ["No direct route. Ada and Dev have never played in the same match."]
}

test "the dotted line is on a route through an upset, once" {
  network = network_of(["Ada 5-0 Ben Cy Dev"])
  printed = draw(network, :child(1), each(Player.child(0), Player.friend), Display {})
  expect trace_all(printed).count(journey => journey.is_dotted) == 1
}

test "a route's tallies and gap agree with the reported matches" {
  var rng = random.new(each(0..10))
  reported = List.filled_by(30, _ => free_for_all(edit rng, class_of(4), 2))
  network = Network(reported, "Nobody")
  (first, second) = each((0, 1), (1, 0), (2, 3))
  (name, other_name) = (network.league.children[first], network.league.children[second])

  // Each match that both played in: whether as teammates, and the sign of the first one's lead.
  met = reported
    .filter(game => game.players().has(name) and game.players().has(other_name))
    .map(game => {
      lead = (Int(game.home_goals) - Int(game.away_goals)).sign()
      (
        game.home.has(name) == game.home.has(other_name),
        if game.home.has(name) { lead } else { -lead },
      )
    })

  rivals = [1, -1, 0].map(lead => met.count(day => day == (false, lead)))
  together = [1, -1, 0].map(lead => met.count(day => day == (true, lead)))
  gap = network.analysis.ratings[first] - network.analysis.ratings[second]
  leader = if gap > 0 { name } else { other_name }
  printed = draw(network, :child(first), :child(second), Display {})
  expect trace_all(printed).all(journey => journey.places.size == met.size)
  expect printed.last_items(3) == [
    "As rivals: {name} won {rivals[0]}, {other_name} won {rivals[1]}, {rivals[2]} drawn.",
    "As teammates: won {together[0]}, lost {together[1]}, {together[2]} drawn.",
    if gap == 0 {
      "The lines are running level."
    } else {
      "{leader} is running {as_goals(gap.abs())} goals ahead."
    },
  ]
}
