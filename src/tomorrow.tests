import ./helpers/playground { Place, class_of, free_for_all, network_of }
import ./helpers/tracer { trace_all }
import ./season

// Picks the best player left each time, starting with the friend, and returns the last reply.
fn play_out(network: Network, seed: Int) -> Text {
  var game = Tomorrow(network, seed), reply = ""
  while game.draft.turn() is not none {
    reply = game.pick(network, game.draft.waiting[0], Display {}).join("\n")
  }

  reply
}

test "after every pick, each line leads to the side that it's on" {
  seed = each(0..10)
  network = Network(season.make_up(seed, "Nobody").reports, "Nobody")
  var game = Tomorrow(network, seed), rng = random.new(seed)
  while rng.choice(game.draft.waiting) is some(choice) {
    expect game.pick(network, choice, Display {}).count(line => line.ends_with(" Tomorrow")) == 2
    journeys = trace_all(game.draw_latest(network, Display {}))
    expect journeys.size == 10
    for journey in journeys {
      player = network.find(journey.start.trim_suffix(" (?)")) else panic("a line has no name")
      expect (journey.places[1] == Place.home) == game.draft.yours.has(player)
      expect (journey.places[1] == Place.away) == game.draft.theirs.has(player)
    }
  }
}

test "a class of 30 can be followed to the sides that the replies name, with nobody left out" {
  set_time_limit(120s)
  var rng = random.new(1)
  network = Network(List.filled_by(12, _ => free_for_all(edit rng, class_of(30), 12)), "Nobody")
  var game = Tomorrow(network, 1), picked = Map<Text, Place>()
  while rng.choice(game.draft.waiting) is some(choice) {
    reply = game.pick(network, choice, Display {})
    for at, line in reply {
      (start, some(rest)) = line.cut_text("pick") else continue
      (name, place) = match start {
        "You " => (rest.trim_prefix(" "), Place.home)
        "The captain " => (rest.trim_prefix("s "), Place.away)
        else => continue
      }

      expect (place == :home) == (picked.size % 2 == 0) and not picked.has(name.trim_suffix("."))
      picked[name.trim_suffix(".")] = place
      map_size = reply[at..].find("") else panic("a blank line follows a map")
      journeys = trace_all(reply[at..at + map_size])
      expect journeys.size == 31
      for journey in journeys {
        expect journey.places[1] == (picked.get(journey.name()) else Place.resting)
      }
    }
  }

  expect picked.size == 31
}

test "a friend who played one match in three turns up about that often, and decides the match" {
  network = network_of(["Ada 0-1 Ben Cy", "Ada 3-0 Ben Cy", "Ada 1-2 Ben Cy"])
  var visits = 0
  for seed in 0..300 {
    reply = play_out(network, seed)
    expect reply.contains("Forecast: the captain by 1.0.")
    expect reply.contains("If Nobody comes: you by 3.0.")
    expect reply.contains("Nobody has turned up.") == reply.ends_with("You win.")
    if reply.ends_with("You win.") { visits += 1 }
  }

  expect 80 <= visits <= 120
}

test "without an upset, there are only children to pick" {
  reply = play_out(network_of(["Ada 0-1 Ben Cy"]), 1)
  expect reply.starts_with("You pick Cy.") and not reply.contains("Nobody")
}

test "a friend whom the captain picks plays for the captain" {
  network = network_of(["Ada 0-1 Ben Cy", "Ada 3-0 Ben Cy", "Ada 1-2 Ben Cy"])
  var visits = 0
  for seed in 0..100 {
    var game = Tomorrow(network, seed), reply = ""
    while game.draft.waiting.last() is some(weakest) {
      reply = game.pick(network, weakest, Display {}).join("\n")
    }

    // You have two of the children, and the captain has the third and the friend.
    expect game.draft.theirs.has(:friend)
    expect reply.contains("Forecast: you by 1.0.")
    expect reply.contains("If Nobody comes: the captain by 3.0.")
    expect reply.contains("Nobody has turned up.") == reply.ends_with("You lose.")
    if reply.ends_with("You lose.") { visits += 1 }
  }

  expect visits > 0
}
