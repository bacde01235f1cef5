import ./playground { Place, network_of }
import ./tracer { trace_all }

// Picks the best player left each time, starting with the friend, and returns the last reply.
fn play_out(known: Network, seed: Int) -> Text {
  var game = Tomorrow(known, seed), reply = ""
  while game.draft.turn() is not none {
    reply = game.pick(known, game.draft.waiting[0], Display {}).join("\n")
  }

  reply
}

test "after every pick, each line leads to the side that it's on" {
  seed = each(0..10)
  known = Network(season.make_up(seed, "Nobody").reports, "Nobody")
  var game = Tomorrow(known, seed), rng = random.new(seed)
  while rng.choice(game.draft.waiting) is some(choice) {
    expect game.pick(known, choice, Display {}).count(line => line.ends_with(" Tomorrow")) == 2
    journeys = trace_all(game.draw_latest(known, Display {}))
    expect journeys.size == 10
    for journey in journeys {
      player = known.find(journey.start.trim_suffix(" (?)")) else panic("a line has no name")
      expect (journey.places[1] == Place.home) == game.draft.yours.has(player)
      expect (journey.places[1] == Place.away) == game.draft.theirs.has(player)
    }
  }
}

test "a friend who played one match in three turns up about that often, and decides the match" {
  known = network_of(["Ada 0-1 Ben Cy", "Ada 3-0 Ben Cy", "Ada 1-2 Ben Cy"])
  var visits = 0
  for seed in 0..300 {
    reply = play_out(known, seed)
    expect reply.contains("Forecast: the captain by 1.0.")
    expect reply.contains("If Nobody comes: you by 3.0.")
    expect reply.contains("Nobody has turned up.") == reply.ends_with("You win.")
    if reply.ends_with("You win.") { visits += 1 }
  }

  expect 80 <= visits <= 120
}

test "without an upset, there are only children to pick" {
  reply = play_out(network_of(["Ada 0-1 Ben Cy"]), 1)
  expect reply.starts_with("You pick Cy.") and not reply.contains("Nobody")
}
