// The commands for picking tomorrow's sides.
part of session

fn Session.start_picking(edit self) -> List<Text> {
  network = @network()
  game = @picking.take() else Tomorrow(network, @next_seed())
  @picking = game
  game.briefing(network, @screen)
}

// Whether sides are being picked, and this is the name of someone who can still be taken.
fn Session.is_waiting(self, name: Str) -> Bool {
  game = @picking else return false
  if names.are_same(name, @book().friend_name) { return game.draft.waiting.has(:friend) }
  League(@book().reports).find(name) is some(child) and game.draft.waiting.has(:child(child))
}

fn Session.pick(edit self, name: Str) -> List<Text> {
  network = @network()
  edit game = @picking else fail Refusal { message: "Type \"draft\" to start picking sides." }
  player = network.need(name)
  if not game.draft.waiting.has(player) {
    reason = if game.draft.side_of(player) is none { "has never played" } else { "is taken" }
    fail Refusal { message: "{network.name(player)} {reason}. Pick someone else." }
  }

  reply = game.pick(network, player, @screen)
  if game.draft.turn() is not none { return reply }

  picked = game.fixture(network)
  @picking = none
  fixture = picked else return reply
  @history.set_fixture(fixture)
  reply + [fixture.headline(), "Type the real score when you have it, yours first: score 3-1"]
}

fn Session.cancel(edit self) -> List<Text> {
  if @picking is not none {
    @picking = none
  } else if @book().fixture is not none {
    @history.set_fixture(none)
  } else {
    fail Refusal { message: "There is nothing to cancel." }
  }

  ["Tomorrow is canceled."]
}
