// Tomorrow's match: picking sides against the captain, with a map for each pick, and then playing.
import random
import ./captain { Captain }
import ./diagram { Plan, Stop }
import ./display { Display }
import ./draft { Draft }
import ./fixtures { Fixture }
import ./labels { Label }
import ./layout { Sides }
import ./league { Player }
import ./luck
import ./maps
import ./network { Network, has_played }
import ./rankings
import ./ratings { Tenths, as_goals }

pub type Tomorrow { pub readonly draft: Draft, captain: Captain, match_seed: Int }

pub fn Tomorrow.new(network: Network, seed: Int) -> Tomorrow {
  // Nobody is left out of the draft.
  claim every player: Player {
    result.draft.waiting.has(player) == has_played(network, player)
  }

  claim result.draft.yours.is_empty() and result.draft.theirs.is_empty()

  var rng = random.new(seed)
  rival = Captain(edit rng)
  Tomorrow {
    draft: Draft(network.ranked()),
    captain: rival,
    match_seed: rng.below(Int.max_value()),
  }
}

pub fn Tomorrow.briefing(self, network: Network, screen: Display) -> List<Text> {
  var reply = @draw_latest(network, screen)
  if @draft.waiting.has(:friend) {
    average = as_goals(captain.average_worth_of_friend(network))
    warning =
      "{rankings.describe_friend(network)} That averages {average} a day, and the captain may "
        + "believe it too. How early do you dare?"
    reply.append(display.wrap(warning, screen.columns))
  }

  reply + @prompt(network, screen)
}

// Makes your pick and the captain's answer. If that leaves nobody, the match is played.
pub fn Tomorrow.pick(edit self, network: Network, yours: Player, screen: Display) -> List<Text> {
  // The first is tested as it runs, so it stops a test that picks out of turn, and the compiler can
  // use it to drop guards. The second makes the program's own callers prove that they never do.
  require @draft.turn() == :home
  proved require @draft.turn() == :home

  // You get the player that you asked for, and the captain never misses a turn.
  claim @draft.yours == old @draft.yours + [yours]
  claim (old @draft.theirs).is_prefix_of(@draft.theirs) and @draft.turn() != :away

  // allow(slow-guard): checking a pick costs far less than drawing it.
  @draft.pick(yours)
  var reply: List<Text> = [screen.paint(:bold, "You pick {network.name(yours)}.")]
  reply.append(@draw_latest(network, screen))
  if @captain.choose(network, @draft.waiting) is some(theirs) {
    // allow(slow-guard): as above.
    @draft.pick(theirs)
    reply.push(screen.paint(:bold, "The captain picks {network.name(theirs)}."))
    reply.append(@draw_latest(network, screen))
  }

  reply + if @draft.turn() is none { @kick_off(network, screen) } else { @prompt(network, screen) }
}

// The children on each side, in the order picked. There's no match to play if a side has none.
pub fn Tomorrow.fixture(self, network: Network) -> Fixture? {
  home = children_in(@draft.yours).map(child => network.name(child))
  away = children_in(@draft.theirs).map(child => network.name(child))
  if home.is_empty() or away.is_empty() { return none }
  Fixture { home, away }
}

fn children_in(side: [Player]) -> List<Player> { side.filter(player => player != :friend) }

fn Tomorrow.prompt(self, network: Network, screen: Display) -> List<Text> {
  var offers: List<Text> = ["Waiting:"]
  for player in @draft.waiting {
    doubt = if player == :friend { ", some days" } else { "" }
    offers.push("{network.name(player)} ({as_goals(network.rating(player))}{doubt})")
  }

  var reply = display.pack(offers, screen.columns)
  if @draft.waiting.has(:friend) and @captain.is_tempted(network, @draft.waiting) {
    reply.push("The captain keeps glancing at an empty patch of playground.")
  }

  reply + ["Your pick. Type a name, or \"cancel\"."]
}

// The end of the map is all that a pick changes, so only that is drawn again.
fn Tomorrow.draw_latest(self, network: Network, screen: Display) -> List<Text> {
  diagram.draw(@plan(network, network.league.matches.size - 1), screen) + [""]
}

// The map from this match on, with an interchange for tomorrow at the end.
pub fn Tomorrow.plan(self, network: Network, first_match: Int) -> Plan {
  spec last = network.league.matches.size - first_match
  claim result.stops.size == last + 1
  claim every at in 0..last {
    every player: Player {
      maps.is_placed(
        result.stops[at].sides,
        player,
        maps.side_played(network, first_match + at, player),
      )
    }
  }

  claim result.stops[last].sides.home == @draft.yours
    and result.stops[last].sides.away == @draft.theirs

  players = network.players()
  count = network.league.matches.size - first_match
  var stops = List.filled_by(count, at => maps.stop(network, first_match + at, players))
  stops.push(Stop {
    sides: Sides(home: @draft.yours, away: @draft.theirs),
    caption: @caption(network),
  })

  Plan { lines: maps.lines(network, players), stops }
}

fn Tomorrow.caption(self, network: Network) -> List<Label> {
  margin = @children_margin(network)
  var caption: List<Label> = [
    Label("Tomorrow", :bold),
    labels.list("You: ", roll_call(network, @draft.yours)),
    labels.list("Captain: ", roll_call(network, @draft.theirs)),
  ]
  if not @draft.yours.is_empty() {
    caption.push(labels.sentence(["Forecast: {forecast(margin)}"]))
  }

  if @draft.side_of(:friend) is some(side) {
    helped = forecast(margin + side.sign * network.rating(:friend))
    caption.push(labels.sentence(["If {network.friend_name} comes: {helped}"], :line(:friend)))
  }

  caption
}

fn roll_call(network: Network, side: [Player]) -> List<Text> {
  if side.is_empty() { ["-"] } else { side.map(player => network.name(player)) }
}

fn forecast(margin: Tenths) -> Text {
  if margin == 0 { return "a draw" }
  "{if margin > 0 { "you" } else { "the captain" }} by {as_goals(margin.abs())}"
}

fn Tomorrow.children_margin(self, network: Network) -> Tenths {
  children_in(@draft.yours).sum(child => network.rating(child))
    - children_in(@draft.theirs).sum(child => network.rating(child))
}

// The friend is as likely to turn up tomorrow as on any day of the season.
fn Tomorrow.kick_off(self, network: Network, screen: Display) -> List<Text> {
  var rng = random.new(@match_seed), margin = @children_margin(network)
  var reply: List<Text> = ["The sides are picked. Tomorrow comes. The bell goes."]
  if @draft.side_of(:friend) is some(side) {
    if rng.below(network.league.matches.size) < network.analysis.friend.appearances() {
      margin += side.sign * network.rating(:friend)
      reply.push("The ball swerves around nothing at all. {network.friend_name} has turned up.")
    } else {
      short = if side == :home { "You play" } else { "The captain plays" }
      reply.push("The {network.friend_name} service is canceled. {short} with a gap.")
    }
  }

  (yours, theirs) = luck.imagine_score(edit rng, F64(margin) / F64(ratings.one_goal))
  ending = if yours > theirs {
    "You win."
  } else if yours < theirs {
    "You lose."
  } else {
    "A draw."
  }

  reply + [screen.paint(:bold, "You {yours}-{theirs} Captain. {ending}")]
}
