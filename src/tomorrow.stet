// Tomorrow's match: picking sides against the captain, with a map for each pick, and then playing.
import random
import ./captain { Captain }
import ./diagram { Label, Plan, Stop }
import ./display { Display }
import ./draft { Draft }
import ./fixtures { Fixture }
import ./layout { Sides }
import ./league { Player }
import ./maps
import ./network { Network }
import ./ratings { Tenths, as_goals }
import ./season
import ./rankings

pub type Tomorrow { pub readonly draft: Draft, captain: Captain, match_seed: Int }

pub fn Tomorrow.new(known: Network, seed: Int) -> Tomorrow {
  // Nobody is left out of the draft.
  claim every player: Player {
    result.draft.waiting.has(player) == network.has_played(known, player)
  }

  claim result.draft.yours.is_empty() and result.draft.theirs.is_empty()

  var rng = random.new(seed)
  rival = Captain(edit rng)
  Tomorrow { draft: Draft(known.ranked()), captain: rival, match_seed: rng.below(Int.max_value()) }
}

pub fn Tomorrow.briefing(self, known: Network, screen: Display) -> List<Text> {
  var reply = @draw_latest(known, screen)
  if @draft.waiting.has(:friend) {
    average = as_goals(captain.average_worth_of_friend(known))
    warning = "{rankings.verdict(known)} That averages {average} a day, and the captain may "
      + "believe it too. How early do you dare?"
    reply.append(display.wrap(warning, screen.columns))
  }

  reply + @prompt(known, screen)
}

// Makes your pick and the captain's answer. If that leaves nobody, the match is played.
pub fn Tomorrow.pick(edit self, known: Network, yours: Player, screen: Display) -> List<Text> {
  require @draft.turn() == :home
  proved require @draft.turn() == :home

  // You get the player that you asked for, and the captain never misses a turn.
  claim @draft.yours == old @draft.yours + [yours]
  claim (old @draft.theirs).is_prefix_of(@draft.theirs) and @draft.turn() != :away

  // allow(slow-guard): checking a pick costs far less than drawing it.
  @draft.pick(yours)
  var reply: List<Text> = [screen.paint(:bold, "You pick {known.name(yours)}.")]
  reply.append(@draw_latest(known, screen))
  if @captain.choose(known, @draft.waiting) is some(theirs) {
    // allow(slow-guard): as above.
    @draft.pick(theirs)
    reply.push(screen.paint(:bold, "The captain picks {known.name(theirs)}."))
    reply.append(@draw_latest(known, screen))
  }

  reply + if @draft.turn() is none { @kick_off(known, screen) } else { @prompt(known, screen) }
}

// The children on each side, in the order picked. There's no match to play if a side has none.
pub fn Tomorrow.fixture(self, known: Network) -> Fixture? {
  home = visible_names(known, @draft.yours)
  away = visible_names(known, @draft.theirs)
  if home.is_empty() or away.is_empty() { return none }
  Fixture { home, away }
}

fn visible_names(known: Network, side: [Player]) -> List<Text> {
  side.filter(player => player != :friend).map(player => known.name(player))
}

fn Tomorrow.prompt(self, known: Network, screen: Display) -> List<Text> {
  var offers: List<Text> = ["Waiting:"]
  for player in @draft.waiting {
    doubt = if player == :friend { ", some days" } else { "" }
    offers.push("{known.name(player)} ({as_goals(known.rating(player))}{doubt})")
  }

  var reply = display.pack(offers, screen.columns)
  if @draft.waiting.has(:friend) and @captain.is_tempted(known, @draft.waiting) {
    reply.push("The captain keeps glancing at an empty patch of playground.")
  }

  reply + ["Your pick. Type a name, or \"cancel\"."]
}

// The end of the map is all that a pick changes, so only that is drawn again.
fn Tomorrow.draw_latest(self, known: Network, screen: Display) -> List<Text> {
  diagram.draw(@plan(known, known.league.matches.size - 1), screen) + [""]
}

// The map from this match on, with an interchange for tomorrow at the end.
pub fn Tomorrow.plan(self, known: Network, first_match: Int) -> Plan {
  spec last = known.league.matches.size - first_match
  claim result.stops.size == last + 1
  claim every at in 0..last {
    every player: Player {
      maps.is_placed(
        result.stops[at].sides,
        player,
        maps.side_played(known, first_match + at, player),
      )
    }
  }

  claim result.stops[last].sides.home == @draft.yours
    and result.stops[last].sides.away == @draft.theirs

  players = known.players()
  count = known.league.matches.size - first_match
  var stops = List.filled_by(count, at => maps.stop(known, first_match + at, players))
  stops.push(Stop {
    sides: Sides(home: @draft.yours, away: @draft.theirs),
    caption: @caption(known),
  })

  Plan { lines: maps.lines(known, players), stops }
}

fn Tomorrow.caption(self, known: Network) -> List<Label> {
  margin = @children_margin(known)
  var labels: List<Label> = [
    Label { text: "Tomorrow", ink: :bold },
    Label { text: "You: {roll_call(known, @draft.yours)}" },
    Label { text: "Captain: {roll_call(known, @draft.theirs)}" },
  ]
  if not @draft.yours.is_empty() { labels.push(Label { text: "Forecast: {forecast(margin)}." }) }
  if @draft.side_of(:friend) is some(side) {
    helped = forecast(margin + side.sign * known.rating(:friend))
    labels.push(Label { text: "If {known.friend_name} comes: {helped}.", ink: :line(:friend) })
  }

  labels
}

fn roll_call(known: Network, side: [Player]) -> Text {
  if side.is_empty() { "-" } else { side.map(player => known.name(player)).join(", ") }
}

fn forecast(margin: Tenths) -> Text {
  if margin == 0 { return "a draw" }
  "{if margin > 0 { "you" } else { "the captain" }} by {as_goals(margin.abs())}"
}

fn visible_worth(known: Network, side: [Player]) -> Tenths {
  side.filter(player => player != :friend).sum(player => known.rating(player))
}

fn Tomorrow.children_margin(self, known: Network) -> Tenths {
  visible_worth(known, @draft.yours) - visible_worth(known, @draft.theirs)
}

// The friend is as likely to turn up tomorrow as on any day of the season.
fn Tomorrow.kick_off(self, known: Network, screen: Display) -> List<Text> {
  var rng = random.new(@match_seed), margin = @children_margin(known)
  var reply: List<Text> = ["The sides are picked. Tomorrow comes. The bell goes."]
  if @draft.side_of(:friend) is some(side) {
    if rng.below(known.league.matches.size) < known.analysis.friend.appearances() {
      margin += side.sign * known.rating(:friend)
      reply.push("The ball swerves around nothing at all. {known.friend_name} has turned up.")
    } else {
      short = if side == :home { "You play" } else { "The captain plays" }
      reply.push("The {known.friend_name} service is canceled. {short} with a gap.")
    }
  }

  (yours, theirs) = season.score(edit rng, F64(margin) / F64(ratings.one_goal))
  verdict = if yours > theirs {
    "You win."
  } else if yours < theirs {
    "You lose."
  } else {
    "A draw."
  }

  reply + [screen.paint(:bold, "You {yours}-{theirs} Captain. {verdict}")]
}
