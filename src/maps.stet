// What the season's map says: its lines, its stations and their captions.
import unicode
import ./diagram { Line, Plan, Stop }
import ./labels { Label }
import ./layout { Sides }
import ./league { Player, Side }
import ./network { Network }
import ./ratings { Tenths, as_goals }

pub const legend = "Follow a line downward. At ┼ go straight on. The dotted line ┆ is imaginary."

const stations: List<Text> = [
  "Bike Sheds",
  "Wet Paint",
  "Lost Property",
  "Hopscotch Cross",
  "Jumpers End",
  "Big Puddle",
  "Conker Green",
  "Dinner Hall Parkway",
  "Staff Room Window",
  "Grazed Knee",
  "Climbing Frame",
  "Over the Fence",
  "Bins Central",
  "Next Goal Wins",
  "Second Bell",
]

// Once the names run out, they are used again.
pub fn station(at: Int) -> Text { "Match {at + 1}, {stations[at % stations.size]}" }

// A child's side is the one that was reported, and the friend's is the one that was found.
pub spec fn side_played(network: Network, at: Int, player: Player) -> Side? {
  :child(child) = player else return network.analysis.friend.sides.get(at) else none
  game = network.league.matches.get(at) else return none
  if game.home.players.has(child) { return :home }
  if game.away.players.has(child) { :away } else { none }
}

pub spec fn is_placed(sides: Sides, player: Player, side: Side?) -> Bool {
  sides.home.has(player) == (side == :home) and sides.away.has(player) == (side == :away)
}

// Every line through every match. The lines end in the order of the rankings.
pub fn whole_season(network: Network) -> Plan {
  claim result.stops.size == network.league.matches.size
  claim every at, drawn in result.stops {
    every player: Player {
      is_placed(drawn.sides, player, side_played(network, at, player))
    }
  }

  Plan {
    lines: lines(network, network.players()),
    stops: List.filled_by(network.league.matches.size, at => stop(network, at, network.players())),
    endings: endings(network, network.players()),
  }
}

pub fn endings(network: Network, shown: [Player]) -> List<(Player, Label)> {
  network.ranked().filter(player => shown.has(player)).map(player => {
    worth = "worth {as_goals(network.rating(player))}"
    (player, labels.list("{network.rank(player)}. ", [network.name(player), worth], :line(player)))
  })
}

pub fn lines(network: Network, shown: [Player]) -> List<Line> {
  claim result.size == shown.size and every at, line in result { line.player == shown[at] }

  letters = badges(network.league.children)
  shown.map(player => {
    badge = if player is :child(child) { letters[child] } else { '?' }
    name = network.name(player)
    text = if needs_badge(name, badge) { "{name} ({badge})" } else { name }
    Line { player, badge, label: Label(text, :line(player)) }
  })
}

// A reader takes a name's initial for its badge, unless the name ends as "Sam (B)" does. This
// goes by graphemes, since an accent can be typed as a Char of its own. An E with such an accent
// has the badge E, but reads as É.
fn needs_badge(name: Str, badge: Char) -> Bool {
  capitals = unicode.upper(name)
  unicode.first_graphemes(capitals, 1) != "{badge}"
    or unicode.graphemes(name).list() is [.., "(", _, ")"]
}

// An initial goes to the first child who has it, and the others get a letter that is left over.
// In a crowd that has used every letter and digit, the rest share a dot.
fn badges(children: [Text]) -> List<Char> {
  choices = children.map(name => {
    spelled = unicode.upper(name) + "ABCDEFGHIJKLMNOPQRSTUVWXYZ123456789"
    spelled.char_list().filter(c => can_be_badge(c))
  })

  initials = choices.map(letters => letters[0])
  var given = List<Char>()
  for child, letters in choices {
    spare = letters.first_where(c => not initials.has(c) and not given.has(c)) else '●'
    given.push(if given.has(initials[child]) { spare } else { initials[child] })
  }

  given
}

// A wide or right-to-left letter would push the lines beside it out of their columns.
fn can_be_badge(c: Char) -> Bool {
  c.is_digit() or (unicode.is_upper(c) and unicode.char_width(c) == 1)
}

// A match's interchange, with just the `shown` lines in it.
pub fn stop(network: Network, at: Int, shown: [Player]) -> Stop {
  claim every player: Player {
    is_placed(
      result.sides,
      player,
      if shown.has(player) { side_played(network, at, player) } else { none },
    )
  }

  sides = Sides(
    home: shown.filter(player => network.side_in(at, player) == :home),
    away: shown.filter(player => network.side_in(at, player) == :away),
  )

  var caption: List<Label> = [Label(station(at), :bold)]
  for side in Side.all {
    team = network.league.matches[at].team(side)
    children = team.players.map(child => network.name(:child(child)))
    caption.push(labels.list("{team.goals}  ", children))
  }

  Stop { sides, caption: caption + explain_upset(network, at) }
}

fn explain_upset(network: Network, at: Int) -> List<Label> {
  outcome = network.analysis.outcomes[at]
  underdogs = outcome.upset_by() else return []
  alone = outcome.predicted * underdogs.sign
  who = if outcome.real == 0 { "underdogs" } else { "winners" }
  upset = labels.sentence(["UPSET: {who} should have {describe_margin(alone)}"], :bold)
  if network.side_in(at, :friend) is none {
    return [upset, labels.sentence(["Too small a job for {network.friend_name}"])]
  }

  helped = describe_margin(alone + network.rating(:friend))
  [upset, labels.sentence(["With {network.friend_name}", "they'd have {helped}"], :line(:friend))]
}

fn describe_margin(margin: Tenths) -> Text {
  if margin == 0 { return "drawn" }
  "{if margin > 0 { "won" } else { "lost" }} by {as_goals(margin.abs())}"
}
