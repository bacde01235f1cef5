// A head-to-head route: two lines, calling only at the matches that both played in.
import unicode
import ./diagram { Plan }
import ./display { Display }
import ./league { Player, Record }
import ./maps
import ./names
import ./network { Network }
import ./ratings { as_goals }

pub table Problem | message: Str {
  not_two_names   | "Give two names, like this: route Ada, Ben"
  same_line       | "There is no Circle line. Give two different names."
}

// Reads a route's two names, which have to be those of different lines.
pub fn parse(network: Network, typed: Str) -> (Player, Player) {
  (first, second) = find_pair(network, typed)
  if first == second { fail Problem.same_line }
  (first, second)
}

// Two lines' names need nothing between them, even if they have spaces, as in "Ada Mr Nobody".
fn find_pair(network: Network, typed: Str) -> (Player, Player) {
  words = unicode.words(typed)
  for cut in 1..words.size {
    first = network.find(words[..cut].join(" ")) else continue
    second = network.find(words[cut..].join(" ")) else continue
    return (first, second)
  }

  for separator in [names.Separator.commas, names.Separator.spaces] {
    if names.parse_list(typed, separator) is [first, second] {
      return (network.need(first), network.need(second))
    }
  }

  // Only now is a V taken for "versus", and not for an initial.
  sides = words.split_where(word => word.equals_no_case_ascii("v"))
  if sides is [first, second] and not first.is_empty() and not second.is_empty() {
    return (network.need(first.join(" ")), network.need(second.join(" ")))
  }

  fail Problem.not_two_names
}

data Meetings {
  matches: List<Int> = [],
  as_rivals: Record = Record {},
  together: Record = Record {},
}

// The records are from the first player's side.
fn meetings(network: Network, first: Player, second: Player) -> Meetings {
  var met = Meetings {}
  for at, game in network.league.matches {
    side = network.side_in(at, first) else continue
    other_side = network.side_in(at, second) else continue
    met.matches.push(at)
    if side == other_side { met.together.add(game, side) } else { met.as_rivals.add(game, side) }
  }

  met
}

// The dotted line comes along if it had a part in any of these matches.
fn plan(network: Network, first: Player, second: Player, matches: [Int]) -> Plan {
  claim result.stops.size == matches.size
  claim every place, at in matches {
    every player: Player {
      if player == first or player == second or player == :friend {
        maps.is_placed(result.stops[place].sides, player, maps.side_played(network, at, player))
      }
    }
  }

  var shown: List<Player> = [first, second]
  if matches.any(at => network.side_in(at, :friend) is not none) { shown.push_unique(:friend) }
  Plan {
    lines: maps.lines(network, shown),
    stops: matches.map(at => maps.stop(network, at, shown)),
    endings: maps.endings(network, shown),
  }
}

pub fn draw(network: Network, first: Player, second: Player, screen: Display) -> List<Text> {
  require first != second

  (name, other_name) = (network.name(first), network.name(second))
  met = meetings(network, first, second)
  if met.matches.is_empty() {
    return ["No direct route. {name} and {other_name} have never played in the same match."]
  }

  var reply: List<Text> = [screen.paint(:bold, "The route of {name} and {other_name}")]
  reply.append(diagram.draw(plan(network, first, second, met.matches), screen))
  reply + [
    "",
    describe_rivalry(met.as_rivals, name, other_name),
    describe_partnership(met.together),
    describe_gap(network, first, second),
  ]
}

fn describe_rivalry(record: Record, name: Str, other_name: Str) -> Text {
  if record.played() == 0 { return "Never rivals." }
  "As rivals: {name} won {record.won}, {other_name} won {record.lost}, {record.drawn} drawn."
}

fn describe_partnership(record: Record) -> Text {
  if record.played() == 0 { return "Never teammates." }
  "As teammates: won {record.won}, lost {record.lost}, {record.drawn} drawn."
}

fn describe_gap(network: Network, first: Player, second: Player) -> Text {
  gap = network.rating(first) - network.rating(second)
  if gap == 0 { return "The lines are running level." }
  "{network.name(if gap > 0 { first } else { second })} is running {as_goals(gap.abs())} goals ahead."
}
