// Service announcements: what each match did to the order of the children.
import ./display { Display }
import ./league { Child }
import ./maps
import ./names
import ./network { Network }
import ./ratings { Tenths }

// The underscore is for the name of a child who was overtaken.
const condolences: List<Text> = [
  "We apologize to _ for the inconvenience.",
  "_ is being held at a red signal.",
  "Expect severe delays on the _ line.",
  "_, please mind the gap.",
  "A replacement bus has been ordered for _.",
  "_ blames leaves on the line.",
  "No refund is due to _.",
]

data Overtaking { climber: Child, passed: List<Child> }

fn overtaken_by(climber: Child, field: [Child], before: [Tenths], after: [Tenths]) -> List<Child> {
  field.filter(rival => before[climber] <= before[rival] and after[climber] > after[rival])
}

// The biggest climb comes first, and the best rival first within each.
fn overtakings(field: [Child], before: [Tenths], after: [Tenths]) -> List<Overtaking> {
  ranked = field.sorted_by(child => -after[child])
  all = ranked.map(climber => Overtaking {
    climber,
    passed: overtaken_by(climber, ranked, before, after),
  })

  all.filter(move => not move.passed.is_empty()).sorted_by(move => -move.passed.size)
}

// The announcements for the matches from `first` up to, but not including, `end`.
pub fn announce(network: Network, first: Int, end: Int, screen: Display) -> List<Text> {
  var board = List<Text>()
  for at in first..end {
    board.push(screen.paint(:bold, maps.station(at)))
    for notice in notices(network, at) {
      for row in display.wrap(notice, screen.columns - 2) { board.push("  {row}") }
    }
  }

  board
}

fn notices(network: Network, at: Int) -> List<Text> {
  children = network.league.children
  veterans = network.league.children_after(at)
  newcomers = children[veterans..network.league.children_after(at + 1)]
  var said = List<Text>()
  if not newcomers.is_empty() { said.push("Now in service: {names.listed(newcomers)}.") }
  if network.side_in(at, :friend) is not none {
    said.push("{network.friend_name} made an unscheduled stop. Nothing to see.")
  }

  before = network.analysis.ratings_after(network.league, at)
  after = network.analysis.ratings_after(network.league, at + 1)
  for place, move in overtakings(network.league.everyone()[..veterans], before, after) {
    rivals = move.passed.map(rival => children[rival])
    var notice = "{children[move.climber]} has overtaken {names.listed(rivals)}."
    if place == 0 {
      notice.add(" {condolences[at % condolences.size].replace("_", rivals[0])}")
    }

    said.push(notice)
  }

  if said.is_empty() { said.push("No overtaking. Good service on all lines.") }
  said
}
