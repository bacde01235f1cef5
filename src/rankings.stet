// The league table, with a stretch of each player's line for a bar chart.
import unicode
import ./display { Display }
import ./league { Player }
import ./network { Network }
import ./ratings { Tenths, as_goals }

const longest_bar = 32

pub fn draw(network: Network, screen: Display) -> List<Text> {
  players = network.ranked()
  var rows: List<List<Text>> = [["", "Line", "P", "W", "D", "L", "Worth"]]
  for player in players {
    record = network.record(player)
    counts = [record.played(), record.won, record.drawn, record.lost].map(count => "{count}")
    label: List<Text> = ["{network.rank(player)}", network.name(player)]
    rows.push(label + counts + [as_goals(network.rating(player))])
  }

  aligned = unicode.format_table(rows, [:right, :left, :right, :right, :right, :right, :right])
  lines = aligned.lines()
  var chart: List<Text> = [screen.paint(:bold, lines[0])]
  for at, player in players {
    stretch = bar(player, network.rating(player), network.rating(players[0]))
    chart.push("{lines[at + 1]}  {screen.paint(:line(player), stretch)}")
  }

  chart + ["Worth is the goals that a player adds to a side.", describe_friend(network)]
}

fn bar(player: Player, rating: Tenths, best: Tenths) -> Text {
  length = if rating > 0 { rating * longest_bar / best } else { 0 }
  if player == :friend { "┄".repeat(length) + "○" } else { "─".repeat(length) + "●" }
}

pub fn describe_friend(network: Network) -> Text {
  if not network.has_friend() { return "No upsets. No sign of {network.friend_name}." }
  found = network.analysis.friend
  matches = found.sides.size.with_noun("match", "matches")
  "{network.friend_name} played in {found.appearances()} of {matches}, "
    + "and is worth {as_goals(found.strength)} goals."
}
