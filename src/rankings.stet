// The league table, with a stretch of each player's line for a bar chart.
import unicode
import ./display { Display }
import ./league { Player }
import ./network { Network }
import ./ratings { Tenths, as_goals }

const longest_bar = 32

pub fn draw(known: Network, screen: Display) -> List<Text> {
  players = known.ranked()
  var rows: List<List<Text>> = [["", "Line", "P", "W", "D", "L", "Worth"]]
  for player in players {
    record = known.record(player)
    counts = [record.played(), record.won, record.drawn, record.lost].map(count => "{count}")
    label: List<Text> = ["{known.rank(player)}", known.name(player)]
    rows.push(label + counts + [as_goals(known.rating(player))])
  }

  aligned = unicode.format_table(rows, [:right, :left, :right, :right, :right, :right, :right])
  lines = aligned.lines()
  var chart: List<Text> = [screen.paint(:bold, lines[0])]
  for at, player in players {
    stretch = bar(player, known.rating(player), known.rating(players[0]))
    chart.push("{lines[at + 1]}  {screen.paint(:line(player), stretch)}")
  }

  chart + ["Worth is the goals that a player adds to a side.", verdict(known)]
}

fn bar(player: Player, rating: Tenths, best: Tenths) -> Text {
  length = if rating > 0 { rating * longest_bar / best } else { 0 }
  if player == :friend { "┄".repeat(length) + "○" } else { "─".repeat(length) + "●" }
}

pub fn verdict(known: Network) -> Text {
  if not known.has_friend() { return "No upsets. No sign of {known.friend_name}." }
  found = known.analysis.friend
  matches = found.sides.size.with_noun("match", "matches")
  "{known.friend_name} played in {found.appearances()} of {matches}, "
    + "and is worth {as_goals(found.strength)} goals."
}
