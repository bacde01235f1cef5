// The playground as the maps show it: the matches, the ratings and the friend.
import ./analysis { Analysis }
import ./league { League, Player, Record, Side }
import ./names
import ./ratings { Tenths }
import ./reports { Report }

pub type Network {
  pub readonly league: League,
  pub readonly analysis: Analysis,
  pub readonly friend_name: Text,
}
  // Whatever is drawn from a network, its friend was found from its own scores and ratings.
  claim analysis.is_about(@analysis, @league)
  claim analysis.explains_lone_giant_killing(@analysis, @league)

pub type NoLine { name: Text }

pub fn NoLine.message(self) -> Text { "There is no {@name} line." }

pub fn Network.new(reported: [Report], friend_name: Str) -> Network {
  claim league.records(result.league, reported)

  played = League(reported)
  Network { analysis: analysis.analyze(played), league: played, friend_name }
}

pub spec fn has_played(network: Network, player: Player) -> Bool {
  match player {
    :child(child) => 0 <= child < network.league.children.size
    :friend => any side in network.analysis.friend.sides { side is not none }
  }
}

pub fn Network.has_friend(self) -> Bool { @analysis.friend.appearances() > 0 }

// The children, and then the friend if there has been any sign of one.
pub fn Network.players(self) -> List<Player> {
  claim every player: Player { result.has(player) == has_played(self, player) }

  var players = @league.everyone().map(child => Player.child(child))
  prove every child in 0..@league.children.size { players[child] == :child(child) }
  prove every child: Int {
    players.has(:child(child)) == (0 <= child < @league.children.size)
  }

  prove @has_friend() == has_played(self, :friend)
  if @has_friend() { players.push(:friend) }
  players
}

// The best comes first, and equals stay in the order that they first played.
pub fn Network.ranked(self) -> List<Player> { @players().sorted_by(player => -@rating(player)) }

// Equals share a rank.
pub fn Network.rank(self, player: Player) -> Int {
  1 + @players().count(other => @rating(other) > @rating(player))
}

pub fn Network.find(self, name: Str) -> Player? {
  if names.are_same(name, @friend_name) { return :friend }
  :child(try @league.find(name))
}

// Like `find`, for a name that has to have a line.
pub fn Network.need(self, name: Str) -> Player { @find(name) else fail NoLine { name } }

pub fn Network.name(self, player: Player) -> Text {
  match player {
    :child(child) => @league.children[child]
    :friend => @friend_name
  }
}

pub fn Network.rating(self, player: Player) -> Tenths {
  match player {
    :child(child) => @analysis.ratings[child]
    :friend => @analysis.friend.strength
  }
}

pub fn Network.side_in(self, at: Int, player: Player) -> Side? {
  match player {
    :child(child) => @league.matches[at].side_of(child)
    :friend => @analysis.friend.sides[at]
  }
}

pub fn Network.record(self, player: Player) -> Record {
  var record = Record {}
  for at, game in @league.matches {
    if @side_in(at, player) is some(side) { record.add(game, side) }
  }

  record
}
