// Picking sides. You are the home side and pick first, and the computer captain is the away side.
import ./league { Player, Side }

pub type Draft {
  everyone: List<Player>,
  pub readonly waiting: List<Player>,
  pub readonly yours: List<Player> = [],
  pub readonly theirs: List<Player> = [],
}
  // The sides take turns.
  claim @theirs.size <= @yours.size <= @theirs.size + 1
  // Everyone is in exactly one place, and nobody else is anywhere.
  claim every player: Player {
    times(player, @waiting) + times(player, @yours) + times(player, @theirs)
      == if @everyone.has(player) { 1 } else { 0 }
  }

fn times(player: Player, players: [Player]) -> Int { players.count(other => other == player) }

pub fn Draft.new(everyone: [Player]) -> Draft {
  require every player in everyone { times(player, everyone) == 1 }
  claim result.waiting == everyone and result.yours.is_empty() and result.theirs.is_empty()

  Draft { everyone, waiting: everyone }
}

// Whose pick it is. Picking goes on until nobody is left.
pub fn Draft.turn(self) -> Side? {
  claim (result is none) == @waiting.is_empty()

  if @waiting.is_empty() { none } else if @yours.size == @theirs.size { :home } else { :away }
}

// Gives the player to the side whose turn it is.
pub fn Draft.pick(edit self, player: Player) {
  require @waiting.has(player)
  claim if (old self).turn() == :home {
    @yours == old @yours + [player] and @theirs == old @theirs
  } else {
    @theirs == old @theirs + [player] and @yours == old @yours
  }

  if @yours.size == @theirs.size { @yours.push(player) } else { @theirs.push(player) }
  @waiting.retain(other => other != player)
}

pub fn Draft.side_of(self, player: Player) -> Side? {
  if @yours.has(player) { :home } else if @theirs.has(player) { :away } else { none }
}

test "picks alternate, and the odd one out is yours" {
  var picking = Draft([:child(0), :child(1), :friend])
  picking.pick(:child(1))
  expect picking.turn() == :away
  picking.pick(:friend)
  picking.pick(:child(0))
  expect picking.yours == [:child(1), :child(0)] and picking.theirs == [:friend]
  expect picking.turn() is none
}
