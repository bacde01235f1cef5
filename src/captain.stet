// The computer captain, who takes the best player left, and has a private opinion of the friend.
import random { Rng }
import ./league { Player }
import ./network { Network }
import ./ratings { Tenths }

pub type Captain { faith_percent: Int }

// The range is wide enough that the friend might go on any of the captain's picks.
pub fn Captain.new(edit rng: Rng) -> Captain { Captain { faith_percent: rng.between(10, 130) } }

// The friend's worth on an average day, counting the days when the friend stays away.
pub fn average_worth_of_friend(network: Network) -> Tenths {
  found = network.analysis.friend
  found.strength * found.appearances() / found.sides.size
}

fn Captain.opinion(self, network: Network, player: Player) -> Tenths {
  if player != :friend { return network.rating(player) }
  average_worth_of_friend(network) * @faith_percent / 100
}

pub fn Captain.choose(self, network: Network, waiting: [Player]) -> Player? {
  waiting.min_by(player => -@opinion(network, player))
}

// Whether the captain might take the friend next, if you take the best child. It errs on the side
// of a false alarm, so that you still have to decide what you dare.
pub fn Captain.is_tempted(self, network: Network, waiting: [Player]) -> Bool {
  children =
    waiting.filter(player => player != :friend).sorted_by(player => -network.rating(player))
  runner_up = children.get(1) else return true
  @opinion(network, :friend) + ratings.one_goal / 2 >= network.rating(runner_up)
}
