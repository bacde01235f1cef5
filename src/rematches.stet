// What the same two sides have shown by meeting more than once.
import ./league { League, Match }

// Whether a match went the usual way, between sides that have also had some other result.
pub fn went_as_usual(played: League, at: Int) -> Bool {
  game = played.matches[at]
  signs = played.everyone().map(child => game.side_of(child)?.sign else 0)
  var alike = 0, unlike = 0
  for other in played.matches {
    // This counts the children who are on the same sides, and is negative if those changed ends.
    regulars =
      other.home.players.sum(child => signs[child]) - other.away.players.sum(child => signs[child])

    // It's still a rematch with up to a quarter of the children missing or new.
    if 4 * regulars.abs() < 3 * max(head_count(game), head_count(other)) { continue }
    margin = regulars.sign() * other.margin()
    if margin.sign() == game.margin().sign() { alike += 1 } else { unlike += 1 }
  }

  if alike != unlike { return alike > unlike > 0 }

  // Nothing had led anyone to doubt the first match, so it breaks a tie. But it mustn't outweigh a
  // season that is mostly other matches.
  at == 0 and 2 * (alike + unlike) >= played.matches.size
}

fn head_count(game: Match) -> Int { game.home.players.size + game.away.players.size }
