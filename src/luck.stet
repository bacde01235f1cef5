// Imagined scores, for a made-up season and for tomorrow's match.
import random { Rng }

// Returns the home and away goals, for a home side that should win by `advantage` goals. Luck is
// worth less than a goal either way.
pub fn imagine_score(edit rng: Rng, advantage: F64) -> (Int, Int) {
  luck = 1.8 * (rng.float() - 0.5)
  margin = (advantage + luck).round().to_int() else panic("an advantage is finite")
  loser_goals = rng.between(0, 3)
  (loser_goals + max(margin, 0), loser_goals + max(-margin, 0))
}
