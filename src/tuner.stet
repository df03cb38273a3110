// Chooses the new weights.

import ./exact
import ./fraction { Fraction, ratio }
import ./loot { Loot }
import ./routes { Routes }
import ./rules { Goal, Retune }

pub data UnknownPrize { chest: Text, prize: Text }

pub UnknownPrize is Shown {
  fn text(self) -> Text { "{@chest} has no prize named \"{@prize}\"" }
}

// A 200th of the chance to win, or of the chance to lose if that's smaller. A fixed margin would
// swamp a very rare prize.
pub fn default_tolerance(odds: Fraction) -> Fraction {
  rarer = if odds.is_below(ratio(1, 2)) { odds } else { odds.complement() }
  rarer.times(ratio(1, 200))
}

pub fn retune(loot: Loot, goal: Goal) -> Retune {
  routes = Routes.find(loot, goal.chest, goal.prize)
    else fail UnknownPrize { chest: loot.tables[goal.chest].name, prize: goal.prize }
  if goal.accepts(goal.odds_in(loot)) { return rules.approve(goal, loot, loot) }

  rules.approve(goal, loot, loot.with_changes(exact.propose(routes, goal.odds) else Map()))
}
