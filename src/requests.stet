// What `set`, `tune` and `rescale` ask for.

import big { Nat }
import ./cap { default_max_total }
import ./goals { Goal, covers_met_targets, covers_targets, written_goals }
import ./loot { Loot }
import ./shares { Total }

// `table` is a position in the Loot's tables.
pub data Rescale { table: Size, total: Total }

pub type Request = set(goal: Goal, max_total: Nat) | tune(max_total: Nat) | rescale(Rescale)

// `rescale` has no `--max-total`, and can't be asked for more than the default.
pub fn Request.max_total(self) -> Nat {
  match self {
    :set(_, max_total) | :tune(max_total) => max_total
    :rescale(_) => default_max_total
  }
}

// What has to be met afterward. A rescale only answers for the targets that are met already.
pub fn Request.goals(self, loot: Loot) -> List<Goal> {
  claim if self is :set(own, _) { result.has(own) }
  claim if self is not :rescale(_) { covers_targets(result, loot.tables) }
  claim if self is :rescale(_) {
    covers_met_targets(result, loot) and every goal in result { goal.is_truly_met_in(loot) }
  }

  match self {
    :set(own, _) => [own] + written_goals(loot)
    :tune(_) => written_goals(loot)
    :rescale(_) => written_goals(loot).filter(goal => goal.is_met_in(loot))
  }
}
