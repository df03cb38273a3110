// What `set`, `tune` and `rescale` ask for.

import big { Nat }
import ./cap { default_max_total }
import ./goals { Goal, covers_met_targets, covers_targets, written_goals }
import ./loot { Loot }
import ./shares { Total }

// `table` is a position in the Loot's tables.
pub data Rescale { table: Size, total: Total }

// What the command line asks for. `set` has a goal, `rescale` has a total, and `tune` has neither.
pub data Request {
  goal: Goal? = none,
  rescale: Rescale? = none,
  max_total: Nat = default_max_total,
} where goal is none or rescale is none

// What has to be met afterward. A rescale only answers for the targets that are met already.
pub fn Request.goals(self, loot: Loot) -> List<Goal> {
  claim if @goal is some(own) { result.has(own) }
  claim if @rescale is none { covers_targets(result, loot.tables) }
  claim if @rescale is not none {
    covers_met_targets(result, loot) and every goal in result { goal.is_truly_met_in(loot) }
  }

  if @rescale is not none {
    return written_goals(loot).filter(goal => goal.is_met_in(loot))
  }

  var goals = List<Goal>()
  if @goal is some(own) { goals.push(own) }
  goals + written_goals(loot)
}
