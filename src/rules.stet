// What a retune has to satisfy before it's saved. New weights are only ever proposed elsewhere, and
// this module decides, in exact arithmetic.

import ./fraction { Fraction, whole }
import ./loot { Loot }
import ./percent
import ./syntax { Table }

// `chest` is a position in the Loot's tables.
pub data Goal { chest: Size, prize: Text, odds: Fraction, tolerance: Fraction }

pub fn Goal.odds_in(self, loot: Loot) -> Fraction { loot.odds(@chest).get(@prize) else whole(0) }

pub fn Goal.accepts(self, odds: Fraction) -> Bool {
  spec gap =
    (odds.top.value() * @odds.bottom.value() - @odds.top.value() * odds.bottom.value()).abs()
  claim result
    == (gap * @tolerance.bottom.value()
      <= @tolerance.top.value() * (odds.bottom.value() * @odds.bottom.value()))

  not @tolerance.is_below(odds.distance_to(@odds))
}

pub type Refusal = misses(goal: Goal, closest: Fraction) | alters_protected(chests: List<Text>)

pub Refusal is Shown {
  fn text(self) -> Text {
    reason = match self {
      :misses(goal, closest) => "found no weights that put {goal.prize} within "
        + "{percent.show(goal.tolerance)} of {percent.show(goal.odds)}. "
        + "The closest gave {percent.show(closest)}"
      :alters_protected(chests) =>
        "the only weights found would alter a protected chest: " + chests.join(", ")
    }

    "{reason}. Nothing was written."
  }
}

// A change that has passed every rule. `changed_chests` are those whose odds differ.
pub type Retune {
  pub readonly goal: Goal,
  pub readonly before: Loot,
  pub readonly after: Loot,
  pub readonly changed_chests: List<Size>,
}

pub fn approve(goal: Goal, before: Loot, after: Loot) -> Retune {
  claim if succeeds {
    identical(result.before, before) and identical(result.after, after)
  }

  claim if succeeds { goal.accepts(goal.odds_in(after)) }
  claim if succeeds { keeps_locks(before.tables, after.tables) }

  // A chest's odds change only if it's listed, and isn't protected.
  claim if succeeds {
    every chest in before.chests() {
      if before.odds(chest) != after.odds(chest) {
        result.changed_chests.has(chest) and before.tables[chest].kind is not :protected_chest
      }
    }
  }

  if not keeps_locks(before.tables, after.tables) { panic("the tuner never moves a locked weight") }

  reached = goal.odds_in(after)
  if not goal.accepts(reached) { fail Refusal.misses(goal, reached) }

  changed_chests = before.chests().filter(chest => before.odds(chest) != after.odds(chest))
  altered = changed_chests.filter(chest => before.tables[chest].kind is :protected_chest)
  if not altered.is_empty() {
    fail Refusal.alters_protected(altered.map(chest => before.tables[chest].name))
  }

  Retune { goal, before, after, changed_chests }
}

fn keeps_locks(before: [Table], after: [Table]) -> Bool {
  before.size == after.size and every at, table in before {
    table.entries.size == after[at].entries.size and every row, entry in table.entries {
      not entry.is_locked or after[at].entries[row].weight == entry.weight
    }
  }
}
