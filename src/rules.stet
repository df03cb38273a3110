// What a retune has to satisfy before it's saved. New weights are only ever proposed elsewhere, and
// this module decides, in exact arithmetic.

part proofs/rules

import big { Nat }
import ./cap { respects_cap, tables_over_cap }
import ./gains
import ./goals { Goal, covers_targets, is_truly_met }
import ./loot { Loot }
import ./outcomes { Drop, table_drop }
import ./refusals { Refusal }
import ./requests { Request, Rescale }
import ./syntax { Entry, Table }

// A change that has passed every rule. `changed_chests` are those whose odds differ.
pub type Retune {
  pub readonly request: Request,
  pub readonly goals: List<Goal>,
  pub readonly before: Loot,
  pub readonly after: Loot,
  pub readonly changed_chests: List<Size>,
}
  claim @before.differs_only_in_weights(@after.files)
  claim has_same_structure(@before.tables, @after.tables)
  claim keeps_locked_weights(@before.tables, @after.tables)

  // The request is met in true odds. So is every written target, unless this is a rescale.
  claim if @request is :set(own, _) { @goals.has(own) }
  claim if @request is not :rescale(_) { covers_targets(@goals, @before.tables) }
  claim every goal in @goals { goal.is_truly_met_in(@after) }

  // A target that was met before a rescale is still met after it.
  claim if @request is :rescale(_) {
    every table in @before.tables {
      every target in table.targets {
        if is_truly_met(target, table, @before) { is_truly_met(target, table, @after) }
      }
    }
  }

  // A rescaled table adds up to its total, and every other table has its old weights.
  claim if @request is :rescale(rescale) { is_rescaled(@before.tables, @after.tables, rescale) }

  // A table is within the cap, unless it has all its old weights.
  claim every at, table in @after.tables {
    at < @before.tables.size and respects_cap(@before.tables[at], table, @request.max_total())
  }

  // A chest's true odds have changed only if it's listed, and isn't protected.
  claim every at, table in @before.tables {
    if table.kind is :protected_chest or (table.kind is :chest and not @changed_chests.has(at)) {
      has_same_odds(@before, @after, table_drop(table))
    }
  }

  // A retune of one prize, with nothing in its way, keeps the chest's other prizes in proportion.
  claim every goal in gains.bound_goals(@request, @before, @after) {
    keeps_proportion(goal, @before, @after)
  }

spec fn keeps_proportion(goal: Goal, before: Loot, after: Loot) -> Bool {
  goal.chest < before.tables.size
    and gains.are_truly_even(
      before,
      after,
      table_drop(before.tables[goal.chest]),
      goal.subject.name,
    )
}

// The same tables have the same names, protections, targets, entries, arrows and locks. The rules
// in these spec functions are stated apart from the code that checks them, so that one slip can't
// change both.
spec fn has_same_structure(before: [Table], after: [Table]) -> Bool {
  before.size == after.size and every at, was in before {
    now = after[at]
    now.name == was.name
      and now.kind == was.kind
      and now.targets == was.targets
      and now.entries.size == was.entries.size
      and every row, entry in was.entries {
        now.entries[row].name == entry.name
          and now.entries[row].is_table == entry.is_table
          and now.entries[row].is_locked == entry.is_locked
      }
  }
}

spec fn keeps_locked_weights(before: [Table], after: [Table]) -> Bool {
  every at, table in before {
    every row, entry in table.entries {
      if entry.is_locked { after.get(at)?.entries.get(row)?.weight == entry.weight }
    }
  }
}

spec fn is_rescaled(before: [Table], after: [Table], rescale: Rescale) -> Bool {
  rescale.table < after.size
    and outcomes.sides(after[rescale.table]) == rescale.total
    and every at, table in after {
      at == rescale.table or every row, entry in table.entries {
        before.get(at)?.entries.get(row)?.weight == entry.weight
      }
    }
}

spec fn has_same_odds(before: Loot, after: Loot, chest: Drop) -> Bool {
  every prize: Text {
    before.wins(chest, prize) * after.outcome_count()
      == after.wins(chest, prize) * before.outcome_count()
  }
}

pub fn approve(request: Request, before: Loot, after: Loot) -> Retune {
  proved require before.differs_only_in_weights(after.files)
  claim if succeeds {
    result.request == request
      and identical(result.before, before)
      and identical(result.after, after)
  }

  claim if succeeds {
    every goal in request.goals(before) { goal.is_met_in(after) }
  }

  // It refuses for no other reason.
  claim if fails {
    (any goal in request.goals(before) { not goal.is_met_in(after) })
      or (any at, table in after.tables {
        not respects_cap(before.tables[at], table, request.max_total())
      })
      or (any at, table in before.tables {
        table.kind is :protected_chest and before.odds(at) != after.odds(at)
      })
      or bent_goal(request, before, after) is not none
  }

  if not changes_only_free_weights(before.tables, after.tables) {
    panic("the tuner only moves unlocked weights")
  }

  if request is :rescale(rescale)
      and not rescales_only_its_table(rescale, before.tables, after.tables) {
    panic("a rescale gives its table the total, and changes no other")
  }

  goals = request.goals(before)
  missed = goals.filter(goal => not goal.is_met_in(after))
  if not missed.is_empty() {
    prove goals.has(missed[0]) and not missed[0].is_met_in(after)
    if goals is [only] and only.origin is :command_line {
      fail Refusal.misses(only, only.odds_in(after))
    }

    citations = missed.map(goal => refusals.citation(goal, before))
    if request is :rescale(_) { fail Refusal.undoes_targets(citations) }
    fail Refusal.misses_targets(citations)
  }

  changed_chests = chests_that_differ(before, after)
  altered = changed_chests.filter(chest => before.tables[chest].kind is :protected_chest)
  if not altered.is_empty() {
    fail Refusal.alters_protected(altered.map(chest => before.tables[chest].name))
  }

  too_large = tables_over_cap(before.tables, after.tables, request.max_total())
  if not too_large.is_empty() {
    fail Refusal.exceeds_cap(request.max_total(), too_large.map(at => after.tables[at].name))
  }

  if bent_goal(request, before, after) is some(goal) {
    fail Refusal.bends_others(goal.title(before))
  }

  Retune { request, goals, before, after, changed_chests }
}

// A goal whose chest's other prizes should have stayed in proportion, and haven't.
fn bent_goal(request: Request, before: Loot, after: Loot) -> Goal? {
  claim if result is none {
    every goal in gains.bound_goals(request, before, after) {
      keeps_proportion(goal, before, after)
    }
  }

  for goal in gains.bound_goals(request, before, after) {
    if not gains.are_even(before, after, goal.chest, goal.subject.name) { return goal }
  }

  none
}

fn chests_that_differ(before: Loot, after: Loot) -> List<Size> {
  proved require before.tables.size == after.tables.size
  proved require every at, table in before.tables { after.tables[at].name == table.name }
  claim every at in result {
    at < before.tables.size and before.odds(at) != after.odds(at)
  }

  claim every at, table in before.tables {
    if table.is_chest() and not result.has(at) { has_same_odds(before, after, table_drop(table)) }
  }

  var differing = List<Size>()
  chests = before.chests()
  for done, chest in chests {
    invariant every at in chests[..done] {
      differing.has(at) or has_same_odds(before, after, table_drop(before.tables[at]))
    }

    was = before.odds(chest)
    now = after.odds(chest)
    if was != now {
      differing.push(chest)
    } else {
      proof same_true_odds(before, after, table_drop(before.tables[chest]), was, now)
    }
  }

  differing
}

fn rescales_only_its_table(rescale: Rescale, before: [Table], after: [Table]) -> Bool {
  claim if result { is_rescaled(before, after, rescale) }

  after[rescale.table].total() == Nat.from_u64(u64(rescale.total)) and every at, table in after {
    at == rescale.table or table.weights() == before[at].weights()
  }
}

fn changes_only_free_weights(before: [Table], after: [Table]) -> Bool {
  claim if result {
    has_same_structure(before, after) and keeps_locked_weights(before, after)
  }

  before.size == after.size and every at, table in before {
    after[at].name == table.name
      and after[at].kind == table.kind
      and after[at].place == table.place
      and after[at].targets == table.targets
      and table.entries.size == after[at].entries.size
      and every row, entry in table.entries { may_become(entry, after[at].entries[row]) }
  }
}

// Its digits move along when an earlier weight gets longer.
fn may_become(was: Entry, now: Entry) -> Bool {
  now == Entry {
    ..was,
    weight: if was.is_locked { was.weight } else { now.weight },
    digits: now.digits,
  }
}
