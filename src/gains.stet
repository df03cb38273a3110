// The 1% rule: a retune of one prize lets none of its chest's other prizes gain more than 1% on
// another. This says where the rule binds, and whether it's kept.

part proofs/gains

import big { Nat }
import ./cap
import ./fraction { Fraction, whole }
import ./goals { Goal }
import ./groups { Freedom, Group }
import ./loot { Loot, Odds }
import ./outcomes { Drop, table_drop }
import ./requests { Request }

// The group's goal that the rule binds, if any. A lock, a held table, another goal or a lowered cap
// can force more drift than the rule allows, so each of those lifts it.
pub fn bound_goal(group: Group) -> Goal? {
  goal = try group.lone
  is_cap_lowered = group.max_total.compare(cap.default_max_total) < 0
  if goal.subject.is_table or is_cap_lowered { none } else { goal }
}

// The same for a whole retune. It leaves out a chest in which another group has changed a table,
// since that's a retune of more than one of its prizes.
pub fn bound_goals(request: Request, before: Loot, after: Loot) -> List<Goal> {
  if request is :rescale(_) { return [] }

  freedom = Freedom.of(before, request.max_total())
  var found = List<Goal>()
  for group in groups.to_search(before, request.goals(before), freedom) {
    goal = bound_goal(group) else continue
    own = Set.of(group.tables)
    is_only_change = before.reached_from([goal.chest])
      .all(at => own.has(at) or after.tables[at].weights() == before.tables[at].weights())
    if is_only_change { found.push(goal) }
  }

  found
}

// Apart from `prize`, no prize's true odds have gained more than 1% on another's.
pub spec fn are_truly_even(before: Loot, after: Loot, chest: Drop, prize: Text) -> Bool {
  every a: Text {
    every b: Text {
      a == prize
        or b == prize
        or 100 * after.wins(chest, a) * before.wins(chest, b)
          <= 101 * after.wins(chest, b) * before.wins(chest, a)
    }
  }
}

pub fn are_even(before: Loot, after: Loot, chest: Size, prize: Text) -> Bool {
  require chest < before.tables.size, chest < after.tables.size
  require after.tables[chest].name == before.tables[chest].name
  claim if result {
    are_truly_even(before, after, table_drop(before.tables[chest]), prize)
  }

  was = before.odds(chest)
  now = after.odds(chest)
  least = least_gain(was, now, prize)
  is_even = (every other, _ in now { was.has(other) }) and every other, odds in was {
    other == prize or (now.get(other) is some(new_odds) and gains_about(odds, new_odds, least))
  }

  if is_even {
    proof even_by_true_odds(before, after, table_drop(before.tables[chest]), prize, was, now, least)
  }

  is_even
}

fn least_gain(was: Odds, now: Odds, prize: Text) -> Fraction {
  var least: Fraction? = none
  for other, odds in was {
    if other == prize { continue }
    gain = now[other].over(odds)
    if least is not some(known) or gain.is_below(known) { least = gain }
  }

  least else whole(1)
}

// Whether the odds have been multiplied by `least`, or by up to 1% more.
fn gains_about(was: Fraction, now: Fraction, least: Fraction) -> Bool {
  claim result == is_gain_about(was, now, least)

  got = now.top.mul(was.bottom).mul(least.bottom)
  due = was.top.mul(now.bottom).mul(least.top)
  due.compare(got) <= 0 and got.mul(Nat.from_u64(100)).compare(due.mul(Nat.from_u64(101))) <= 0
}
