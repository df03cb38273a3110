// Which search runs when, for one group of goals.
//
// 1. `single` has the first try at a group of one goal. It ignores the cap.
// 2. `joint` takes over if that fails, and takes every larger group. It only hits exact odds by
//    luck, so `compact` goes ahead of it for a lone goal with no tolerance.
// 3. `compact` has the last try at a lone goal, if the weights so far are bent or there are none.
// 4. If the one goal came from `set` and is still unsolved, steps 1 and 2 run with no table held.
//
// Group says what a lone goal is.

import big { Nat }
import ./cap
import ./compact
import ./estimate
import ./gains
import ./goals { Goal }
import ./groups { Freedom, Group }
import ./joint
import ./loot { Changes, Loot }
import ./routes { Routes }
import ./single

pub type Outcome =
  | solved(Changes)             // They meet the goals within the cap.
  | bent(Goal)                  // The only weights that do so break the 1% rule for this goal.
  | unsolved(closest: Changes)  // For a group of one goal, these best explain why.

pub fn solve(loot: Loot, group: Group, freedom: Freedom) -> Outcome {
  outcome = meet_goals(loot, group, freedom)
  if group.lone is some(goal) { return mend_proportions(loot, group, goal, outcome) }

  if outcome is :unsolved(_) and group.goals is [goal] and goal.origin is :command_line {
    routes = Routes.of(loot, goal)
    if routes.holding(freedom.held) != routes {
      return meet_with_nothing_held(loot, goal, freedom.max_total)
    }
  }

  outcome
}

// Steps 1 and 2.
fn meet_goals(loot: Loot, group: Group, freedom: Freedom) -> Outcome {
  var closest = Changes()
  if group.goals is [goal] {
    closest = single.best_changes(loot, goal, Routes.of(loot, goal).holding(freedom.held))
    match group.judge(loot, closest) {
      :solved => return :solved(closest)
      // `set` gets a second search only for the cap's sake. A target always gets one.
      :missed if goal.origin is :command_line => return :unsolved(closest)
      :missed | :over_cap => {}
    }
  }

  if group.lone is some(goal)
      and goal.tolerance.is_zero()
      and compact_changes(loot, group, goal) is some(changes) {
    return :solved(changes)
  }

  if joint.search(loot, group) is some(changes) { :solved(changes) } else { :unsolved(closest) }
}

// Step 3. If nothing better is found, bent weights stand wherever the 1% rule doesn't bind.
fn mend_proportions(loot: Loot, group: Group, goal: Goal, take so_far: Outcome) -> Outcome {
  if so_far is :solved(changes) and is_even(loot, goal, changes) { return so_far }
  if compact_changes(loot, group, goal) is some(changes) { return :solved(changes) }
  if so_far is :solved(_) and gains.bound_goal(group) is not none { return :bent(goal) }

  so_far
}

// Step 4. Its weights nearly always alter a protected chest, but a refusal can then name that.
fn meet_with_nothing_held(loot: Loot, goal: Goal, max_total: Nat) -> Outcome {
  freedom = Freedom { max_total }
  outcome = meet_goals(loot, groups.to_search(loot, [goal], freedom)[0], freedom)
  if outcome is :solved(changes) and not spares_protected(loot, changes) {
    return :unsolved(changes)
  }

  outcome
}

fn spares_protected(loot: Loot, changes: Changes) -> Bool {
  after = loot.with_changes(changes)
  loot.protected_chests().all(chest => after.odds(chest) == loot.odds(chest))
}

fn compact_changes(loot: Loot, group: Group, goal: Goal) -> Changes? {
  compact.proposals(Routes.of(loot, goal), goal, cap.as_float(group.max_total))
    .first_where(changes => group.judge(loot, changes) is :solved and is_even(loot, goal, changes))
}

// If no entry gains this much on another, no prize gains 1%, whatever the floats' noise.
const surely_even = 0.0099

// The entries are quick to compare, and are all that a tier's goal has to go by.
fn is_even(loot: Loot, goal: Goal, changes: Changes) -> Bool {
  routes = Routes.of(loot, goal)
  before = estimate.other_odds(routes, estimate.original_weights(routes))
  after = estimate.other_odds(routes, estimate.original_weights(routes.with_changes(changes)))
  if estimate.widest_gain(before, after) < surely_even { return true }

  not goal.subject.is_table
    and gains.are_even(loot, loot.with_changes(changes), goal.chest, goal.subject.name)
}
