// Chooses the new weights.

import ./cap
import ./compact
import ./estimate
import ./gains
import ./goals { Goal, written_goals }
import ./groups { Freedom, Group }
import ./joint
import ./loot { Changes, Loot, add_all }
import ./obstacles
import ./refusals { Refusal }
import ./requests { Request }
import ./rescaling
import ./routes { Routes }
import ./rules { Retune }
import ./shares
import ./single
import ./syntax { Weight }

pub data UnknownPrize { chest: Text, prize: Text }

pub UnknownPrize is Shown {
  fn text(self) -> Text { "{@chest} has no prize named \"{@prize}\"" }
}

pub data NoTargets {}

pub NoTargets is Shown {
  fn text(self) -> Text { "no chest has a target, such as \"target Dragon Egg: 2%\"" }
}

pub fn retune(loot: Loot, request: Request) -> Retune {
  claim if succeeds {
    last rules.approve(request, loot, _) returned approved and identical(result, approved)
  }

  claim if succeeds { result.request == request and identical(result.before, loot) }

  // For `set` and `tune`, odds that are all within their tolerances already change no weight.
  claim if succeeds
      and request is not :rescale(_)
      and request.goals(loot).all(goal => goal.is_met_in(loot)) {
    identical(result.after, loot)
  }

  if request is :rescale(rescale) {
    rescaled = rescaling.changes_for(loot.tables[rescale.table], rescale.total)
    return rules.approve(request, loot, loot.with_changes(rescaled))
  }

  goals = request.goals(loot)
  if goals.is_empty() { fail NoTargets {} }
  if request is :set(own, _) { check_request(loot, own) }

  proof loot.unchanged_is_allowed()
  if goals.all(goal => goal.is_met_in(loot)) { return rules.approve(request, loot, loot) }

  freedom = Freedom.of(loot, request.max_total())
  changes = if goals is [only] and only.origin is :command_line {
    without_targets(loot, groups.to_search(loot, goals, freedom)[0], freedom)
  } else {
    with_targets(loot, goals, freedom)
  }

  rules.approve(request, loot, loot.with_changes(changes))
}

fn check_request(loot: Loot, own: Goal) {
  if own.odds_in(loot).is_zero() {
    fail UnknownPrize { chest: loot.tables[own.chest].name, prize: own.subject.name }
  }

  for goal in written_goals(loot) {
    if goal.contradicts(own) { fail Refusal.contradicts(refusals.citation(goal, loot)) }
  }
}

// If it finds nothing, it returns the changes that best explain the refusal.
fn without_targets(loot: Loot, group: Group, freedom: Freedom) -> Changes {
  goal = group.goals[0]
  (changes, is_solved) = solve_alone(loot, goal, freedom)
  if in_proportion(loot, group, if is_solved { changes } else { none }) is some(kept) {
    return kept
  }

  routes = Routes.of(loot, goal)
  if routes.holding(freedom.held) == routes { return changes }

  // This is nearly always refused, but the refusal then names the chests that are in the way.
  solve_alone(loot, goal, Freedom { max_total: freedom.max_total }).0
}

fn solve_alone(loot: Loot, goal: Goal, freedom: Freedom) -> (Changes, Bool) {
  changes = single.best_changes(loot, goal, Routes.of(loot, goal).holding(freedom.held))
  after = loot.with_changes(changes)
  if not goal.is_met_in(after) { return (changes, false) }
  if cap.tables_over_cap(loot.tables, after.tables, freedom.max_total).is_empty() {
    return (changes, true)
  }

  group = groups.to_search(loot, [goal], freedom)[0]
  (within_cap(loot, group) else return (changes, false), true)
}

// These are the searches that know about the cap. The joint one only hits exact odds by luck.
fn within_cap(loot: Loot, group: Group) -> Changes? {
  if group.lone is some(goal) and goal.tolerance.is_zero() {
    return compact_changes(loot, group, goal) else joint.search(loot, group)
  }

  joint.search(loot, group)
}

// What was found, unless it bends the other prizes where nothing is fixed, and better weights
// exist. It refuses bent weights that the rules forbid.
fn in_proportion(loot: Loot, group: Group, found: Changes?) -> Changes? {
  goal = group.lone else return found
  if found is some(changes) and is_even(loot, goal, changes) { return changes }
  if compact_changes(loot, group, goal) is some(changes) { return changes }

  if found is not none and gains.bound_goal(group) is not none {
    fail Refusal.bends_others(goal.title(loot))
  }

  found
}

fn compact_changes(loot: Loot, group: Group, goal: Goal) -> Changes? {
  compact.proposals(Routes.of(loot, goal), goal, cap.as_float(group.max_total))
    .first_where(changes => group.is_solved_by(loot, changes) and is_even(loot, goal, changes))
}

// If no entry gains this much on another, no prize gains 1%, whatever the floats' noise.
const surely_even = 0.0099

// The entries are quick to compare, and are all that a tier's goal has to go by.
fn is_even(loot: Loot, goal: Goal, changes: Changes) -> Bool {
  routes = Routes.of(loot, goal)
  before = estimate.other_odds(routes, estimate.original_weights(routes))
  after = estimate.other_odds(routes, estimate.original_weights(routes.with_changes(changes)))
  if estimate.widest_gain(before, after) < surely_even { return true }

  not goal.subject.is_table
    and gains.are_even(loot, loot.with_changes(changes), goal.chest, goal.subject.name)
}

// If it can't meet them all, it returns its best try.
fn with_targets(loot: Loot, goals: [Goal], freedom: Freedom) -> Changes {
  var changes = Changes(), unsolved = List<Group>()
  for group in take groups.to_search(loot, goals, freedom) {
    if solve(loot, group, freedom) is some(found) {
      add_all(edit changes, found)
    } else {
      unsolved.push(group)
    }
  }

  if unsolved.is_empty() { return changes }

  chests = obstacles.protected_chests(loot, unsolved.flat_map(group => group.goals), freedom)
  if not chests.is_empty() {
    fail Refusal.alters_protected(chests.map(chest => loot.tables[chest].name))
  }

  for group in unsolved {
    add_all(edit changes, obstacles.best_try(loot, group.goals, freedom))
  }

  changes
}

// A goal that's on its own gets the weights that it would in a game without targets.
fn solve(loot: Loot, group: Group, freedom: Freedom) -> Changes? {
  if group.goals is [goal] {
    if goal.origin is :command_line {
      changes = without_targets(loot, group, freedom)
      is_allowed = group.is_solved_by(loot, changes) and spares_protected(loot, changes)
      return if is_allowed { changes } else { none }
    }

    changes = single.best_changes(loot, goal, Routes.of(loot, goal).holding(freedom.held))
    if group.is_solved_by(loot, changes) { return in_proportion(loot, group, changes) }
  }

  in_proportion(loot, group, within_cap(loot, group))
}

fn spares_protected(loot: Loot, changes: Changes) -> Bool {
  after = loot.with_changes(changes)
  loot.protected_chests().all(chest => after.odds(chest) == loot.odds(chest))
}
