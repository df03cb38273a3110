// Carries out a request: it has new weights proposed, and puts them to the rules.

import ./goals { Goal, written_goals }
import ./groups { Freedom, Group }
import ./loot { Changes, Loot, add_all }
import ./obstacles
import ./refusals { Refusal }
import ./requests { Request }
import ./rescaling
import ./rules { Retune }
import ./searches

pub data UnknownPrize { chest: Text, prize: Text }

pub UnknownPrize is Shown {
  fn text(self) -> Text { "{@chest} has no prize named \"{@prize}\"" }
}

pub data NoTargets {}

pub NoTargets is Shown {
  fn text(self) -> Text { "no chest has a target, such as \"target Dragon Egg: 2%\"" }
}

pub fn retune(loot: Loot, request: Request) -> Retune {
  claim if succeeds {
    last rules.approve(request, loot, _) returned approved and identical(result, approved)
  }

  claim if succeeds { result.request == request and identical(result.before, loot) }

  // For `set` and `tune`, odds that are all within their tolerances already change no weight.
  claim if succeeds
      and request is not :rescale(_)
      and request.goals(loot).all(goal => goal.is_met_in(loot)) {
    identical(result.after, loot)
  }

  if request is :rescale(rescale) {
    rescaled = rescaling.changes_for(loot.tables[rescale.table], rescale.total)
    return rules.approve(request, loot, loot.with_changes(rescaled))
  }

  goals = request.goals(loot)
  if goals.is_empty() { fail NoTargets {} }
  if request is :set(own, _) { check_request(loot, own) }

  proof loot.unchanged_is_allowed()
  if goals.all(goal => goal.is_met_in(loot)) { return rules.approve(request, loot, loot) }

  changes = propose(loot, goals, Freedom.of(loot, request.max_total()))
  rules.approve(request, loot, loot.with_changes(changes))
}

fn check_request(loot: Loot, own: Goal) {
  if own.odds_in(loot).is_zero() {
    fail UnknownPrize { chest: loot.tables[own.chest].name, prize: own.subject.name }
  }

  for goal in written_goals(loot) {
    if goal.contradicts(own) { fail Refusal.contradicts(refusals.citation(goal, loot)) }
  }
}

// If it can't meet every goal, it returns its best try, so that the rules can say what that misses.
fn propose(loot: Loot, goals: [Goal], freedom: Freedom) -> Changes {
  has_targets = goals.any(goal => goal.origin is :target(_))
  var changes = Changes(), unsolved = List<Group>()
  for group in take groups.to_search(loot, goals, freedom) {
    match searches.solve(loot, group, freedom) {
      :solved(found) => add_all(edit changes, found)
      :bent(goal) => fail Refusal.bends_others(goal.title(loot))
      :unsolved(closest) if not has_targets => return closest
      :unsolved(_) => unsolved.push(group)
    }
  }

  if unsolved.is_empty() { return changes }

  chests = obstacles.protected_chests(loot, unsolved.flat_map(group => group.goals), freedom)
  if not chests.is_empty() {
    fail Refusal.alters_protected(chests.map(chest => loot.tables[chest].name))
  }

  for group in unsolved {
    add_all(edit changes, obstacles.best_try(loot, group.goals, freedom))
  }

  changes
}
