// Looks for the best whole weights for one goal. It compares the exact ones with rounded ones,
// which start from the ideal, are made whole by rounding, and are then improved by nudging.

import ./estimate { FloatGoal, Weights, negligible_drift }
import ./exact
import ./fraction { Fraction, ratio }
import ./goals { Goal }
import ./ideal
import ./loot { Changes, Loot }
import ./nudging
import ./percent
import ./rounding
import ./routes { Routes }
import ./syntax { Weight }
import ./tidying { Ratios, most_digits }

// A float holds about 15 digits, so a table gains nothing from being scaled up further.
const max_digits = 15

// Weights with this many digits lose next to nothing by rounding. What drift is left is the locks'.
const ample_digits = 4

// Beyond those, another digit has to cut the drift to this part of what it was.
const worth_a_digit = 0.9

data Candidate { changes: Changes, odds: Fraction, drift: F64, upheaval: F64 }

// The exact weights win if they're no harder to read than the rounded ones.
pub fn best_changes(loot: Loot, goal: Goal, routes: Routes) -> Changes {
  rounded = best_of(rounded_candidates(loot, goal, routes), goal)
  perfect = exact.propose(routes, goal.odds)
    else return with_exact_finish(loot, goal, routes, rounded).changes
  is_good = goal.accepts(rounded.odds) and rounded.drift <= negligible_drift
  rounded_digits = most_digits(routes.nodes.map(node => node.weights_after(rounded.changes)))
  perfect_digits = most_digits(routes.nodes.map(node => tidying.shortest_weights(node, perfect)))
  if is_good and rounded_digits < perfect_digits { rounded.changes } else { perfect }
}

// Rounded weights meet a very tight tolerance only by luck, and may be far out of proportion. So
// this also looks for weights that merely come near, and has one table make up the difference
// exactly.
fn with_exact_finish(loot: Loot, goal: Goal, routes: Routes, rounded: Candidate) -> Candidate {
  loose = Goal { ..goal, tolerance: percent.default_tolerance(goal.odds).times(ratio(1, 10)) }
  if not goal.tolerance.is_below(loose.tolerance) { return rounded }

  near = best_of(rounded_candidates(loot, loose, routes), loose).changes
  node = estimate.strongest_free_node(routes.with_changes(near)) else return rounded
  finished = exact.finish(routes, near, node, goal.odds) else return rounded
  best_of([rounded, assess(loot, goal, routes, finished)], goal)
}

// Among the candidates that keep proportions about as well as any does, picks the one with the
// least upheaval. If none is within the tolerance, it picks the closest.
fn best_of(found: [Candidate], goal: Goal) -> Candidate {
  least = least_drift(found, goal)
  limit = if least <= negligible_drift { negligible_drift } else { least + negligible_drift }
  good = found.filter(candidate => goal.accepts(candidate.odds) and candidate.drift <= limit)

  if good.min_by(candidate => candidate.upheaval) is some(best) { return best }

  found.min_by(candidate => candidate.odds.distance_to(goal.odds).to_float())
    else panic("changing nothing is always a candidate")
}

fn least_drift(found: [Candidate], goal: Goal) -> F64 {
  var least = F64.infinity()
  for candidate in found {
    if goal.accepts(candidate.odds) { least = min(least, candidate.drift) }
  }

  least
}

// Tries weights with more and more digits, for as long as that helps.
fn rounded_candidates(loot: Loot, goal: Goal, routes: Routes) -> List<Candidate> {
  float_goal = FloatGoal { odds: goal.odds.to_float(), tolerance: goal.tolerance.to_float() }

  // The ideal may be no guide, as when it needs a weight far below 1 beside a lock.
  var starts: List<Weights> = [estimate.original_weights(routes)]
  if ideal.weights(routes, float_goal.odds) is some(weights) { starts.push(weights) }

  var found: List<Candidate> = [assess(loot, goal, routes, Changes())]
  for digits in 1..=max_digits {
    drift_before = least_drift(found, goal)
    for start in starts {
      for changes in proposals(routes, float_goal, rounding.whole_weights(routes, start, digits)) {
        found.push(assess(loot, goal, routes, changes))
      }
    }

    drift = least_drift(found, goal)
    has_settled = digits >= ample_digits and drift > drift_before * worth_a_digit
    if drift <= negligible_drift or has_settled { break }
    if not routes.nodes.any(node => node.can_scale()) { break }
  }

  found
}

// A walk that misses the goal can end far away, so this searches from both of its ends. What's
// found out there may have far more digits than it needs.
fn proposals(routes: Routes, goal: FloatGoal, rounded: Weights) -> List<Changes> {
  var ends: List<Weights> = [rounded]
  ends.push_unique(rounding.approach(routes, goal, rounded))

  var found = List<Changes>()
  for end in ends {
    improved = nudging.improve(routes, goal, end)
    for weights in [improved, rounding.shortened(routes, improved, ample_digits)] {
      if as_changes(routes, weights) is some(changes) { found.push_unique(changes) }
    }
  }

  found
}

fn as_changes(routes: Routes, weights: Weights) -> Changes? {
  var ratios = Ratios()
  for at, node in routes.nodes {
    var whole = List<Weight>()
    for row, slot in node.slots {
      // A large weight that hasn't moved would lose its last digits on the way back from a float.
      weight = weights[at][row]
      whole.push(
        if weight == F64(slot.weight) { slot.weight } else { try Weight.of(try weight.to_int()) }
      )
    }

    ratios[at] = whole
  }

  tidying.changes_for(routes.nodes, ratios, :unlimited)
}

fn assess(loot: Loot, goal: Goal, routes: Routes, changes: Changes) -> Candidate {
  before = estimate.original_weights(routes)
  after = routes.nodes.map(node => node.weights_after(changes).map(weight => F64(weight)))
  Candidate {
    changes,
    odds: goal.odds_in(loot.with_changes(changes)),
    drift: estimate.drift(estimate.other_odds(routes, before), estimate.other_odds(routes, after)),
    upheaval: estimate.upheaval(before, after),
  }
}
