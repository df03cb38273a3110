// Turns fractional weights into whole ones that reach the goal, if small steps can get there.

import ./estimate { FloatGoal, Weights }
import ./levers { Lever, Mix }
import ./routes { Node, Routes }

// A lever moves by at most this part of itself in a sweep, so that they all share the work.
const max_stride = 0.1

// Enough strides to take a weight from 1 to the largest.
const max_sweeps = 500

// The nodes that can scale are first given `digits` digits in each weight that's on a route.
pub fn whole_weights(routes: Routes, start: Weights, digits: Int) -> Weights {
  var weights = List.filled_by(start.size, at => scaled_up(routes.nodes[at], start[at], digits))
  for lever in levers.all(routes.nodes) {
    lever.set(edit weights, lever.nearest(lever.total(weights)))
  }

  weights
}

// Nearly the same odds, with the nodes that can scale brought down to about `digits` digits.
pub fn shortened(routes: Routes, weights: Weights, digits: Int) -> Weights {
  var shares = copy weights
  for at, node in routes.nodes {
    total = weights[at].sum()
    if node.can_scale() { shares[at] = weights[at].map(weight => weight / total) }
  }

  whole_weights(routes, shares, digits)
}

// Walks whole weights toward the goal, until they reach it or no step helps.
pub fn approach(routes: Routes, goal: FloatGoal, start: Weights) -> Weights {
  var weights = copy start
  var by_node = List.filled(routes.nodes.size, List<Lever>())
  for lever in levers.all(routes.nodes) { by_node[lever.node].push(lever) }

  for _ in 0..max_sweeps {
    if not sweep(routes, goal, by_node, edit weights) { break }
  }

  weights
}

// It scales by powers of ten, so that the designer can still recognize the weights.
fn scaled_up(node: Node, weights: [F64], digits: Int) -> List<F64> {
  if not node.can_scale() { return weights }

  var factor = 1.0
  for row, slot in node.slots {
    if slot.lead is :elsewhere { continue }
    while (weights[row] * factor).round() < 10.0.powi(digits - 1) { factor *= 10.0 }
  }

  weights.map(weight => weight * factor)
}

// Moves each lever a stride toward the goal until that's reached, and returns whether any moved.
// Going from the chest down, a node's arrivals are settled and its children are still untouched, so
// the effect of each move is known without working out the odds again.
fn sweep(routes: Routes, goal: FloatGoal, by_node: [List<Lever>], edit weights: Weights) -> Bool {
  chances = estimate.chances(routes, weights)
  var odds = chances[0], has_moved = false, arrivals = estimate.at_the_chest(routes)
  for at, node in routes.nodes {
    var mix = Mix { total: weights[at].sum(), chance: chances[at] }
    for lever in by_node[at] {
      if goal.may_accept(odds) { return has_moved }

      chance = estimate.chance_of(lever.lead, chances)
      total = lever.total(weights)
      needed = mix.weight_to_add(chance, mix.chance + (goal.odds - odds) / arrivals[at])
      stride = max(total * max_stride, lever.step)
      new_total = lever.nearest(total + needed.clamp(-stride, stride))
      new_mix = mix.with_added(new_total - total, chance)
      new_odds = odds + arrivals[at] * (new_mix.chance - mix.chance)
      if (new_odds - goal.odds).abs() < (odds - goal.odds).abs() {
        lever.set(edit weights, new_total)
        mix = new_mix
        odds = new_odds
        has_moved = true
      }
    }

    estimate.pass_down(node, weights[at], arrivals[at], edit arrivals)
  }

  has_moved
}
