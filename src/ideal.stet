// The weights that would reach a goal around the fixed ones, if weights needn't be whole.
//
// This is exponential tilting: every route to the prize is boosted by one factor, which is found by
// bisection. Of all the ways to reach the goal, it's the one with the least relative entropy from
// the old odds. With no fixed weights, it gives the same odds as exact.stet.

import ./estimate { Weights }
import ./routes { Lead, Node, Routes }

// Boosts are natural logarithms. e^44 is more than the ratio of any two weights.
const max_relative_boost = 44.0

// Enough doublings to span, or halvings to use up, a float's precision.
const float_steps = 64

// Returns none if the fixed weights put the goal out of reach.
pub fn weights(routes: Routes, wanted: F64) -> Weights? {
  is_rising = odds_with(routes, 0.0) < wanted
  var short = 0.0, enough = if is_rising { 1.0 } else { -1.0 }, doublings = 0
  while (odds_with(routes, enough) < wanted) == is_rising {
    if doublings == float_steps { return none }
    short = enough
    enough *= 2.0
    doublings += 1
  }

  for _ in 0..float_steps {
    middle = (short + enough) / 2.0
    if (odds_with(routes, middle) < wanted) == is_rising { short = middle } else { enough = middle }
  }

  tilted(routes, enough)
}

fn odds_with(routes: Routes, prize_boost: F64) -> F64 {
  estimate.chances(routes, tilted(routes, prize_boost))[0]
}

fn tilted(routes: Routes, prize_boost: F64) -> Weights {
  var all = estimate.original_weights(routes), node_boosts = List.filled(routes.nodes.size, 0.0)
  for at, node in reverse routes.nodes {
    var boosts = node.slots.map(slot => boost_of(slot.lead, prize_boost, node_boosts))
    anchor = anchor_boost(node, boosts)
    for row, slot in node.slots {
      if slot.is_fixed { boosts[row] = anchor }
    }

    node_boosts[at] = combined_boost(all[at], boosts)
    for row, boost in boosts {
      all[at][row] *= (boost - anchor).clamp(-max_relative_boost, max_relative_boost).exp()
    }
  }

  all
}

fn boost_of(lead: Lead, prize_boost: F64, node_boosts: [F64]) -> F64 {
  match lead {
    :prize => prize_boost
    :node(child) => node_boosts[child]
    :elsewhere => 0.0
  }
}

// The boost at which a slot keeps its weight. Fixed slots can only gain or lose together, by the
// others moving the opposite way, so they share their average. With none, it's the mildest boost.
fn anchor_boost(node: Node, boosts: [F64]) -> F64 {
  if node.can_scale() {
    return boosts.min_by(boost => boost.abs()) else panic("a table has entries")
  }

  var total = 0.0, boosted = 0.0
  for row, slot in node.slots {
    if not slot.is_fixed { continue }
    total += F64(slot.weight)
    boosted += F64(slot.weight) * boosts[row]
  }

  boosted / total
}

// The boost of a whole node. It's worked out from the largest, so that nothing overflows.
fn combined_boost(slot_weights: [F64], boosts: [F64]) -> F64 {
  largest = boosts.max_by(boost => boost) else panic("a table has entries")
  var boosted = 0.0
  for row, weight in slot_weights { boosted += weight * (boosts[row] - largest).exp() }
  largest + (boosted / slot_weights.sum()).ln()
}
