// Quick floating-point odds, for comparing many possible weights. Nothing that's saved or shown is
// worked out here.

import ./routes { Lead, Node, Routes }

// A weight for each slot of each node.
pub type Weights = List<List<F64>>

pub fn original_weights(routes: Routes) -> Weights {
  routes.nodes.map(node => node.slots.map(slot => F64(slot.weight)))
}

// The chance that a draw from each node gives the prize. The first is the chest's.
pub fn chances(routes: Routes, weights: Weights) -> List<F64> {
  var found = List.filled(routes.nodes.size, 0.0)
  for at, node in reverse routes.nodes {
    var wins = 0.0
    for row, slot in node.slots { wins += weights[at][row] * chance_of(slot.lead, found) }
    found[at] = wins / weights[at].sum()
  }

  found
}

pub fn chance_of(lead: Lead, node_chances: [F64]) -> F64 {
  match lead {
    :prize => 1.0
    :node(child) => node_chances[child]
    :elsewhere => 0.0
  }
}

// The chance that opening the chest draws from each node.
pub fn arrivals(routes: Routes, weights: Weights) -> List<F64> {
  var found = at_the_chest(routes)
  for at, node in routes.nodes { pass_down(node, weights[at], found[at], edit found) }
  found
}

// The arrivals before any have been passed down.
pub fn at_the_chest(routes: Routes) -> List<F64> {
  List.filled_by(routes.nodes.size, at => if at == 0 { 1.0 } else { 0.0 })
}

pub fn pass_down(node: Node, weights: [F64], arrival: F64, edit all_arrivals: [F64]) {
  per_weight = arrival / weights.sum()
  for row, slot in node.slots {
    if slot.lead is :node(child) { all_arrivals[child] += per_weight * weights[row] }
  }
}

// Of the nodes that can scale, the one whose weights have the most effect on the prize's odds.
pub fn strongest_free_node(routes: Routes) -> Size? {
  weights = original_weights(routes)
  node_chances = chances(routes, weights)
  node_arrivals = arrivals(routes, weights)
  free = List.filled_by(routes.nodes.size, at => at).filter(at => routes.nodes[at].can_scale())
  free.max_by(at => {
    spread = routes.nodes[at].slots.sum(slot => {
      F64(slot.weight) * (chance_of(slot.lead, node_chances) - node_chances[at]).abs()
    })

    node_arrivals[at] * spread / weights[at].sum()
  })
}

// The chance that opening the chest leaves the routes by each slot that leads elsewhere.
pub data OtherOdds { free: List<F64> = [], fixed: List<F64> = [] }

pub fn other_odds(routes: Routes, weights: Weights) -> OtherOdds {
  var found = OtherOdds {}
  for at, arrival in arrivals(routes, weights) {
    per_weight = arrival / weights[at].sum()
    for row, slot in routes.nodes[at].slots {
      if slot.lead is not :elsewhere { continue }
      edit group = if slot.is_fixed { found.fixed } else { found.free }
      group.push(per_weight * weights[at][row])
    }
  }

  found
}

// A drift too small to be worth larger weights or a longer search: one part in a thousand.
pub const negligible_drift = 0.001

// How far the other odds are from being in proportion. It's 0 if all have changed by the same
// factor, and about 0.01 if one has gained 1% on the rest, however rare that one is.
//
// A fixed slot may be forced to move with the prize. So it's compared with how the free slots have
// changed as a whole, or the search would drag one of them along just to keep it company.
pub fn drift(before: OtherOdds, after: OtherOdds) -> F64 {
  free = gains(before.free, after.free)
  free_as_a_whole = List.filled(free.size, (after.free.sum() / before.free.sum()).ln())
  scatter(free) + scatter(free_as_a_whole + gains(before.fixed, after.fixed))
}

// The most that one free slot has gained on another. It's about 0.01 for 1%.
pub fn widest_gain(before: OtherOdds, after: OtherOdds) -> F64 {
  sorted = gains(before.free, after.free).sorted_by(gain => gain)
  if sorted.is_empty() { 0.0 } else { sorted[sorted.size - 1] - sorted[0] }
}

// The logarithm of the factor by which each has changed.
fn gains(before: [F64], after: [F64]) -> List<F64> {
  var found = List<F64>()
  for at, odds in before {
    // Odds below about 1e-308 are lost to a float, and have no say in the choice.
    if odds > 0.0 and after[at] > 0.0 { found.push((after[at] / odds).ln()) }
  }

  found
}

pub fn scatter(values: [F64]) -> F64 {
  if values.is_empty() { return 0.0 }
  mean = values.sum() / F64(values.size)
  values.sum(value => (value - mean).powi(2)).sqrt()
}

// How far the weights have moved in all. Doubling or halving one counts about 0.7.
pub fn upheaval(before: Weights, after: Weights) -> F64 {
  var total = 0.0
  for at, node in before {
    for row, weight in node { total += (after[at][row] / weight).ln().abs() }
  }

  total
}

// A goal's odds and tolerance, to a float's precision.
pub data FloatGoal { odds: F64, tolerance: F64 }

// This errs toward yes, so that rounding can't hide an exact hit from the exact check.
pub fn FloatGoal.may_accept(self, odds: F64) -> Bool {
  (odds - @odds).abs() <= @tolerance + odds * 1e-14
}
