// Improves whole weights by moving two levers at once: it nudges one, and solves for the other.
//
// Beside a lock, a table can't scale, so no single step may be fine enough to land within the
// tolerance. Once inside, the same moves look for better proportions.

import ./estimate { FloatGoal, OtherOdds, Weights, negligible_drift }
import ./levers { Lever, Mix }
import ./routes { Routes }

// The search stops after visiting this many slots. It counts work and not time, so that every
// machine finds the same weights.
const max_work = 3_000_000

// The longest nudge that's tried, in steps.
const max_radius_to_land = 4096
const max_radius_to_improve = 256

// A smaller gain than this is only the floats' noise.
const least_gain = 1e-6

type Nudger {
  routes: read Routes,
  goal: FloatGoal,
  levers: [Lever],
  original_odds: OtherOdds,
  slot_count: Int,
  start: read Weights,
  best: Weights,
  best_cost: F64 = F64.infinity(),  // It's infinite until `best` is within the tolerance.
  work: Int = 0,
}

// Returns `start` if it finds nothing better.
pub fn improve(routes: Routes, goal: FloatGoal, start: Weights) -> Weights {
  all_levers = levers.all(routes.nodes)
  var nudger = Nudger {
    routes,
    goal,
    levers: all_levers,
    original_odds: estimate.other_odds(routes, estimate.original_weights(routes)),
    slot_count: routes.nodes.sum(node => node.slots.size),
    start,
    best: start,
  }

  nudger.consider(start)

  var radius = 1
  while nudger.should_try(radius) {
    cost_before = nudger.best_cost
    for lever in all_levers { nudger.nudge(lever, radius) }
    if nudger.best_cost == cost_before { radius *= 4 }
  }

  nudger.best
}

fn Nudger.should_try(self, radius: Int) -> Bool {
  if @work > max_work { return false }
  if @best_cost == F64.infinity() { return radius <= max_radius_to_land }
  radius <= max_radius_to_improve and @drift(@best) > negligible_drift
}

fn Nudger.nudge(edit self, lever: Lever, radius: Int) {
  if @work > max_work { return }

  var weights = copy @best
  for total in totals_to_try(lever, lever.total(weights), radius) {
    if @work > max_work { return }
    lever.set(edit weights, total)
    @solve_each_lever(edit weights)
  }
}

// Besides the steps nearby, it tries a few long jumps, and putting the lever back where it was.
fn totals_to_try(lever: Lever, total: F64, radius: Int) -> List<F64> {
  var wanted: List<F64> = [lever.original_total]
  for steps in -radius..=radius { wanted.push(total + F64(steps) * lever.step) }
  for factor in [1.01, 1.1, 2.0, 10.0] { wanted.extend([total * factor, total / factor]) }

  var totals =
    wanted.map(each => lever.nearest(each)).sorted_by(each => ((each - total).abs(), each))
  totals.dedup()
  totals
}

// Tries each lever at the totals on either side of the one that hits the goal, and puts it back.
fn Nudger.solve_each_lever(edit self, edit weights: Weights) {
  @work += @slot_count
  chances = estimate.chances(@routes, weights)
  arrivals = estimate.arrivals(@routes, weights)
  node_totals = weights.map(node => node.sum())
  all_levers = @levers
  for lever in all_levers {
    arrival = arrivals[lever.node]
    if arrival == 0.0 { continue }

    mix = Mix { total: node_totals[lever.node], chance: chances[lever.node] }
    chance = estimate.chance_of(lever.lead, chances)
    total = lever.total(weights)
    solution = total + mix.weight_to_add(chance, mix.chance + (@goal.odds - chances[0]) / arrival)
    for side in [-0.5, 0.5] {
      new_total = lever.nearest(solution + side * lever.step)
      gain = mix.with_added(new_total - total, chance).chance - mix.chance
      if @work > max_work or not @goal.may_accept(chances[0] + arrival * gain) { continue }

      lever.set(edit weights, new_total)
      @consider(weights)
      lever.set(edit weights, total)
    }
  }
}

// The miss counts as well as the drift, or the search would settle at the edge of the tolerance.
// So does upheaval, or it would chase ever smaller gains with ever larger weights.
fn Nudger.consider(edit self, weights: Weights) {
  @work += @slot_count
  odds = estimate.chances(@routes, weights)[0]
  if not @goal.may_accept(odds) { return }

  miss = (odds - @goal.odds).abs() / min(@goal.odds, 1.0 - @goal.odds)
  cost = @drift(weights) + miss + negligible_drift * estimate.upheaval(@start, weights)
  if cost + least_gain < @best_cost {
    @best = weights
    @best_cost = cost
  }
}

fn Nudger.drift(self, weights: Weights) -> F64 {
  estimate.drift(@original_odds, estimate.other_odds(@routes, weights))
}
