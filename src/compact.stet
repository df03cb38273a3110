// Weights that keep the other prizes in proportion within the cap, if nothing on the routes is
// fixed.
//
// Exact weights grow long because each table inherits the denominators of those below it. So this
// goes from the chest down, and hands each table a chance. An arrow's weight is a whole number of
// wins plus one of losses, and the table below then totals a multiple of that weight. The other
// prizes stay in proportion as nearly as the losses are shared out as they were.
//
// A table that several arrows lead to can't suit them all. It's given a short chance beforehand, as
// are the tables above it, and the arrows come in multiples of that.

import ./estimate { negligible_drift }
import ./fraction { Fraction }
import ./goals { Goal }
import ./ideal
import ./levers { Member, as_whole }
import ./loot { Changes }
import ./percent
import ./routes { Routes }
import ./splits { Blend, Part, Split }
import ./syntax { Weight }
import ./tidying { Ratios }

// Each total that's tried for a table is this much larger than the last.
const growth = 1.003

// The weights for the goal's own odds, for the shortest odds near them, and for any that are near,
// if each has any.
pub fn proposals(routes: Routes, goal: Goal, max_total: F64) -> List<Changes> {
  var aims = List<Split>()
  if Split.of(goal.odds) is some(own) { aims.push(own) }

  margin = goal.tolerance.at_most(percent.default_tolerance(goal.odds))
  (low, high) =
    (wins_per_loss(goal.odds.distance_to(margin)), wins_per_loss(goal.odds.plus(margin)))
  if splits.simplest(low, high, max_total) is some(near) { aims.push_unique(near) }

  var found = aims.filter_map(aim => propose(routes, aim, max_total))
  if not margin.is_zero() and rounded(routes, goal.odds.to_float(), max_total) is some(changes) {
    found.push(changes)
  }

  found
}

// Where the cap leaves a table's lightest entries only a few units, just some totals keep them in
// proportion. If the odds needn't be exact, each table can have the total that suits it best.
fn rounded(routes: Routes, odds: F64, max_total: F64) -> Changes? {
  allowed_drift = negligible_drift / F64(routes.depth())
  var ratios = Ratios()
  for at, weights in try ideal.weights(routes, odds) {
    members = List
      .filled_by(weights.size, row => Member { row, original: weights[row] })
      .sorted_by(member => member.original)
    total = try best_total(1.0, max_total, allowed_drift, total => {
      if total < F64(members.size) { return none }
      Spread {}.with_shares(members, total).drift()
    })

    var shares = routes.nodes[at].slots.map(slot => slot.weight)
    levers.share_into(edit shares, members, total)
    ratios[at] = shares
  }

  tidying.changes_for(routes.nodes, ratios, :limited(max_total))
}

fn wins_per_loss(odds: Fraction) -> F64 { odds.over(odds.complement()).to_float() }

fn propose(routes: Routes, aim: Split, max_total: F64) -> Changes? {
  var descent = Descent(routes, aim, max_total)
  top = routes.first_choice()
  if not descent.preset_shared_chances(top) { return none }

  var wanted = copy descent.preset, ratios = Ratios()
  wanted[top] = aim
  for at, node in routes.nodes {
    // A table that can't affect the odds keeps its weights.
    chance = wanted[at] else continue
    pools = descent.pools(at)
    if pools.all(pool => pool.split == chance) { continue }

    var wins = List.filled(node.slots.size, 0), losses = copy wins
    for index, count in try descent.best_counts(pools, chance) {
      split = pools[index].split
      levers.share_out(pools[index].members, F64(count), (member, share) => {
        wins[member.row] += as_whole(share) * split.wins
        losses[member.row] += as_whole(share) * split.losses
      })
    }

    var weights = List<Weight>()
    for row, slot in node.slots {
      weights.push(try Weight.of(wins[row] + losses[row]))
      if slot.lead is :node(child) { wanted[child] = Split(wins[row], losses[row]) }
    }

    ratios[at] = weights
  }

  tidying.changes_for(routes.nodes, ratios, :limited(max_total))
}

// What one pass from the chest down goes by, as it hands each table its chance.
type Descent {
  routes: read Routes,
  max_total: F64,
  allowed_drift: F64,   // In each table, so that it adds up to little along any route.
  boost: F64,           // How much every way to win gains on every way to lose.
  old_wins: List<F64>,  // By node, as chances.
  old_losses: List<F64>,
  preset: List<Split?>,  // By node.
}

fn Descent.new(routes: Routes, aim: Split, max_total: F64) -> Descent {
  weights = estimate.original_weights(routes)
  old_wins = estimate.chances(routes, weights)
  old_losses = estimate.chances(routes.inverted(), weights)
  Descent {
    routes,
    max_total,
    allowed_drift: negligible_drift / F64(routes.depth()),
    boost: F64(aim.wins) / F64(aim.losses) * old_losses[0] / old_wins[0],
    old_wins,
    old_losses,
    preset: routes.nodes.map(_ => none),
  }
}

// Slots that share out a count of one split: a node's wins, its losses, or an arrow whose chance is
// preset. Each member's `original` is its ideal weight.
data Pool { split: Split, members: List<Member> }

fn Pool.weight(self) -> F64 { @members.sum(member => member.original) }

fn Descent.pools(self, at: Size) -> List<Pool> {
  var pools = List<Pool>(), winners = List<Member>(), losers = List<Member>()
  for row, slot in @routes.nodes[at].slots {
    (win, loss) = match slot.lead {
      :prize => (1.0, 0.0)
      :elsewhere => (0.0, 1.0)
      :node(child) => (@old_wins[child], @old_losses[child])
    }

    weight = F64(slot.weight)
    if slot.lead is :node(child) and @preset[child] is some(split) {
      original = weight * loss * split.total() / F64(split.losses)
      pools.push(Pool { split, members: [Member { row, original }] })
    } else {
      if win > 0.0 {
        winners.push(Member { row, original: weight * win * @boost })
      }

      if loss > 0.0 { losers.push(Member { row, original: weight * loss }) }
    }
  }

  for (split, members) in [(Split(1, 0), winners), (Split(0, 1), losers)] {
    if members.is_empty() { continue }
    pools.push(Pool { split, members: members.sorted_by(member => member.original) })
  }

  pools
}

// Returns false if a chance is too near 0% or 100% for the cap.
fn Descent.preset_shared_chances(edit self, top: Size) -> Bool {
  routes = @routes
  var arrows = List.filled(routes.nodes.size, 0)
  for node in routes.nodes {
    for slot in node.slots {
      if slot.lead is :node(child) { arrows[child] += 1 }
    }
  }

  for at in reverse top + 1..routes.nodes.size {
    is_above_one =
      routes.nodes[at].slots.any(slot => slot.lead is :node(child) and @preset[child] is not none)
    if @old_losses[at] > 0.0 and (arrows[at] > 1 or is_above_one) {
      @preset[at] = @short_chance(@pools(at)) else return false
    }
  }

  true
}

// The shortest chance that the pools can give, if the likelier ones are scaled by a hair.
fn Descent.short_chance(self, pools: [Pool]) -> Split? {
  if pools.all(pool => pool.split == pools[0].split) { return pools[0].split }

  ideal = wins_per_loss_of(pools, _ => 1.0)
  ends = [1.0 - @allowed_drift / 2.0, 1.0 + @allowed_drift / 2.0].map(factor => {
    wins_per_loss_of(pools, split => {
      if F64(split.wins) > ideal * F64(split.losses) { factor } else { 1.0 }
    })
  })

  splits.simplest(ends[0], ends[1], @max_total)
}

fn wins_per_loss_of(pools: [Pool], factor: fn(Split) -> F64) -> F64 {
  var wins = 0.0, losses = 0.0
  for pool in pools {
    count = factor(pool.split) * pool.weight() / pool.split.total()
    wins += count * F64(pool.split.wins)
    losses += count * F64(pool.split.losses)
  }

  wins / losses
}

fn Descent.best_counts(self, pools: [Pool], chance: Split) -> List<Int>? {
  blend = try Blend.of(pools.map(pool => Part { split: pool.split, weight: pool.weight() }), chance)
  total = try best_total(chance.total(), @max_total, @allowed_drift, total => {
    counts = try blend.counts_near(total)
    if @fits(pools, counts) { drift_of(pools, counts) } else { none }
  })

  blend.counts_near(total)
}

// The smallest multiple of `unit` that's tried and has little enough drift, or else the best.
fn best_total(unit: F64, max_total: F64, allowed_drift: F64, drift_at: fn(F64) -> F64?) -> F64? {
  var best: F64? = none, least_drift = F64.infinity(), multiple = 1.0
  while multiple * unit <= max_total and least_drift > allowed_drift {
    if drift_at(multiple * unit) is some(drift) and drift < least_drift {
      (best, least_drift) = (multiple * unit, drift)
    }

    multiple = (multiple * growth).ceil()
  }

  best
}

fn Descent.fits(self, pools: [Pool], counts: [Int]) -> Bool {
  var total = 0.0
  for at, pool in pools {
    if counts[at] < pool.members.size { return false }
    total += F64(counts[at]) * pool.split.total()
  }

  total <= @max_total
}

// The most that one slot's losses gain on another's.
fn drift_of(pools: [Pool], counts: [Int]) -> F64 {
  var spread = Spread {}
  for at, pool in pools {
    if pool.split.losses == 0 { continue }
    spread = spread.with_shares(pool.members, F64(counts[at]), unit: pool.split.total())
  }

  spread.drift()
}

// The least and the most that any member weighs, as a multiple of its ideal weight.
data Spread { least: F64 = F64.infinity(), most: F64 = 0.0 }

// Takes in members that share out `count` units, each of which weighs `unit`.
fn Spread.with_shares(self, members: [Member], count: F64, unit: F64 = 1.0) -> Spread {
  var least = @least, most = @most
  levers.share_out(members, count, (member, share) => {
    gain = share * unit / member.original
    (least, most) = (min(least, gain), max(most, gain))
  })

  Spread { least, most }
}

fn Spread.drift(self) -> F64 { @most / @least - 1.0 }
