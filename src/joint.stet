// Looks for whole weights that meet all of a group's goals.
//
// It starts from the ideal, pins one lever at a time to a whole total, and has the free ones make
// up for that. If they can't, it backtracks.

import random
import ./estimate { negligible_drift }
import ./fitting { Draft, Fitter }
import ./groups { Group }
import ./loot { Changes, Loot }
import ./network { Network }
import ./pins

// How many totals are tried for each lever. It goes wider only while it has found nothing.
const widths = [4, 16, 256]

// Limits count the solver's work and not time, so that every machine finds the same weights.
const work_per_attempt = 1_500_000
const work_to_improve = 150_000

// Fitting can get stuck, so it's tried from a few other starts before giving up.
const start_count = 4

// A pin that adds no more drift than this is taken without a look at the others.
const slight_drift = negligible_drift / 3.0

// Which table is pinned next. No one order suits every game.
type Order = inner_first | locks_first | coarsest_first

type Search {
  loot: read Loot,
  group: read Group,
  network: read Network,
  fitter: Fitter,
  order: Order = :inner_first,
  width: Int = 0,
  work_limit: Int = 0,
  ideal_drift: F64 = 0.0,
  best: Changes? = none,
  best_drift: F64 = F64.infinity(),
  best_cost: F64 = F64.infinity(),
}

pub fn search(loot: Loot, group: Group) -> Changes? {
  network = Network.of(loot, group)
  var state = Search { loot, group, network, fitter: Fitter(network, group.goals) }
  var rng = random.new(0), start = network.original_totals()
  for _ in 0..start_count {
    if state.fitter.find_ideal(start) is some(ideal) {
      state.round(ideal)
      break
    }

    start = network.original_totals().map(total => total * (2.0 * rng.normal()).exp())
  }

  state.best
}

fn Search.round(edit self, ideal: Draft) {
  @ideal_drift = @fitter.drift(ideal)
  one_pass = @fitter.work * ideal.totals.size / 4
  for width in widths {
    for order in Order.all {
      (@width, @order) = (width, order)
      @work_limit = @fitter.work
        + one_pass
        + if @best is none { work_per_attempt } else { work_to_improve }
      _ = @explore(ideal)
    }

    if @best is not none { return }
  }
}

fn Search.should_stop(self) -> Bool {
  @fitter.work > @work_limit or @best_drift <= @ideal_drift + negligible_drift
}

// The nodes whose pins may be why nothing better was found. Other pins needn't be tried again.
type Suspects = Set<Size>

fn Search.all_nodes(self) -> Suspects { Set.of(List.filled_by(@network.nodes.size, at => at)) }

fn Search.explore(edit self, draft: Draft) -> Suspects {
  if @should_stop() or (@best is not none and @fitter.drift(draft) > @best_drift - slight_drift) {
    return @all_nodes()
  }

  node = @next_node(draft) else {
    @consider(draft)
    return @all_nodes()
  }

  allowed_drift = (@fitter.rounding_drift(draft) * 1.001).hypot(slight_drift)
  var suspects = Set.of([node]), costly = List<(F64, Draft)>(), tried = 0
  var too_low = -F64.infinity(), too_high = F64.infinity()
  for pin in pins.choices(@network, draft, node, @width) {
    if tried == @width or @should_stop() { break }
    shift = if pin is :set(setting) { setting.shift(draft) } else { 0.0 }
    if not too_low < shift < too_high { continue }

    pinned = pin.applied_to(copy draft, @network)
    fitted = @fitter.refit(pinned) else {
      for goal in @fitter.unmet { suspects.extend(@network.nodes_of[goal]) }
      if not @network.can_scale(node)
          or @network.node_total(node, pinned.totals) <= @network.max_total {
        if shift < -1e-14 { too_low = shift } else if shift > 1e-14 { too_high = shift }
      }

      continue
    }

    tried += 1
    drift = @fitter.rounding_drift(fitted)
    if drift > allowed_drift {
      costly.push(
        (
          drift + digit_price(allowed_drift) * @network.node_total(node, pinned.totals).log10(),
          fitted,
        )
      )
      continue
    }

    below = @explore(fitted)
    if not below.has(node) { return below }
    suspects.add_all(below)
  }

  for (_, fitted) in costly.sorted_by(each => each.0) {
    below = @explore(fitted)
    if not below.has(node) { return below }
    suspects.add_all(below)
  }

  suspects
}

fn Search.next_node(self, draft: Draft) -> Size? {
  if draft.oversized.last() is some(node) { return node }

  network = @network
  free = List.filled_by(draft.totals.size, at => at).filter(at => draft.is_free[at])
  lever = try free.min_by(at => {
    node = network.levers[at].node
    match @order {
      :inner_first => (false, -F64(node))
      :coarsest_first if not network.can_scale(node) => (false, draft.totals[at])
      :locks_first | :coarsest_first => (network.can_scale(node), -F64(node))
    }
  })

  network.levers[lever].node
}

// The drift that one more digit in a table has to save. It's more where much is forced anyway.
fn digit_price(drift: F64) -> F64 { slight_drift + drift / 200.0 }

fn Search.consider(edit self, draft: Draft) {
  drift = @fitter.drift(draft)
  var cost = drift
  for node in 0..@network.nodes.size {
    cost += digit_price(@ideal_drift) * @network.node_total(node, draft.totals).log10()
  }

  if cost >= @best_cost { return }

  changes = @network.changes_for(draft.totals)
  if not @group.is_solved_by(@loot, changes) { return }

  @best = changes
  @best_drift = drift
  @best_cost = cost
  @work_limit = min(@work_limit, @fitter.work + work_to_improve)
}
