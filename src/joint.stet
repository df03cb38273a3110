// Looks for whole weights that meet all of a group's goals.
//
// It starts from the ideal, pins one lever at a time to a whole total, and has the free ones make
// up for that. If they can't, it backtracks. If that keeps happening, it starts again, beginning
// with the lever where it was stuck.

import random
import ./estimate { negligible_drift }
import ./fitting { Draft, Fitter }
import ./groups { Group }
import ./least_squares { Range }
import ./loot { Changes, Loot }
import ./network { Network }
import ./pins { Pin, Setting }

// Limits count the solver's work and not time, so that every machine finds the same weights. A
// large group gets more, in proportion to what one pass over its levers takes.
pub table Patience | starts: Int | work: Int  | passes: Int | work_to_improve: Int {
  thorough         | 4           | 12_000_000 | 12          | 150_000
  hasty            | 1           | 1_000_000  | 1           | 0
}

const max_work_of_a_pass = 20_000_000

// How many totals are compared for a lever, before the best of them is pursued.
const batch_size = 4

// How many totals a lever may go through. It starts low, and grows while nothing has been found.
const first_width = 12
const max_width = 512
const max_rounds = 12

// Any more levers than this are pinned in bulk.
const max_careful_levers = 160

// A pin that adds no more drift than this is taken without a look at the others.
const slight_drift = negligible_drift / 3.0

// A shift any smaller is the floats' rounding, so its failure says nothing about either direction.
const least_shift = 1e-14

// Which lever is pinned next. No one order suits every game.
type Order = inner_first | locks_first | coarsest_first

data Attempt {
  order: Order = :inner_first,
  width: Int = first_width,
  work_limit: Int = 0,
  dead_ends: List<Size> = [],  // Each lever that had no workable total.
  is_exhaustive: Bool = true,  // Nothing was left untried, so no other attempt can do better.
}

type Search {
  loot: read Loot,
  group: read Group,
  network: read Network,
  fitter: Fitter,
  patience: Patience,
  attempt: Attempt = Attempt {},
  troublemakers: List<Size> = [],  // Levers where earlier attempts got stuck, latest first.
  best: Changes? = none,
  // It's measured from the ideal, or the search would settle at the edges of the tolerances.
  best_drift: F64 = F64.infinity(),
  best_cost: F64 = F64.infinity(),
}

pub fn search(loot: Loot, group: Group) -> Changes? {
  var work = 0
  search_with(loot, group, :thorough, edit work)
}

pub fn search_with(loot: Loot, group: Group, patience: Patience, edit work: Int) -> Changes? {
  network = Network.of(loot, group)
  var state = Search { loot, group, network, fitter: Fitter(network, group.goals), patience }
  var rng = random.new(0), start = network.original_totals()

  // Fitting can get stuck, so it may be tried from other starts before giving up. Each scatters
  // the totals by a factor of about e^2, to get well away from the last.
  for _ in 0..patience.starts {
    if state.fitter.find_ideal(start) is some(ideal) {
      state.round(state.rough_in(ideal))
      break
    }

    start = network.original_totals().map(total => total * (2.0 * rng.normal()).exp())
  }

  work += state.fitter.work
  state.best
}

// Pins a huge group's inner levers in bulk, since a fit after each one would take too long.
fn Search.rough_in(edit self, take draft: Draft) -> Draft {
  if draft.free_count() <= max_careful_levers { return draft }
  if not draft.oversized.is_empty() { draft = @settle_oversized(draft) }

  var bulk = draft.totals.size / 2
  while bulk > 0 and draft.free_count() > max_careful_levers {
    bulk = min(bulk, draft.free_count() / 2)
    var pinned = copy draft
    while pinned.free_count() > draft.free_count() - bulk and @next_lever(pinned) is some(lever) {
      pin = pins.choices(@network, pinned, lever, first_width)
          .first_where(each => each is not :keep(_))
        else return draft
      pinned = pin.applied_to(pinned, @network)
    }

    if @fitter.refit(pinned) is some(fitted) { draft = fitted } else { bulk /= 2 }
  }

  draft
}

// Shrinks them all if it can, or else keeps them all.
fn Search.settle_oversized(edit self, take draft: Draft) -> Draft {
  if @fitter.refit(Draft { ..draft, oversized: [] }) is some(shrunk) { return shrunk }

  var kept = copy draft
  for node in draft.oversized { kept = Pin.keep(node).applied_to(kept, @network) }
  @fitter.refit(kept) else draft
}

// Makes the ideal whole. Each round tries every order, and the next is half as wide again.
fn Search.round(edit self, ideal: Draft) {
  one_pass = @work_of_a_pass(ideal)
  work_limit = @fitter.work + @patience.work + @patience.passes * one_pass
  var width = first_width
  for _ in 0..max_rounds {
    for order in Order.all {
      @attempt = Attempt {
        order,
        width,
        work_limit: min(@fitter.work + @allowance(one_pass), work_limit),
      }

      _ = @explore(ideal)
      if @attempt.is_exhaustive and not @should_stop() { return }
      @note_trouble()
    }

    if @best is not none or @fitter.work > work_limit { return }
    width = min(width * 3 / 2, max_width)
  }
}

// The work that the next attempt may do.
fn Search.allowance(self, one_pass: Int) -> Int {
  // A stuck attempt is better restarted than continued, so each gets just a tenth of the work. Two
  // passes more let even a large group reach its last lever, with some backtracking.
  if @best is none { return @patience.work / 10 + 2 * one_pass }

  // Better weights are only worth a look if the first came easily, within a third of the work.
  if @patience is :hasty or @fitter.work > @patience.work / 3 { return 0 }

  @patience.work_to_improve + one_pass
}

// A rough guess, from the work of one fit that has nothing to make up for. It reckons on a batch of
// fits for each lever, each of them three times that long.
fn Search.work_of_a_pass(edit self, ideal: Draft) -> Int {
  before = @fitter.work
  _ = @fitter.refit(ideal)
  min((@fitter.work - before) * 3 * batch_size * ideal.free_count(), max_work_of_a_pass)
}

fn Search.note_trouble(edit self) {
  ends = @attempt.dead_ends
  worst = ends.max_by(lever => ends.count(each => each == lever)) else return
  @troublemakers.retain(lever => lever != worst)
  @troublemakers.insert(0, worst)
}

fn Search.should_stop(self) -> Bool {
  @fitter.work >= @attempt.work_limit
    or @attempt.dead_ends.size > 2 * @attempt.width
    or @best_drift <= negligible_drift
}

// The nodes whose pins may be why nothing better was found. Other pins needn't be tried again.
type Suspects = Set<Size>

fn Search.all_nodes(self) -> Suspects { Set.of(List.filled_by(@network.nodes.size, at => at)) }

fn Search.explore(edit self, draft: Draft) -> Suspects {
  if @should_stop()
      or (@best is not none and @fitter.rounding_drift(draft) > @best_drift - slight_drift) {
    return @all_nodes()
  }

  lever = @next_lever(draft) else {
    @consider(draft)
    return @all_nodes()
  }

  node = @network.levers[lever].node
  var fork = Fork {
    node,
    pins: pins.choices(@network, draft, lever, @attempt.width).reversed(),
    suspects: Set.of([node]),
  }

  // Most ways to scale a table come to the same thing.
  var tries_left = if @network.can_scale(node) { @attempt.width / 4 } else { @attempt.width }
  while tries_left > 0 and @next_draft(draft, edit fork) is some(next) {
    below = @explore(next)
    if not below.has(node) { return below }
    fork.suspects.add_all(below)
    tries_left -= 1
  }

  if tries_left == 0 or @network.can_scale(node) { @attempt.is_exhaustive = false }
  if fork.is_dead_end and not @should_stop() { @attempt.dead_ends.push(lever) }
  fork.suspects
}

// The ways to go on from one draft.
data Fork {
  node: Size,
  pins: List<Pin>,  // Those that are yet to be fitted, best last.
  costly: List<(F64, Draft)> = [],  // Those that have been fitted and put off, with their costs.
  shifts: Range = Range { low: -F64.infinity(), high: F64.infinity() },  // Any other would fail.
  suspects: Suspects,
  is_dead_end: Bool = true,
}

fn Search.next_draft(edit self, draft: Draft, edit fork: Fork) -> Draft? {
  if @should_stop() { return none }

  // Fits stop a little short of the best, so a large drift is only known to about 0.1%.
  allowed_drift = max(@fitter.rounding_drift(draft) * 1.001, 2.0 * slight_drift).hypot(slight_drift)
  while fork.costly.size < batch_size and fork.pins.pop() is some(pin) {
    var fitted = @fit(pin, draft, edit fork) else continue

    // Beside a lock, the old weights may be far from the ideal, and yet cost no drift.
    keeps_locked_table = pin is :keep(_) and not @network.can_scale(fork.node)
    if keeps_locked_table and @fitter.rounding_drift(fitted) > allowed_drift {
      fitted = @fitter.refit_from_afar(fitted) else fitted
    }

    drift = @fitter.rounding_drift(fitted)
    if drift <= allowed_drift { return fitted }

    digits = @network.node_total(fork.node, fitted.totals).log10()
    fork.costly.push((drift + digits * digit_price(allowed_drift), fitted))
  }

  fork.costly.remove(try fork.costly.find_min_by(each => each.0)).1
}

fn Search.fit(edit self, pin: Pin, draft: Draft, edit fork: Fork) -> Draft? {
  shift = if pin is :set(setting) { setting.shift(draft) } else { 0.0 }
  if not fork.shifts.low < shift < fork.shifts.high { return none }

  pinned = pin.applied_to(copy draft, @network)
  is_leap = pin is :set(Setting { is_leap: true, .. })
  refitted = if is_leap { @fitter.refit_from_afar(pinned) } else { @fitter.refit(pinned) }
  if refitted is some(fitted) {
    fork.is_dead_end = false
    return fitted
  }

  for goal in @fitter.unmet { fork.suspects.extend(@network.nodes_of[goal]) }

  // A longer shift would fail too, unless the fault was to scale the table past the cap.
  is_overscaled = @network.can_scale(fork.node)
    and @network.node_total(fork.node, pinned.totals) > @network.max_total
  if shift.abs() > least_shift and not is_overscaled {
    if shift < 0.0 { fork.shifts.low = shift } else { fork.shifts.high = shift }
  }

  none
}

fn Search.next_lever(self, draft: Draft) -> Size? {
  network = @network
  if draft.oversized.last() is some(node) { return network.levers_of[node][0] }
  if @troublemakers.first_where(lever => draft.is_free[lever]) is some(lever) { return lever }

  // A table's lightest lever goes first, since the others have to make up for its coarse steps.
  free = List.filled_by(draft.totals.size, at => Size(at)).filter(at => draft.is_free[at])
  lightest = try free.min_by(at => {
    node = network.levers[at].node
    is_fine = network.can_scale(node)
    match @attempt.order {
      :inner_first => (false, -node, draft.totals[at])
      :locks_first => (is_fine, -node, draft.totals[at])
      :coarsest_first => (is_fine, if is_fine { -node } else { 0 }, draft.totals[at])
    }
  })

  // One that may have to leap goes before even that.
  in_table = network.levers_of[network.levers[lightest].node]
  in_table.first_where(at => draft.is_free[at] and pins.is_uneven(network, draft, at)) else lightest
}

// The drift that one more digit in a table has to save. It's more where much is forced anyway.
fn digit_price(drift: F64) -> F64 { slight_drift + drift / 200.0 }

fn Search.consider(edit self, draft: Draft) {
  drift = @fitter.rounding_drift(draft)
  var cost = drift
  for node in 0..@network.nodes.size {
    cost += digit_price(drift) * @network.node_total(node, draft.totals).log10()
  }

  if cost >= @best_cost { return }

  changes = @network.changes_for(draft.totals)
  if @group.judge(@loot, changes) is not :solved { return }

  @best = changes
  @best_drift = drift
  @best_cost = cost
  @attempt.work_limit = min(@attempt.work_limit, @fitter.work + @patience.work_to_improve)
}
