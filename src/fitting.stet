// Fits a group's free levers to all of its goals, as if their totals needn't be whole.

import ./flows { Quantity }
import ./fraction { Fraction, ratio, whole }
import ./goals { Goal }
import ./least_squares { Effort, Range, Wish, exactly }
import ./linear { Slope }
import ./network { Network }
import ./percent

// Importances are on a scale where keeping one entry in proportion counts 1. Their order of
// magnitude is what matters, but a change to any number here can change the weights chosen.

// Goals and limits count for more than 1. Even strict ones give way a little, which `land` mends.
const lax = 1e1
const firm = 1e3
const strict = 1e5

// A full fit goes in stages. A lax one takes long steps, and leaves the next little way to go.
const lax_to_strict = [lax, firm, strict]

// This needs a second stage too, since only later ones suit their inertia to the drift.
const strict_throughout = [strict, strict]

// The pull toward the middle of a tolerance, which is so weak that it only breaks ties.
const centering = 1e-4

// A refit pulls harder, toward the ideal's odds, or each pin could walk them nearer to an edge.
const refit_centering = 0.02

// The pull that keeps a lever where it was. The least still holds one that nothing else pulls on.
const usual_inertia = 1e-3
const least_inertia = 1e-8

// Whole weights are judged against a full fit, so that goes on while it gains anything much.
const full_effort = Effort { max_steps: 60, least_gain: 1e-7 }

// A refit follows every pin that's tried, and starts near its answer, so it's kept short.
const refit_effort = Effort { max_steps: 6, least_gain: 0.02 }

// A landing that works gains a lot at each step, so slow gains are taken for goals out of reach.
const landing_effort = Effort { max_steps: 50, least_gain: 1e-3 }

// A miss this small, in log odds, is only the floats' rounding. A cost is a sum of squared misses.
const float_noise = 1e-13
const float_noise_squared = 1e-26

// Fits aim at this part of a tolerance, and leave the rest for making the weights whole.
const safe_part = ratio(4, 5)

// How far a lever may go just to center the odds, as a logarithm.
const max_shift_to_center = 0.2

pub data Draft {
  totals: List<F64>,
  is_free: List<Bool>,         // Any other lever has been pinned to a whole total.
  oversized: List<Size> = [],  // Nodes that began over the cap, and may yet be left as they are.
}

pub fn Draft.free_count(self) -> Int { @is_free.count(is_free => is_free) }

pub type Fitter {
  network: read Network,
  bands: List<Band>,
  original: Baseline,
  ideal: Baseline,
  pub readonly work: Int = 0,
  pub readonly unmet: List<Size> = [],  // The goals that stood in the way, if the last fit failed.
}

// A goal in log odds. Only a tolerance that's wider than the default leaves `ideal` any room.
data Band { middle: F64, ideal: Range, safe: Range, accepted: Range }

// Proportions to measure drift from.
data Baseline { totals: List<F64>, zones: List<List<Quantity>>, log_odds: List<F64> }

pub fn Fitter.new(network: Network, goals: [Goal]) -> Fitter {
  original = Baseline(network, network.original_totals())
  bands = List.filled_by(goals.size, at => Band(goals[at], original.log_odds[at]))
  Fitter { network, bands, original, ideal: original }
}

fn Baseline.new(network: Network, totals: [F64]) -> Baseline {
  is_free = totals.map(_ => false)
  Baseline {
    totals,
    zones: network.zones.map(zone => zone.flow.log_chances(totals, is_free)),
    log_odds: List.filled_by(network.goals.size, at => network.log_odds(at, totals, is_free).value),
  }
}

fn Band.new(goal: Goal, now: F64) -> Band {
  usual = percent.default_tolerance(goal.odds)
  spare = if usual.is_below(goal.tolerance) { goal.tolerance.distance_to(usual) } else { whole(0) }
  accepted = around(goal.odds, goal.tolerance)

  // A goal that's met has no reason to move.
  middle = if accepted.excess(now).abs() < float_noise {
    now.clamp(accepted.low, accepted.high)
  } else {
    log_odds(goal.odds)
  }

  Band {
    middle,
    ideal: around(goal.odds, spare).including(middle),
    safe: around(goal.odds, goal.tolerance.times(safe_part)).including(middle),
    accepted,
  }
}

fn around(odds: Fraction, margin: Fraction) -> Range {
  Range {
    low: if margin.is_below(odds) { log_odds(odds.distance_to(margin)) } else { -F64.infinity() },
    high: if margin.is_below(odds.complement()) {
      log_odds(odds.plus(margin))
    } else {
      F64.infinity()
    },
  }
}

fn log_odds(odds: Fraction) -> F64 { odds.over(odds.complement()).to_float().ln() }

// The totals with the least drift that meet every goal, or none if it finds no way there from
// `start`. Later fits stay as near to these as they can.
pub fn Fitter.find_ideal(edit self, start: [F64]) -> Draft? {
  draft = Draft {
    totals: start,
    is_free: start.map(_ => true),
    oversized: @network.oversized_nodes(),
  }

  // Goals that are strict from the start only allow short steps. But lax ones can let a weight sink
  // so low that no slope leads back.
  gradual = @approach(draft)
  found = @land(gradual) else {
    landed = try @land(draft)
    evened = @lessen_drift(copy landed, strict_throughout, band => band.safe)
    @land(evened) else landed
  }

  @ideal = Baseline(@network, found.totals)
  found
}

// The middles of the tolerances can all but contradict each other, as 33.33% and 66.67% do beside a
// third prize. So it aims at them only if that takes about the same weights as the tolerances do.
fn Fitter.approach(edit self, start: Draft) -> Draft {
  centered = @lessen_drift(copy start, lax_to_strict, band => band.ideal)
  lenient = @lessen_drift(copy start, lax_to_strict, band => band.safe)
  is_alike = every at, total in centered.totals {
    (total / lenient.totals[at]).ln().abs() <= max_shift_to_center
  }

  if is_alike { centered } else { lenient }
}

fn Fitter.lessen_drift(
  edit self,
  take draft: Draft,
  strictnesses: [F64],
  aim: fn(Band) -> Range,
) -> Draft {
  for stage, strictness in strictnesses {
    // Drift that's forced can often be cut a little by enormous weights, and that isn't worth it.
    inertia = least_inertia + usual_inertia * if stage == 0 { 1.0 } else { @drift(draft) }
    draft = @minimize(draft, full_effort, (fitter, trial) => {
      var wishes = fitter.proportions(trial, fitter.original)
      wishes.append(fitter.limits(trial, strictness))
      for at, band in fitter.bands {
        odds = fitter.network.log_odds(at, trial.totals, trial.is_free)
        wishes.extend([
          goal_wish(odds, aim(band), strictness),
          goal_wish(odds, exactly(band.middle), centering),
        ])
      }

      wishes + staying_near(fitter.original.totals, trial, inertia)
    })
  }

  draft
}

// Has the free levers make up for those that are pinned, or returns none if they can't.
pub fn Fitter.refit(edit self, draft: Draft) -> Draft? {
  landed = try @land(draft)
  settled = @minimize(landed, refit_effort, (fitter, trial) => {
    var wishes = fitter.proportions(trial, fitter.ideal)
    wishes.append(fitter.limits(trial, firm))
    for at, band in fitter.bands {
      odds = fitter.network.log_odds(at, trial.totals, trial.is_free)
      wishes.extend([
        goal_wish(odds, band.safe, firm),
        goal_wish(odds, exactly(fitter.ideal.log_odds[at]), refit_centering),
      ])
    }

    wishes + staying_near(draft.totals, trial, usual_inertia)
  })

  @land(settled) else landed
}

// A refit only takes a few short steps, so it can stop well short if a lever was pinned far away.
pub fn Fitter.refit_from_afar(edit self, draft: Draft) -> Draft? {
  @refit(@lessen_drift(copy draft, lax_to_strict, band => band.safe))
}

// Moves the free levers just far enough to meet every goal and limit. This errs toward yes, so that
// rounding can't hide an exact hit from the exact check.
fn Fitter.land(edit self, draft: Draft) -> Draft? {
  landed = @minimize(draft, landing_effort, (fitter, trial) => fitter.needs(trial))
  needs = @needs(landed)
  if least_squares.cost(needs) <= float_noise_squared { return landed }

  @unmet = List
    .filled_by(@bands.size, at => Size(at))
    .filter(at => needs[at].range.excess(needs[at].value).abs() > float_noise)
  none
}

// The solver gets one more variable for each zone, for what all of its entries gain alike.
fn Fitter.minimize(
  edit self,
  take draft: Draft,
  effort: Effort,
  wishes_of: fn(Fitter, Draft) -> List<Wish>,
) -> Draft {
  start = draft.totals + List.filled(@network.zones.size, 1.0)
  var work = 0
  best = least_squares.minimize(start, effort, edit work, totals => wishes_of(self, Draft {
    ..draft,
    totals,
  }))

  @work += work
  Draft { ..draft, totals: best[..draft.totals.size] }
}

// The goals come first.
fn Fitter.needs(self, draft: Draft) -> List<Wish> {
  var wishes = List<Wish>()
  for at, band in @bands {
    wishes.push(goal_wish(@network.log_odds(at, draft.totals, draft.is_free), band.accepted, 1.0))
  }

  wishes + @limits(draft, 1.0)
}

// A goal is dominant if it counts for at least as much as an entry's proportion.
fn goal_wish(odds: Quantity, range: Range, importance: F64) -> Wish {
  Wish { value: odds.value, slopes: odds.slopes, range, importance, is_dominant: importance >= 1.0 }
}

fn lever_wish(draft: Draft, lever: Size, range: Range, importance: F64) -> Wish {
  slopes: List<Slope> = if draft.is_free[lever] {
    [Slope { variable: lever, value: 1.0 }]
  } else {
    []
  }

  Wish { value: draft.totals[lever].ln(), slopes, range, importance }
}

fn staying_near(totals: [F64], draft: Draft, importance: F64) -> List<Wish> {
  var wishes = List<Wish>()
  for at, total in totals {
    if draft.is_free[at] {
      wishes.push(lever_wish(draft, at, exactly(total.ln()), importance))
    }
  }

  wishes
}

// Every weight is at least 1, and no table is over the cap.
fn Fitter.limits(self, draft: Draft, importance: F64) -> List<Wish> {
  network = @network
  var wishes = List<Wish>()
  for at, levers in network.levers_of {
    free = levers.filter(lever => draft.is_free[lever])
    if free.is_empty() { continue }

    is_begun = free.size < levers.size
    is_exempt = draft.oversized.has(at)
    total = network.node_total(at, draft.totals)
    log_total = Quantity {
      value: total.ln(),
      slopes: free.map(variable => Slope { variable, value: draft.totals[variable] / total }),
    }

    for lever in free {
      least = F64(network.levers[lever].members.size)
      if not network.can_scale(at) {
        wishes.push(
          lever_wish(draft, lever, Range { low: least.ln(), high: F64.infinity() }, importance)
        )
      } else if not is_exempt {
        // It has to be at least 1 once the table is scaled up to the cap.
        own = Quantity {
          value: draft.totals[lever].ln(),
          slopes: [Slope { variable: lever, value: 1.0 }],
        }

        wishes.push(at_most(log_total.minus(own), network.max_total / least, importance))
      }
    }

    if is_begun or not (is_exempt or network.can_scale(at)) {
      wishes.push(at_most(log_total, network.max_total, importance))
    }
  }

  wishes
}

fn at_most(take logarithm: Quantity, limit: F64, importance: F64) -> Wish {
  Wish {
    value: logarithm.value,
    slopes: logarithm.slopes,
    range: Range { low: -F64.infinity(), high: limit.ln() },
    importance,
  }
}

// In each zone, every entry gains on the baseline by the same factor.
fn Fitter.proportions(self, draft: Draft, baseline: Baseline) -> List<Wish> {
  network = @network
  var wishes = List<Wish>()
  for at, zone in network.zones {
    var gains = zone.flow.log_chances(draft.totals, draft.is_free), sum = 0.0
    for outlet, was in baseline.zones[at] {
      gains[outlet].value -= was.value
      gains[outlet].slopes.push(Slope { variable: network.levers.size + at, value: -1.0 })
      sum += gains[outlet].value * zone.entry_counts[outlet]
    }

    range = exactly(sum / zone.entry_counts.sum())
    for outlet, gain in take gains {
      wishes.push(Wish {
        value: gain.value,
        slopes: gain.slopes,
        range,
        importance: zone.entry_counts[outlet],
      })
    }
  }

  // Entries that share an outlet drift apart if only some of them are locked.
  for at, lever in network.levers {
    if lever.lead.is_on_route() { continue }
    locked = F64(
      network.nodes[lever.node].slots.count(slot => slot.is_fixed and not slot.lead.is_on_route())
    )
    free = F64(lever.members.size)
    if locked > 0.0 {
      wishes.push(
        lever_wish(draft, at, exactly(baseline.totals[at].ln()), free * locked / (free + locked))
      )
    }
  }

  wishes
}

// How far the other entries are from being in proportion, on the scale of `estimate.drift`.
pub fn Fitter.drift(self, draft: Draft) -> F64 { @drift_from(draft, @original) }

// The part of the drift that's down to whole weights.
pub fn Fitter.rounding_drift(self, draft: Draft) -> F64 { @drift_from(draft, @ideal) }

fn Fitter.drift_from(self, draft: Draft, baseline: Baseline) -> F64 {
  pinned = Draft { totals: draft.totals, is_free: draft.is_free.map(_ => false) }
  var sum = least_squares.cost(@proportions(pinned, baseline))
  for at, lever in @network.levers {
    if not draft.is_free[at] { sum += lever.unevenness(draft.totals[at]).powi(2) }
  }

  sum.sqrt()
}
