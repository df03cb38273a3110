// The whole totals that are worth trying for a lever, given the fractional one that it has.

import ./fitting { Draft }
import ./network { Network }

// A table is scaled up until a lever is at least this near, as a part of its total.
const near_enough = 0.0015

// A lever that's this near is taken to be exact.
const exact_enough = 1e-6

// A larger factor only comes early if it cuts the last one's error to this part. A lever gets few
// tries, and settings that are barely nearer would use them up.
const clearly_nearer = 0.7

// Every factor up to this is tried, and only the most promising beyond it.
const small_factors = 64

pub type Pin =
  | keep(node: Size)    // The table has its old weights.
  | shrink(node: Size)  // The table is to be brought within the cap.
  | set(Setting)

// The lever's whole table is multiplied by `factor`, and then the lever gets `total`.
pub data Setting { lever: Size, total: F64, factor: F64 = 1.0, is_leap: Bool = false }

// How far it moves the lever against the rest of its table, as a logarithm.
pub fn Setting.shift(self, draft: Draft) -> F64 { (@total / (draft.totals[@lever] * @factor)).ln() }

pub fn Pin.applied_to(self, take draft: Draft, network: Network) -> Draft {
  match self {
    :keep(node) => {
      draft.oversized.retain(each => each != node)
      for lever in network.levers_of[node] {
        draft.totals[lever] = network.levers[lever].original_total
        draft.is_free[lever] = false
      }
    }
    :shrink(node) => draft.oversized.retain(each => each != node)
    :set(setting) => {
      for lever in network.levers_of[network.levers[setting.lever].node] {
        draft.totals[lever] *= setting.factor
      }

      draft.totals[setting.lever] = setting.total
      draft.is_free[setting.lever] = false
    }
  }

  draft
}

// The ways to pin a free lever, or to begin on its table, best first. A greater `width` adds worse
// ones.
pub fn choices(network: Network, draft: Draft, lever: Size, width: Int) -> List<Pin> {
  node = network.levers[lever].node
  if draft.oversized.has(node) { return [:keep(node), :shrink(node)] }

  free = network.levers_of[node].filter(at => draft.is_free[at])
  is_begun = free.size < network.levers_of[node].size
  settings = if not network.can_scale(node) {
    beside_a_lock(network, draft, lever, width)
  } else if is_begun {
    by_scaling(network, draft, lever, width)
  } else {
    units(network, draft, free)
  }

  var found = List<Pin>()
  if not is_begun { found.push(:keep(node)) }
  for setting in settings {
    if setting.is_within_limits(network, draft) { found.push(:set(setting)) }
  }

  found
}

fn Setting.is_within_limits(self, network: Network, draft: Draft) -> Bool {
  node = network.levers[@lever].node
  least_total = network.locked_totals[node] + network.levers_of[node].sum(at => {
    if at == @lever {
      @total
    } else if draft.is_free[at] {
      F64(network.levers[at].members.size)
    } else {
      draft.totals[at] * @factor
    }
  })

  @total >= F64(network.levers[@lever].members.size) and least_total <= network.max_total
}

// The totals on either side, nearest first. A light entry can't follow such small steps. So if the
// nearest total is uneven, the next choices are leaps to even ones, however far off those are.
fn beside_a_lock(network: Network, draft: Draft, lever: Size, width: Int) -> List<Setting> {
  wanted = draft.totals[lever]
  var totals = List<F64>()
  for distance in -width..=width { totals.push(wanted.round() + F64(distance)) }
  totals.sort_by(total => (total - wanted).abs())
  steps = totals.map(total => Setting { lever, total })
  if not is_uneven(network, draft, lever) { return steps }

  even = network.levers[lever].even_totals(wanted).filter(total => total != totals[0])
  leaps = even.map(total => Setting { lever, total, is_leap: true })
  steps[..1] + leaps + steps[1..].filter(step => not even.has(step.total))
}

// Whether it's beside a lock, and the nearest whole total would bend its entries out of proportion.
pub fn is_uneven(network: Network, draft: Draft, lever: Size) -> Bool {
  own = network.levers[lever]
  not network.can_scale(own.node) and own.unevenness(own.nearest(draft.totals[lever])) > near_enough
}

// A table with no lock starts as small as it can. Its entries that are on no route stay exactly in
// proportion if they're the unit, but another lever may be all that fits under the cap.
fn units(network: Network, draft: Draft, free: [Size]) -> List<Setting> {
  var found = List<Setting>()
  for is_on_route in [false, true] {
    alike = free.filter(at => network.levers[at].lead.is_on_route() == is_on_route)
    lever = alike.min_by(at => draft.totals[at]) else continue
    total = network.levers[lever].step
    found.push(Setting { lever, total, factor: total / draft.totals[lever] })
  }

  found
}

data Rounding { setting: Setting, error: F64, digits: Int }

// First come the shortest weights that are near enough, and then ever nearer ones. Exact ones go
// ahead of any that are no shorter. The rest follow, nearest first.
fn by_scaling(network: Network, draft: Draft, lever: Size, width: Int) -> List<Setting> {
  all_factors = factors(network, draft, lever, width)
  var near = List<Rounding>(), rest = List<Rounding>()

  // A goal that's at the edge of its tolerance may only allow one side. Just under a half
  // rounds down or up, and leaves alone a total that's whole but for the floats' noise.
  for side in [-0.499, 0.499] {
    var record = near_enough
    for factor in all_factors {
      rounding = Rounding(network, draft, Setting {
        lever,
        total: (draft.totals[lever] * factor + side).round(),
        factor,
      })

      if rounding.error < record {
        record = rounding.error * clearly_nearer
        near.push(rounding)
      } else {
        rest.push(rounding)
      }
    }
  }

  near.sort_by(each => (each.digits, each.error > exact_enough, each.setting.factor, each.error))
  rest.sort_by(each => each.error)

  // A multiple of an earlier setting has the same error, to a float's 15 digits, and nothing more
  // to offer.
  var seen = Set<Int>()
  (near + rest)
    .filter(each => seen.add((each.error * 1e15).round().to_int_clamped(0, Int.max_value())))
    .map(each => each.setting)
}

fn Rounding.new(network: Network, draft: Draft, setting: Setting) -> Rounding {
  lever = network.levers[setting.lever]
  var heaviest = 1.0
  for at in network.levers_of[lever.node] {
    heaviest = max(heaviest, (draft.totals[at] * setting.factor).round())
  }

  Rounding {
    setting,
    error: setting.shift(draft).abs() + lever.unevenness(setting.total),
    digits: heaviest.log10().to_int_clamped(0, Int.max_value() - 1) + 1,
  }
}

fn factors(network: Network, draft: Draft, lever: Size, width: Int) -> List<F64> {
  wanted = draft.totals[lever]
  largest =
    (network.max_total / network.node_total(network.levers[lever].node, draft.totals)).ceil()
  var found = List.filled_by(max(small_factors, width), at => F64(at + 1))
  found.extend(denominators(wanted) + denominators(wanted / network.levers[lever].step))
  found.extend([100.0, 1000.0, 10_000.0, largest - 1.0])
  found.retain(factor => 1.0 <= factor <= largest)
  found.sorted_by(factor => factor)
}

// The denominators of a number's continued fraction. Each makes it nearer to whole than any smaller
// factor does. They end where a float's digits do.
fn denominators(number: F64) -> List<F64> {
  var found = List<F64>(), before = 0.0, latest = 1.0, rest = number - number.floor()
  while latest < 1e16 {
    found.push(latest)
    quotient = 1.0 / rest
    (before, latest) = (latest, quotient.floor() * latest + before)
    rest = quotient - quotient.floor()
  }

  found
}
