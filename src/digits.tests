// How long the weights are after a retune of Egg in T0, on drawn games with no locks.

import big { Nat }
import ./fraction { Fraction, ratio, whole }
import ./samples { PerMille, Sketch, egg_goal, loot_of, set_request }
import ./tuner

// The smallest whole numbers that are in these proportions.
fn lowest_terms(shares: [Fraction]) -> List<Nat> {
  var scale = whole(1).over(shares[0])
  for share in shares {
    scale = scale.times(Fraction(share.times(scale).bottom, whole(1).top))
  }

  shares.map(share => share.times(scale).top)
}

// Every way to win an Egg gains by one factor, and every way not to by another.
fn exact_weights(sketch: Sketch, at: Int, wanted: Fraction) -> List<Nat> {
  odds = sketch.odds(0, "Egg")
  lowest_terms(sketch.tables[at].map(row => {
    wins = sketch.egg_odds(at, row).times(wanted).over(odds)
    losses =
      sketch.egg_odds(at, row).complement().times(wanted.complement()).over(odds.complement())
    wins.plus(losses).times(whole(row.weight))
  }))
}

fn most_digits(tables: [List<Nat>]) -> Int {
  tables.flat_map(weights => weights.map(weight => weight.decimal().size)).max() else 0
}

fn check_digits(sketch: Sketch, wanted: Fraction) {
  odds = sketch.odds(0, "Egg")
  goal = egg_goal(wanted)
  if odds == whole(0) or odds == whole(1) or goal.accepts(odds) { return }

  after = tuner.retune(loot_of(sketch.text()), set_request(goal)).after
  on_routes =
    [0, 1, 2, 3].filter(at => sketch.leads_to(0, at) and not sketch.odds(at, "Egg").is_zero())
  weights = on_routes.map(at => after.tables[at].entries.map(entry => whole(entry.weight)))
  exact = on_routes.map(at => exact_weights(sketch, at, wanted))
  digits = most_digits(weights.map(table => table.map(weight => weight.top)))

  // It settles for rounded weights only if they're shorter than the exact ones.
  if weights.map(table => lowest_terms(table)) != exact { expect digits < most_digits(exact) }

  // One part in a thousand takes four digits in a table's lightest entry. Of the weights that are
  // that close, it picks the least changed and not the shortest, which can cost one more.
  expect digits <= most_digits(exact.map(table => with_lightest_at(99_999, table)))
}

fn with_lightest_at(weight: Int, table: [Nat]) -> List<Nat> {
  lightest = table.min_by(each => each.to_integer().to_float() else F64.infinity())
    else panic("a table has entries")
  table.map(
    each => (each.mul(whole(weight).top).div_rem(lightest)
      else panic("weights are positive")).quotient
  )
}

test "weights are exact unless rounded ones are shorter, and are never scaled up for nothing" (
  sketch: Sketch,
  per_mille: PerMille,
) {
  check_digits(sketch.without_locks(), ratio(per_mille, 1000))
}

test "the least changed weights cost at most one digit more than the shortest" {
  check_digits(
    Sketch {
      tables: [
        rows([(1, 77), (2, 19), (4, 21), (4, 72)]),
        rows([(4, 1)]),
        rows([(3, 12), (1, 108)]),
        rows([(1, 200), (1, 110), (0, 5), (0, 5)]),
      ],
    },
    ratio(1, 185),
  )
}

fn rows(drops: [(samples.Drop, samples.SmallWeight)]) -> samples.Rows {
  drops.map(((drop, weight)) => samples.Row { drop, weight, is_locked: false })
}

// Exact weights are most often short when the odds are simple.
test "for simple odds, weights are exact unless rounded ones are shorter" (
  sketch: Sketch,
  one_in: samples.SmallWeight,
) {
  check_digits(sketch.without_locks(), ratio(1, one_in + 1))
}
