// How well a retune of Egg in T0 keeps the other entries in proportion, on drawn games.

import big { Nat }
import random
import ./cap
import ./fraction { Fraction, ratio, whole }
import ./loot { Loot }
import ./percent
import ./refusals { Refusal }
import ./samples { PerMille, Row, Sketch, allowed_drift, egg_goal, loot_of, set_request }
import ./tuner

const no_cap = Nat.from_u64(2).pow(100)

fn retuned(
  text: Str,
  odds: Fraction,
  strictness: Int = 1,
  max_total: Nat = cap.default_max_total,
) -> Loot {
  tolerance = percent.default_tolerance(odds).over(whole(strictness))
  goal = egg_goal(odds, tolerance)
  tuner.retune(loot_of(text), set_request(goal, max_total)).after
}

fn text_of(sketch: Sketch, protects_t2: Bool) -> Text {
  if protects_t2 {
    sketch.text().replace("[chest T2]", "[chest T2] protected")
  } else {
    sketch.text()
  }
}

fn can_retune(sketch: Sketch) -> Bool {
  sketch.odds(0, "Egg") != whole(0) and sketch.odds(0, "Egg") != whole(1)
}

// The chance that opening T0 picks this row of the table `at`, if the tables have `loot`'s weights.
fn pick_chance(sketch: Sketch, loot: Loot, at: Int, row: Int) -> F64 {
  var arrival = if at == 0 { 1.0 } else { 0.0 }
  for parent in 0..at {
    for arrow, each in sketch.tables[parent] {
      if each.child(parent) == at { arrival += pick_chance(sketch, loot, parent, arrow) }
    }
  }

  entries = loot.tables[at].entries
  arrival * F64(entries[row].weight) / entries.sum(entry => F64(entry.weight))
}

// It's 0 if the entries that never give an Egg have all changed by one factor, and about 0.01 if
// one has gained 1% on the rest.
fn drift(sketch: Sketch, after: Loot) -> F64 { drift_among(sketch, after, (_, _) => true) }

// The same, for just the entries that a retune may change.
fn free_drift(sketch: Sketch, after: Loot) -> F64 {
  is_protected = after.tables[2].kind is :protected_chest
  drift_among(sketch, after, (at, row) => {
    not row.is_locked and not (is_protected and sketch.leads_to(2, at))
  })
}

fn drift_among(sketch: Sketch, after: Loot, is_counted: fn(Int, Row) -> Bool) -> F64 {
  before = loot_of(sketch.text())
  var gains = List<F64>()
  for at, rows in sketch.tables {
    if not sketch.leads_to(0, at) or sketch.odds(at, "Egg") == whole(0) { continue }
    for row, each in rows {
      if sketch.egg_odds(at, each) != whole(0) or not is_counted(at, each) { continue }
      gains.push((pick_chance(sketch, after, at, row) / pick_chance(sketch, before, at, row)).ln())
    }
  }

  mean = gains.sum() / F64(gains.size)
  gains.sum(gain => (gain - mean).powi(2)).sqrt()
}

test "the measure of drift notices one entry that gains on another" {
  rows: samples.Rows = [0, 4, 5].map(drop => Row { drop, weight: 100, is_locked: false })
  sketch = Sketch { tables: [rows, rows, rows, rows] }
  expect drift(sketch, loot_of(sketch.text().replace("Egg = 100", "Egg = 7"))) < 1e-12
  expect drift(sketch, loot_of(sketch.text().replace("Gems = 100", "Gems = 101"))) > allowed_drift
}

test "one lock in each table costs no proportion, if the weights are large enough to adjust" (
  drawn: Sketch,
  per_mille: PerMille,
) {
  if not can_retune(drawn) { return }

  var sketch = drawn.without_locks()
  for at, rows in drawn.tables {
    sketch.tables[at][rows.find_where(row => row.is_locked) else 0].is_locked = true
  }

  large = sketch.text().replace(" locked", "000000000 locked").lines().map(line => {
    if line.starts_with("[") or line.ends_with("locked") { "{line}" } else { "{line}000000000" }
  })

  expect drift(sketch, retuned(large.join("\n"), ratio(per_mille, 1000), max_total: no_cap))
    < allowed_drift
}

test "around a protected chest, odds in reach are met and the free tables stay in proportion" (
  drawn: Sketch,
  per_mille: PerMille,
) {
  sketch = drawn.without_locks()
  if not can_retune(sketch) { return }

  // The free tables can mix their prizes and the held tables in any way, and do nothing more.
  free = [0, 1, 3].filter(at => sketch.leads_to(0, at) and not sketch.leads_to(2, at))
  var ingredients = List<Fraction>()
  for at in free {
    for row in sketch.tables[at] {
      if row.child(at) is some(child) and free.has(child) { continue }
      ingredients.push(sketch.egg_odds(at, row))
    }
  }

  odds = ratio(per_mille, 1000)
  is_in_reach =
    ingredients.any(each => each.is_below(odds)) and ingredients.any(each => odds.is_below(each))
  strictness = each(1, 100)
  after = retuned(text_of(sketch, protects_t2: true), odds, strictness) catch Refusal(_) {
    expect not is_in_reach
    return
  }

  // The held entries move with the prize, so they're closer at one end of the tolerance than at the
  // other. Weights that land there may give up that much among the free entries.
  width_of_tolerance = 0.01 / F64(strictness)
  if is_in_reach {
    expect free_drift(sketch, after) < allowed_drift + width_of_tolerance
  }
}

// The search isn't exhaustive, so this is a fixed sample that shows if it gets worse.
test "around locks, it keeps proportions as well as an edit by hand that gives the same odds" {
  set_time_limit(120s)
  is_protected = each(false, true)
  var rng = random.new(2)
  for _ in 0..100 {
    sketch = samples.random_sketch(edit rng)
    var by_hand = copy sketch
    for at, rows in sketch.tables {
      if is_protected and sketch.leads_to(2, at) { continue }
      for row, each in rows {
        if each.is_locked or sketch.egg_odds(at, each) == whole(0) { continue }
        by_hand.tables[at][row].weight = 1 + rng.below(60)
      }
    }

    if not can_retune(sketch) { continue }
    after = retuned(text_of(sketch, is_protected), by_hand.odds(0, "Egg"))
    edited = loot_of(text_of(by_hand, is_protected))

    // It may leave the fixed entries further out, but only to keep the free ones closer together.
    expect drift(sketch, after) < drift(sketch, edited) + allowed_drift
      or free_drift(sketch, after) < free_drift(sketch, edited) - allowed_drift
  }
}

// This too is a fixed sample, since it compares two searches.
test "if the chest has no lock and a prize of its own, exact odds cost next to no proportion" {
  set_time_limit(120s)
  var rng = random.new(3)
  for _ in 0..40 {
    var sketch = samples.random_sketch(edit rng)
    sketch.tables[0] = sketch.without_locks().tables[0]
    sketch.tables[0][0].drop = 4
    if not can_retune(sketch) { continue }

    // The chest's entries can make up for a miss of this size by moving about as much.
    odds = ratio(1 + rng.below(300), 1000)
    near = retuned(sketch.text(), odds, strictness: 100) catch Refusal(_) { continue }
    goal = egg_goal(odds, whole(0))
    exact = tuner.retune(loot_of(sketch.text()), set_request(goal, no_cap)).after
    expect drift(sketch, exact) < drift(sketch, near) + allowed_drift
      or free_drift(sketch, exact) < free_drift(sketch, near) - allowed_drift
  }
}
