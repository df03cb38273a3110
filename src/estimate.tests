import ./samples { Sketch, loot_of }

test "the estimate agrees with the exact odds" (sketch: Sketch) {
  routes = Routes.find(loot_of(sketch.text()), 0, samples.egg) else return
  weights = original_weights(routes)
  exact = sketch.odds(0, "Egg").to_float()
  expect (chances(routes, weights)[0] - exact).abs() < 1e-12
  others = other_odds(routes, weights)
  expect (others.free.sum() + others.fixed.sum() + exact - 1.0).abs() < 1e-12
}

fn free_drift(before: [F64], after: [F64]) -> F64 {
  drift(OtherOdds { free: before }, OtherOdds { free: after })
}

test "drift ignores a common factor, and counts rare entries like common ones" {
  expect free_drift([], []) == 0.0
  expect free_drift([0.5, 0.25], [0.25, 0.125]) == 0.0
  expect (free_drift([0.4, 0.001], [0.4, 0.002]) - free_drift([0.4, 0.001], [0.8, 0.001])).abs()
    < 1e-12
  expect free_drift([0.4, 0.001], [0.4, 0.00101]) > negligible_drift
}

test "a fixed entry that moves counts as drift, and gives the free ones no reason to follow" {
  before = OtherOdds { free: [0.3, 0.6], fixed: [0.05] }
  together = drift(before, OtherOdds { free: [0.33, 0.66], fixed: [0.005] })
  expect together > negligible_drift
  expect drift(before, OtherOdds { free: [0.11, 0.88], fixed: [0.005] }) > together
}
