import ./samples { Sketch, loot_of }

test "the estimate agrees with the exact odds" (sketch: Sketch) {
  routes = Routes.find(loot_of(sketch.text()), 0, "Egg") else return
  weights = original_weights(routes)
  exact = sketch.odds(0, "Egg").to_float()
  expect (chances(routes, weights)[0] - exact).abs() < 1e-12
  expect (other_odds(routes, weights).sum() + exact - 1.0).abs() < 1e-12
}

test "drift ignores a common factor, and counts rare entries like common ones" {
  expect drift([], []) == 0.0
  expect drift([0.5, 0.25], [0.25, 0.125]) == 0.0
  expect (drift([0.4, 0.001], [0.4, 0.002]) - drift([0.4, 0.001], [0.8, 0.001])).abs() < 1e-12
  expect drift([0.4, 0.001], [0.4, 0.00101]) > negligible_drift
}
