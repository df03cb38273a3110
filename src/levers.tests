import ./samples { SmallWeight, egg_routes }

// Sets the lever of the entries other than Egg, and returns all the weights.
fn with_others_at(text: Str, wanted: F64) -> List<F64> {
  routes = egg_routes(text)
  lever = all(routes.nodes).last() else panic("there's a lever")
  var weights = estimate.original_weights(routes)
  lever.set(edit weights, lever.nearest(wanted))
  weights[0]
}

test "with no lock, the other entries stay exactly in proportion" {
  text = "[chest Box]\nEgg = 1\nCoins = 60\nGems = 40"
  expect with_others_at(text, 36.0) == [1.0, 21.0, 14.0]
  expect with_others_at(text, -5.0) == [1.0, 3.0, 2.0]
}

test "beside a lock, the other entries share any total, and each keeps at least 1" (
  first: SmallWeight,
  rest: List<SmallWeight>,
  wanted: u16,
) {
  text = "[chest Box]\nEgg = 7 locked\nCoins = {first}\n"
    + rest.map(weight => "Gems = {weight}\n").join("")
  weights = with_others_at(text, F64(wanted))
  expect weights[0] == 7.0
  expect weights.all(weight => weight >= 1.0 and weight == weight.round())
  expect weights[1..].sum() == F64(max(Int(wanted), rest.size + 1))
}

test "works out the weight that gives a chance" {
  mix = Mix { total: 8.0, chance: 0.25 }
  expect mix.weight_to_add(1.0, 0.5) == 4.0
  expect mix.with_added(4.0, 1.0) == Mix { total: 12.0, chance: 0.5 }
  expect mix.weight_to_add(0.0, 0.5) == -4.0
  expect mix.weight_to_add(0.4, 0.5) == F64.infinity()
  expect mix.weight_to_add(0.25, 0.5) == 0.0
  expect mix.weight_to_add(1.0, 0.25) == 0.0
}
