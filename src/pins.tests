import ./samples { network_of }

// Pins the levers of a chest's one table to their best choices, apart from keeping its old weights.
fn rounded(entries: Str, totals: [F64], max_total: F64 = 1e9) -> List<F64> {
  network = Network { ..network_of("[chest Box]\ntarget Egg: 1/1009\n{entries}"), max_total }
  var draft = Draft { totals, is_free: totals.map(_ => true) }
  while draft.is_free.find(true) is some(lever) {
    best = choices(network, draft, lever, 2).filter(pin => pin is :set(_))[0]
    draft = best.applied_to(draft, network)
  }

  draft.totals
}

test "beside a lock, a lever takes the nearest total that's at least 1 for each entry" {
  entries = "Egg = 1\nCoins = 9 locked\nGems = 1\nHat = 1"
  expect rounded(entries, [2.6, 7.4]) == [3.0, 7.0]
  expect rounded(entries, [0.4, 1.2]) == [1.0, 2.0]
}

test "a table with no lock gets the shortest weights that are near enough" {
  expect rounded("Egg = 1\nCoins = 2\nGems = 1", [0.4, 1.8]) == [2.0, 9.0]
  expect rounded("Egg = 1\nCoins = 1", [1.0, 3.14159]) == [7.0, 22.0]
  expect rounded("Egg = 1\nCoins = 1", [1e-8, 1.0]) == [1.0, 1e8]
}

test "exact weights win if they're no longer" {
  expect rounded("Egg = 1\nCoins = 1", [0.37, 0.63]) == [37.0, 63.0]
}

test "a table is scaled down to fit under the cap" {
  expect rounded("Egg = 1\nCoins = 7001\nGems = 2999", [1.0, 10.0], max_total: 20.0) == [1.0, 10.0]
}
