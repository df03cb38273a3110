import ./samples { group_of, loot_of }

// Each lever's share of its table at the ideal, and the drift there.
fn ideal_of(text: Str) -> (Text, F64)? {
  loot = loot_of(text)
  group = group_of(loot)
  network = Network.of(loot, group)
  var fitter = Fitter(network, group.goals)
  ideal = try fitter.find_ideal(network.original_totals())
  shares = List.filled_by(
    ideal.totals.size,
    at => ideal.totals[at] / network.node_total(network.levers[at].node, ideal.totals),
  )
  (shares.map(share => share.to_fixed(3)).join(" "), fitter.drift(ideal))
}

const gold = "[table Rare]\nEgg = 1\nSword = 9\n[chest Gold]\n-> Rare = 5\nCoins = 95\n"

test "meets a tier's odds and a prize's inside it" {
  expect ideal_of(gold + "target -> Rare: 10%\ntarget Egg: 2%")?.0 == "0.100 0.900 0.200 0.800"
}

test "changes the way to a prize as well as the prize, so that nothing else drifts" {
  (shares, drift) = ideal_of(gold + "target Egg: 50.25%") else panic("nothing is locked")
  expect shares == "0.525 0.475 0.957 0.043" and drift < 1e-5
}

test "uses a wide tolerance if that saves drift" {
  (_, drift) =
    ideal_of(gold + "target Egg: 2%\ntarget -> Rare: 10% within 5%") else panic("nothing is locked")
  expect drift < 1e-3
}

test "finds nothing if the goals contradict each other, a lock or the cap" {
  targets = each(
    "target -> Rare: 10%\ntarget Egg: 11%",
    "Gems = 1 locked\ntarget Gems: 40%",
    "target Coins: 1/3000000000",
    "target Coins: 1/1{"0".repeat(400)}",
  )
  expect ideal_of(gold + targets) is none
}
