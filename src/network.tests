import ./percent
import ./samples { Sketch, network_of }

fn egg_network(sketch: Sketch) -> Network? {
  if not percent.is_uncertain(sketch.odds(0, "Egg")) { return none }
  network_of(sketch.text().replace("T0]", "T0]\ntarget Egg: 1/1009 within 0"))
}

test "a goal's flow gives its exact odds, and slopes that match a small move" (sketch: Sketch) {
  network = egg_network(sketch) else return
  is_free = network.levers.map(_ => true)
  odds = network.log_odds(0, network.original_totals(), is_free)
  exact = sketch.odds(0, "Egg")
  expect (odds.value - exact.over(exact.complement()).to_float().ln()).abs() < 1e-12

  for lever in 0..network.levers.size {
    var totals = network.original_totals()
    totals[lever] *= (1e-6).exp()
    measured = (network.log_odds(0, totals, is_free).value - odds.value) / 1e-6
    slope = odds.slopes.first_where(each => each.variable == lever)?.value else 0.0
    expect (measured - slope).abs() < 1e-5
  }
}

test "the entries inside a targeted tier are a zone apart from those outside it" {
  network = network_of("""
    [chest Gold]
    target -> Rare: 10%
    target Egg: 2%
    Coins = 5 locked
    Gems = 1
    -> Rare = 2
    -> Epic = 2
    [table Rare]
    Sword = 3
    -> Epic = 1
    [table Epic]
    Crown = 1
    Egg = 1
    """)
  chances = network.zones.map(zone => {
    outlets = zone.flow.log_chances(network.original_totals(), network.levers.map(_ => false))
    outlets.map(outlet => outlet.value.exp().to_fixed(3)).join(" ")
  })

  expect chances == ["0.600 0.100", "0.750 0.125"]
  expect network.zones.flat_map(zone => zone.entry_counts) == [2.0, 1.0, 1.0, 1.0]
}
