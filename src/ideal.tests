import ./samples { egg_routes }

fn ideal_for(text: Str, wanted: F64) -> Text? {
  found = try weights(egg_routes(text), wanted)
  found.flat_map(node => node.map(weight => weight.to_fixed(2))).join(" ")
}

test "when the prize is locked, the others move together" {
  expect ideal_for("[chest Box]\nEgg = 1 locked\nCoins = 66\nGems = 33", 0.02) == "1.00 32.67 16.33"
}

test "a lock on the way to the prize still lets the other prizes stay in proportion" {
  text = "[chest Box]\nCoins = 2\n-> Rare = 2 locked\n[table Rare]\nSword = 1\nEgg = 1"
  expect ideal_for(text, 0.5) == "1.00 2.00 1.00 3.00"
  expect ideal_for(text, 0.1) == "3.00 2.00 1.00 0.33"
}

test "reaches anything between two fixed tables' odds, and nothing outside them" {
  text = """
    [chest Box]
    -> Poor = 1
    -> Rich = 1
    [table Poor]
    Egg = 1 locked
    Coins = 99 locked
    [table Rich]
    Egg = 1 locked
    Coins = 9 locked
    """
  expect ideal_for(text, each(0.011, 0.099)) is not none
  expect ideal_for(text, each(0.009, 0.101)) is none
}
