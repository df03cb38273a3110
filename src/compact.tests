import ./fraction { ratio, whole }
import ./loot { Loot }
import ./samples { PerMille, Sketch, egg_goal, loot_of }

fn proposed(text: Str, odds: Fraction, max_total: F64, tolerance: Fraction = whole(0)) -> Loot? {
  loot = loot_of(text)
  goal = egg_goal(odds, tolerance)
  loot.with_changes(try proposals(Routes.of(loot, goal), goal, max_total).first())
}

test "takes the shortest weights that hit the odds in proportion" {
  text = "[chest Box]\nCoins = 95\n-> Rare = 5\n[table Rare]\nSword = 9\nEgg = 1"
  after = proposed(text, ratio(1, 50), 1000.0) else panic("weights exist")
  expect samples.weights(after) == [131, 9, 31, 14]
}

test "through shared tables too, what it proposes has exactly the odds, within the cap" (
  drawn: Sketch,
  per_mille: PerMille,
) {
  sketch = drawn.without_locks()
  if not percent.is_uncertain(sketch.odds(0, "Egg")) { return }

  max_total = each(5000, 2_147_483_647)
  after = proposed(sketch.text(), ratio(per_mille, 1000), F64(max_total)) else {
    expect max_total == 5000
    return
  }

  expect after.odds(0)["Egg"] == ratio(per_mille, 1000)
  expect after.tables.all(table => table.weights().sum() <= max_total)
}

test "a chest that only passes its draws on leaves the odds to the table that gets them" {
  text = "[chest Box]\n-> Bag = 3\n-> Rare = 4\n[table Bag]\n-> Rare = 5\n"
    + "[table Rare]\nEgg = 1\nSword = 1"
  after = proposed(text, ratio(367, 10_000), 1e6) else panic("weights exist")
  expect samples.weights(after) == [3, 4, 5, 367, 9633]
}

test "odds that are too long for the cap give way to short ones within the tolerance" {
  (text, odds) = ("[chest Box]\nEgg = 1\nCoins = 1", ratio(333_333, 1_000_000))
  expect proposed(text, odds, 1000.0) is none
  expect proposed(text, odds, 1000.0, ratio(1, 1_000_000))?.odds(0).get("Egg") == ratio(1, 3)
}

test "a table with one entry is left alone, even over the cap" {
  text = "[chest Box]\nCoins = 1\n-> Bag = 1\n[table Bag]\n-> Rare = 5000\n"
    + "[table Rare]\nEgg = 1\nSword = 1"
  expect proposed(text, ratio(1, 2), 1000.0)?.tables[1].weights() == [5000]
}
