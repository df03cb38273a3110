import ./fraction { ratio }
import ./loot { Loot }
import ./samples { Sketch, loot_of }

fn retuned(loot: Loot, wanted: Fraction) -> Loot? {
  loot.with_changes(try propose(try Routes.find(loot, 0, samples.egg), wanted))
}

fn weights_for(text: Str, wanted: Fraction) -> List<Int>? {
  samples.weights(try retuned(loot_of(text), wanted))
}

test "stays near the weights that the designer wrote" {
  expect weights_for("[chest Box]\nCoins = 99\nEgg = 1", ratio(1, 50)) == [98, 2]
  expect weights_for("[chest Box]\nCoins = 60\nGems = 30\nEgg = 1", ratio(1, 4)) == [60, 30, 30]
}

test "scales around a lock, if whole numbers allow it" {
  expect weights_for("[chest Box]\nCoins = 99\nEgg = 1 locked", ratio(1, 50)) == [49, 1]
  expect weights_for("[chest Box]\nCoins = 99 locked\nEgg = 1", ratio(1, 50)) is none
}

test "changes the entry that leads to the prize, so that the prize's neighbor doesn't lose out" {
  text = "[chest Box]\nCoins = 2\n-> Rare = 2\n[table Rare]\nSword = 1\nEgg = 1"
  expect weights_for(text, ratio(1, 2)) == [2, 4, 1, 3]
}

type Percent = Int where 1 <= it <= 99

test "hits the odds, and keeps the other prizes in proportion" (sketch: Sketch, percent: Percent) {
  before = loot_of(sketch.text().replace(" locked", ""))
  wanted = ratio(percent, 100)
  after = retuned(before, wanted) else return

  factor = wanted.complement().over(sketch.odds(0, "Egg").complement())
  for prize, odds in after.odds(0) {
    expect odds == if prize == "Egg" { wanted } else { sketch.odds(0, prize).times(factor) }
  }
}

test "finishing hits the odds, whichever free table makes up the difference" (
  sketch: Sketch,
  percent: Percent,
) {
  before = loot_of(sketch.text())
  routes = Routes.find(before, 0, samples.egg) else return
  for at, node in routes.nodes {
    if not node.can_scale() { continue }
    changes = finish(routes, Changes(), at, ratio(percent, 100)) else continue
    expect before.with_changes(changes).odds(0).get("Egg") == ratio(percent, 100)
  }
}
