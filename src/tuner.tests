import random
import ./fraction { ratio, whole }
import ./percent
import ./refusals { Refusal }
import ./samples {
  PerMille, Sketch, SmallWeight, drift_between, egg_goal, egg_request, loot_of, set_request,
}

// Retunes Egg in a chest that begins with these entries, and returns all the weights.
fn tuned(entries: Str, odds: Str, tolerance: Str = "default") -> List<Int> {
  goal = egg_goal(percent.parse(odds) else panic("valid odds"), percent.parse(tolerance))
  samples.weights(retune(loot_of("[chest Box]\n{entries}"), set_request(goal)).after)
}

test "changes only the prize's weight, if that's close enough" {
  expect tuned("Egg = 1\nCoins = 701\nGems = 280", "2%") == [20, 701, 280]
}

test "takes the exact weights if they're no longer than those that rounding leaves" {
  expect tuned("Egg = 1\nCoins = 186", "1/6") == [31, 155]
}

test "scales a table up when its weights are too coarse" {
  expect tuned("Egg = 1\nCoins = 71\nGems = 32", "2%") == [21, 710, 320]
  expect tuned("Egg = 1\nCoins = 2\nGems = 1", "0.0001%") == [1, 666_666, 333_333]
}

test "moves the others when the prize is locked" {
  expect tuned("Egg = 3 locked\nCoins = 200\nGems = 100", "2%") == [3, 98, 49]
}

test "gives up proportion when the prize's weight can't go below 1" {
  expect tuned("Egg = 1\nCoins = 50 locked\nGems = 49", "0.5%") == [1, 50, 149]
}

test "finds a pair of weights when no single step is fine enough" {
  expect tuned("Egg = 1\nCoins = 50 locked\nGems = 49", "2.37%", "0") == [237, 50, 9713]
}

test "doesn't chase a vanishing gain with enormous weights" {
  entries = "Egg = 3 locked\n-> Rare = 5\nGems = 2\n[table Rare]\nCoins = 2 locked\nEgg = 5 locked"
  expect tuned(entries, "44%").all(weight => weight < 100_000)
}

test "a fine table isn't blown up to make up for a coarse one above it" {
  entries =
    "Coins = 3 locked\nGems = 5\nEgg = 2\n-> Rare = 1\n[table Rare]\nEgg = 4\nCoins = 2\nEgg = 3"
  expect tuned(entries, "25/64").all(weight => weight < 100_000)
}

test "asking for exact odds doesn't halve the prize's neighbors, if a table can be scaled up" {
  rare = "[table Rare]\nEgg = 50\nSword = 70 locked\nShield = 70 locked"
  before = loot_of("[chest Box]\nCoins = 700\nGems = 10\n-> Rare = 90\n{rare}")
  was = before.odds(0)
  now = retune(before, egg_request(ratio(1, 50), whole(0))).after.odds(0)
  expect drift_between(was, now, "Sword", "Coins").is_below(ratio(2, 100))
}

test "refuses what the locks rule out, and says how close it came" {
  expect tuned("Egg = 1\nCoins = 9 locked", "15%") fails Refusal.misses(_, _)
  _ = tuned("Egg = 1 locked\nCoins = 9 locked\nGems = 5", "50%") catch refusal {
    expect "{refusal}".contains("The closest gave about 9.09%")
    return
  }

  expect false
}

test "a chest's only prize can't be made rarer" {
  expect tuned("Egg = 1\nEgg = 2", "50%") fails Refusal.misses(_, _)
}

const protected_rare = "[table Rare]\nSword = 9\nEgg = 1\n[chest Starter] protected\n-> Rare = 1"

test "works around a table that a protected chest shares" {
  expect tuned("Coins = 95\n-> Rare = 5\n{protected_rare}", "2%") == [80, 20, 9, 1, 1]
}

test "uses the chest's own entry for the prize, so that a shared table stays in proportion" {
  expect tuned("Egg = 5\nCoins = 935\n-> Rare = 50\n{protected_rare}", "2%")
    == [15, 935, 50, 9, 1, 1]
}

test "a prize that's free to stay in proportion isn't dragged along with a held table's" {
  common = "[table Common]\nCoins = 1\n-> Rare = 1\n{protected_rare}"
  odds = retune(
    loot_of("[chest Box]\nGems = 1\n-> Common = 1\n{common}"),
    egg_request(ratio(1, 1000)),
  ).after.odds(0)
  expect odds["Gems"].over(odds["Coins"]).distance_to(whole(2)).is_below(ratio(6, 1000))
}

test "names the protected chest when there's no way around it" {
  expect tuned("Coins = 95\n-> Rare = 5\n{protected_rare}", "20%") fails Refusal.alters_protected([
    "Starter",
  ])
}

test "with no locks, any odds are reached, and no other prize gains 0.3% on another" (
  sketch: Sketch,
  per_mille: PerMille,
) {
  if sketch.odds(0, "Egg") == whole(0) or sketch.odds(0, "Egg") == whole(1) { return }

  goal = egg_goal(ratio(per_mille, 1000))
  odds = retune(loot_of(sketch.text().replace(" locked", "")), set_request(goal)).after.odds(0)
  if odds.has("Coins") and odds.has("Gems") {
    was = Map.of(samples.prizes, prize => (prize, sketch.odds(0, prize)))
    expect drift_between(was, odds, "Coins", "Gems").is_below(ratio(3, 1000))
  }
}

test "with locks, a retune keeps them and everything but the digits, or is refused" (
  sketch: Sketch,
  per_mille: PerMille,
) {
  if sketch.odds(0, "Egg") == whole(0) { return }

  result = retune(
    loot_of(sketch.text()),
    egg_request(ratio(per_mille, 1000)),
  ) catch Refusal.misses(_, _) {
    return
  }

  reached = result.after.odds(0).get("Egg") else panic("the prize is still there")
  expect (reached.to_float() * 1000.0 / F64(per_mille) - 1.0).abs() < 0.0050001

  lines = result.after.files[0].text.lines()
  expect lines.size == sketch.text().lines().size
  for at, line in sketch.text().lines() {
    if line.ends_with("locked") or line.starts_with("[") { expect lines[at] == line }
    expect lines[at].cut('=').0 == line.cut('=').0
  }
}

test "a protected chest keeps its odds, and every chest that doesn't is listed" (
  sketch: Sketch,
  per_mille: PerMille,
) {
  if sketch.odds(0, "Egg") == whole(0) { return }

  before = loot_of(sketch.text().replace("[chest T2]", "[chest T2] protected"))
  result = retune(before, egg_request(ratio(per_mille, 1000))) catch Refusal(_) { return }
  for chest in 0..4 {
    is_same = result.after.odds(chest).all((prize, odds) => odds == sketch.odds(chest, prize))
    expect result.changed_chests.has(chest) == not is_same
    if chest == 2 { expect is_same }
  }
}

test "in a single table, it finds the exact odds of any other small weights" (
  egg: (SmallWeight, SmallWeight),
  gems: (SmallWeight, SmallWeight),
  coins: SmallWeight,
) {
  total = egg.1 + coins + gems.1
  found = tuned("Egg = {egg.0}\nCoins = {coins} locked\nGems = {gems.0}", "{egg.1}/{total}", "0")
  expect found[0] * total == egg.1 * found.sum()
}

// The search isn't exhaustive, so this is a fixed sample that shows if it gets worse.
test "in nested tables with locks, it reaches odds that other weights are known to give" {
  set_time_limit(120s)
  var rng = random.new(1)
  for _ in 0..300 {
    sketch = samples.random_sketch(edit rng)
    odds = sketch.reweighted(edit rng).odds(0, "Egg")
    if odds == whole(0) or odds == whole(1) { continue }
    goal = egg_goal(odds)
    expect goal.accepts(goal.odds_in(retune(loot_of(sketch.text()), set_request(goal)).after))
  }
}
