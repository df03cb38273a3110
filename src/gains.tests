// No other prize gains more than 1% on another, when one prize is retuned and nothing is fixed.

import random
import ./compact
import ./fraction { Fraction, ratio, whole }
import ./loot { Loot }
import ./percent
import ./refusals { Refusal }
import ./routes { Routes }
import ./samples { PerMille, egg_goal, egg_request, loot_of, three_tiers, tune_request, worst_gain }
import ./tuner

fn set_egg(text: Str, odds: Fraction, tolerance: Fraction = whole(0)) -> Loot {
  tuner.retune(loot_of(text), egg_request(odds, tolerance)).after
}

// Whether the first chest's prizes, apart from Egg, are that close. 1% is 10 thousandths.
fn gains_at_most(thousandths: Int, text: Str, after: Loot) -> Bool {
  not ratio(thousandths, 1000).is_below(worst_gain(loot_of(text), after, apart_from: ["Egg"]))
}

test "exact odds through three tables keep the other prizes in proportion" {
  after = set_egg(three_tiers, ratio(1, 200))
  expect after.odds(0)["Egg"] == ratio(1, 200) and gains_at_most(2, three_tiers, after)
}

// Each table has two common prizes and a rare way down. With `is_tangled` it may have more ways, to
// the next table or the one after, and an Egg of its own.
fn random_tiers(edit rng: random.Rng, count: Int, is_tangled: Bool) -> Text {
  var text = ""
  for at in 0..count {
    text += "[chest T{at}]\nA{at} = {rng.between(1, 1000)}\nB{at} = {rng.between(1, 1000)}\n"
    for way in 0..if is_tangled { rng.between(1, 3) } else { 1 } {
      below = at + if way == 0 { 1 } else { rng.between(1, 3) }
      text += "{if below < count { "-> T{below}" } else { "Egg" }} = {rng.between(1, 50)}\n"
    }
  }

  text
}

test "whatever the odds and tolerance, it saves the other prizes in proportion or not at all" (
  seed: u32,
  per_mille: PerMille,
  is_tangled: Bool,
) {
  set_time_limit(120s)
  var rng = random.new(seed)
  text = random_tiers(edit rng, rng.between(1, 4), is_tangled)
  rarest = ratio(per_mille, 1_000_000_000)
  odds = [ratio(per_mille, 1000), rarest, rarest.complement()][rng.below(3)]
  tolerance = [whole(0), ratio(1, 1_000_000_000_000), ratio(1, 1_000_000_000)][rng.below(3)]
  after = set_egg(text, odds, tolerance) catch Refusal(_) { return }
  expect gains_at_most(10, text, after)
}

// A fixed sample. It asks the last search directly, since the ones before it take seconds to miss.
test "exact weights in proportion are found through up to four tables, shared or not" {
  var rng = random.new(8)
  for _ in 0..200 {
    text = random_tiers(edit rng, rng.between(2, 4), is_tangled: rng.chance(0.5))
    odds = ratio(rng.between(1, 999), 10_000)
    goal = egg_goal(odds, whole(0))
    loot = loot_of(text)
    after = loot.with_changes(compact.proposals(Routes.of(loot, goal), goal, 2_147_483_647.0)[0])
    expect after.odds(0)["Egg"] == odds and gains_at_most(3, text, after)
  }
}

fn with_target(target: Str) -> Text { three_tiers.replace("Gold]", "Gold]\ntarget {target}") }

test "an exact target keeps the other prizes in proportion, even if set asks for its prize too" {
  set_time_limit(120s)
  text = with_target("Egg: 0.5% within 0")
  request = each(tune_request(), egg_request(ratio(1, 100), ratio(1, 100)))
  after = tuner.retune(loot_of(text), request).after
  expect after.odds(0)["Egg"] == ratio(1, 200) and gains_at_most(2, text, after)
}

test "an exact target for a tier keeps the other prizes in proportion" {
  text =
    with_target("-> Nest: 0.5% within 0").replace("Egg =", "-> Nest =") + "\n[table Nest]\nEgg = 1"
  expect gains_at_most(2, text, tuner.retune(loot_of(text), tune_request()).after)
}

test "a target that's met in another of the chest's tables neither counts as drift nor excuses it" {
  text = "[chest Gold]\nCoins = 99\n-> Hats = 1\nEgg = 1\n"
    + "[chest Hats]\nRed = 1\nBlue = 1\ntarget Red: 90%"
  expect samples.weights(set_egg(text, ratio(1, 2))) == [99, 1, 100, 9, 1]
  expect set_egg(text, ratio(3, 2_147_483_647).complement()) fails Refusal.bends_others(_)
}

test "near the cap, a table takes a total at which its lightest prizes are in proportion" {
  text = "[chest Gold]\nCoins = 251\nHat = 205\n-> Rare = 2\n[table Rare]\nSword = 33\nBow = 672\n"
    + "Egg = 9"
  odds = ratio(9_999_833, 10_000_000)
  expect gains_at_most(10, text, set_egg(text, odds, percent.default_tolerance(odds)))
}
