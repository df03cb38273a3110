// No other prize gains more than 1% on another, when one prize is retuned and nothing is fixed.

import random
import ./fraction { Fraction, ratio, whole }
import ./loot { Loot }
import ./rules { Goal, Refusal, Request }
import ./samples { loot_of }
import ./tuner

fn set_egg(text: Str, odds: Fraction, tolerance: Fraction = whole(0)) -> Loot {
  goal = Goal { chest: 0, subject: samples.egg, odds, tolerance }
  tuner.retune(loot_of(text), Request { goal }).after
}

// Compares every pair of the first chest's prizes, apart from Egg. 1% is 10 thousandths.
fn gains_at_most(thousandths: Int, text: Str, after: Loot) -> Bool {
  (was, now) = (loot_of(text).odds(0), after.odds(0))
  others = was.keys().filter(prize => prize != "Egg")
  others.all(a => others.all(b => {
    gain = now[a].over(was[a]).over(now[b].over(was[b]))
    not ratio(1000 + thousandths, 1000).is_below(gain)
  }))
}

const three_tiers = """
  [chest Gold]
  Coins = 120
  Potion = 650
  -> Rare = 6
  [table Rare]
  Sword = 623
  Shield = 802
  -> Epic = 37
  [table Epic]
  Staff = 935
  Ring = 667
  Egg = 10
  """

test "exact odds through three tables keep the other prizes in proportion" {
  after = set_egg(three_tiers, ratio(1, 200))
  expect after.odds(0)["Egg"] == ratio(1, 200) and gains_at_most(2, three_tiers, after)
}

// Each table has two common prizes and a rare way down. With `is_tangled` it may have more ways, to
// the next table or the one after, and an Egg of its own.
fn random_tiers(edit rng: random.Rng, count: Int, is_tangled: Bool) -> Text {
  var text = ""
  for at in 0..count {
    text += "[chest T{at}]\nA{at} = {rng.between(1, 1000)}\nB{at} = {rng.between(1, 1000)}\n"
    for way in 0..if is_tangled { rng.between(1, 3) } else { 1 } {
      below = at + if way == 0 { 1 } else { rng.between(1, 3) }
      text += "{if below < count { "-> T{below}" } else { "Egg" }} = {rng.between(1, 50)}\n"
    }
  }

  text
}

type PerMille = Int where 1 <= it <= 999

test "whatever the odds and tolerance, it saves the other prizes in proportion or not at all" (
  seed: u32,
  per_mille: PerMille,
  is_tangled: Bool,
) {
  set_time_limit(120s)
  var rng = random.new(seed)
  text = random_tiers(edit rng, rng.between(1, 4), is_tangled)
  rarest = ratio(per_mille, 1_000_000_000)
  odds = [ratio(per_mille, 1000), rarest, rarest.complement()][rng.below(3)]
  tolerance = [whole(0), ratio(1, 1_000_000_000_000), ratio(1, 1_000_000_000)][rng.below(3)]
  after = set_egg(text, odds, tolerance) catch Refusal(_) { return }
  expect gains_at_most(10, text, after)
}
