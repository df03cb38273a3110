// No other prize gains more than 1% on another, when one prize is retuned and nothing is fixed.

import ./fraction { Fraction, ratio, whole }
import ./loot { Loot }
import ./rules { Goal, Refusal, Request }
import ./samples { loot_of }
import ./tuner

fn set_egg(text: Str, odds: Fraction, tolerance: Fraction = whole(0)) -> Loot {
  goal = Goal { chest: 0, subject: samples.egg, odds, tolerance }
  tuner.retune(loot_of(text), Request { goal }).after
}

// Compares every pair of the first chest's prizes, apart from Egg. 1% is 10 thousandths.
fn gains_at_most(thousandths: Int, text: Str, after: Loot) -> Bool {
  (was, now) = (loot_of(text).odds(0), after.odds(0))
  others = was.keys().filter(prize => prize != "Egg")
  others.all(a => others.all(b => {
    gain = now[a].over(was[a]).over(now[b].over(was[b]))
    not ratio(1000 + thousandths, 1000).is_below(gain)
  }))
}

const three_tiers = """
  [chest Gold]
  Coins = 120
  Potion = 650
  -> Rare = 6
  [table Rare]
  Sword = 623
  Shield = 802
  -> Epic = 37
  [table Epic]
  Staff = 935
  Ring = 667
  Egg = 10
  """

test "exact odds through three tables keep the other prizes in proportion" {
  after = set_egg(three_tiers, ratio(1, 200))
  expect after.odds(0)["Egg"] == ratio(1, 200) and gains_at_most(2, three_tiers, after)
}
