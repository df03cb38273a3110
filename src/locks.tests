// Retunes Gem in games where it's locked in a tier, beside a light prize, and Potion has a target.

import ./fraction { Fraction, ratio }
import ./percent
import ./rules { Goal, Request }
import ./samples { loot_of }
import ./syntax { Subject }
import ./tuner

// The most that one of Gold's other prizes gains on another. It's 0.01 for 1%.
fn worst_gain(text: Str, odds: Fraction) -> F64 {
  goal = Goal {
    chest: 0,
    subject: Subject { name: "Gem" },
    odds,
    tolerance: percent.default_tolerance(odds),
  }

  retune = tuner.retune(loot_of(text), Request { goal })
  (was, now) = (retune.before.odds(0), retune.after.odds(0))
  others = was.keys().filter(prize => prize != "Gem" and prize != "Potion")
  gains = others.map(prize => now[prize].over(was[prize]).to_float()).sorted_by(gain => gain)
  gains[gains.size - 1] / gains[0] - 1.0
}

test "a lock and a met target don't multiply a rare prize" {
  game = """
    [chest Gold]
    target Potion: 10%
    Coins = 780
    Potion = 100
    Gem = 20
    -> Rare = 100
    [table Rare]
    Gem = 900 locked
    Sword = 99
    Egg = 1
    """
  expect worst_gain(game, ratio(3, 10)) < 0.01
}
