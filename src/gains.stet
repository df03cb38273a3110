// Whether a retune of one prize keeps its chest's other prizes in proportion.

part proofs/gains

import big { Nat }
import ./fraction { Fraction, whole }
import ./loot { Loot, Odds }
import ./outcomes { Drop, table_drop }

// Apart from `prize`, no prize's true odds have gained more than 1% on another's.
pub spec fn are_truly_even(before: Loot, after: Loot, chest: Drop, prize: Text) -> Bool {
  every a: Text {
    every b: Text {
      a == prize
        or b == prize
        or 100 * after.wins(chest, a) * before.wins(chest, b)
          <= 101 * after.wins(chest, b) * before.wins(chest, a)
    }
  }
}

pub fn are_even(before: Loot, after: Loot, chest: Size, prize: Text) -> Bool {
  require chest < before.tables.size, chest < after.tables.size
  require after.tables[chest].name == before.tables[chest].name
  claim if result {
    are_truly_even(before, after, table_drop(before.tables[chest]), prize)
  }

  was = before.odds(chest)
  now = after.odds(chest)
  least = least_gain(was, now, prize)
  is_even = (every other, _ in now { was.has(other) }) and every other, odds in was {
    other == prize or (now.get(other) is some(new_odds) and gains_about(odds, new_odds, least))
  }

  if is_even {
    proof even_by_true_odds(before, after, table_drop(before.tables[chest]), prize, was, now, least)
  }

  is_even
}

fn least_gain(was: Odds, now: Odds, prize: Text) -> Fraction {
  var least: Fraction? = none
  for other, odds in was {
    if other == prize { continue }
    gain = now[other].over(odds)
    if least is not some(known) or gain.is_below(known) { least = gain }
  }

  least else whole(1)
}

// Whether the odds have been multiplied by `least`, or by up to 1% more.
fn gains_about(was: Fraction, now: Fraction, least: Fraction) -> Bool {
  claim result == is_gain_about(was, now, least)

  got = now.top.mul(was.bottom).mul(least.bottom)
  due = was.top.mul(now.bottom).mul(least.top)
  due.compare(got) <= 0 and got.mul(Nat.from_u64(100)).compare(due.mul(Nat.from_u64(101))) <= 0
}
