// Whether a retune of one prize keeps its chest's other prizes in proportion.

import ./loot { Loot }
import ./outcomes { Drop }

// Apart from `prize`, no prize's true odds have gained more than 1% on another's.
pub spec fn are_truly_even(before: Loot, after: Loot, chest: Drop, prize: Text) -> Bool {
  every a: Text {
    every b: Text {
      a == prize
        or b == prize
        or 100 * after.wins(chest, a) * before.wins(chest, b)
          <= 101 * after.wins(chest, b) * before.wins(chest, a)
    }
  }
}
