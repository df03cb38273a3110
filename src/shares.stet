// Shares out a whole total in proportion to some weights.

import ./syntax { Weight }

// What a table can be rescaled to.
pub type Total = Int where 1 <= it <= 2_147_483_647, "must be a whole number from 1 to 2147483647"

// Each weight's share is rounded down, and may be 0. The units that are left over go one each to
// the largest remainders, and to the earlier weight in a tie.
pub fn of(total: Total, weights: [Weight]) -> List<Int> {
  require not weights.is_empty()
  claim result.size == weights.size and result.sum() == total
  claim every row, share in result { 0 <= share - weights[row] * total / weights.sum() <= 1 }

  sum = weights.sum(weight => i128(weight))
  var shares = weights.map(weight => Int(i128(weight) * total / sum))
  var rows = List.filled_by(weights.size, row => row)
  rows.sort_by(row => (-(i128(weights[row]) * total % sum), row))
  favored = rows[..total - shares.sum()]
  for done, row in favored {
    invariant every at, share in shares {
      share == weights[at] * total / sum + if favored[..done].has(at) { 1 } else { 0 }
    }

    shares[row] += 1
  }

  shares
}
