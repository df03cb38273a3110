// The most that a table may total, if any of its weights changes.

import big { Nat }
import ./outcomes
import ./syntax { Table }

// Many engines add up a table's weights in 32 bits.
pub const default_max_total = Nat.from_u64(2_147_483_647)

pub spec fn respects_cap(was: Table, now: Table, max_total: Nat) -> Bool {
  outcomes.sides(now) <= max_total.value()
    or every row, entry in now.entries { was.entries.get(row)?.weight == entry.weight }
}

// The positions of the tables that have changed, and now total more than the cap.
pub fn tables_over_cap(before: [Table], after: [Table], max_total: Nat) -> List<Size> {
  require before.size == after.size
  claim every at in result { at < after.size }
  claim every at, table in after {
    result.has(at) == not respects_cap(before[at], table, max_total)
  }

  var found = List<Size>()
  for at, table in after {
    has_changed = any row, entry in table.entries {
      before[at].entries.get(row)?.weight != entry.weight
    }

    if has_changed and table.total().compare(max_total) > 0 { found.push(at) }
  }

  found
}

// A float holds every whole number up to 2^53.
const largest_float_total = 9_007_199_254_740_991

// The cap, for a search that works in floats.
pub fn as_float(max_total: Nat) -> F64 {
  F64(min(max_total.to_u64() else largest_float_total, largest_float_total))
}
