// The new weights for `rescale`. There's no search: a table gets its shares of the total, or the
// command is refused.

import ./loot { Changes }
import ./refusals { Refusal }
import ./shares { Total }
import ./syntax { Table, Weight }

// The weights that differ from their shares of the total.
pub fn changes_for(table: Table, total: Total) -> Changes {
  var changes = Changes(), locked = List<Text>(), emptied = List<Text>()
  for row, share in shares.of(total, table.weights()) {
    entry = table.entries[row]
    if share == entry.weight { continue }

    if entry.is_locked {
      locked.push("{entry.subject()} from {entry.weight} to {share} ({entry.place})")
    } else if Weight.of(share) is some(weight) {
      changes[entry.place] = weight
    } else {
      emptied.push("{entry.subject()} ({entry.place})")
    }
  }

  if not locked.is_empty() { fail Refusal.changes_locked(locked) }
  if not emptied.is_empty() { fail Refusal.rounds_to_zero(emptied) }
  changes
}
