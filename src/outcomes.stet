// What "the true odds" means, for claims. Nothing here is built into the program.
//
// Roll one die for every table, with a side for each unit of its weight, whether or not the table
// is reached. All the outcomes are equally likely, so odds are just a count of outcomes.

part proofs/outcomes

import ./fraction { Fraction }
import ./syntax { Entry, Table }

// A prize, or a table to draw from.
pub data Drop { is_table: Bool, name: Text }

pub spec fn table_drop(table: Table) -> Drop { Drop { is_table: true, name: table.name } }

pub spec fn prize_drop(name: Text) -> Drop { Drop { is_table: false, name } }

pub spec fn entry_drop(entry: Entry) -> Drop { Drop { is_table: entry.is_table, name: entry.name } }

pub spec fn sides(table: Table) -> Int {
  claim result >= table.entries.size

  table.entries.sum(entry => entry.weight)
}

pub spec fn count(tables: [Table]) -> Int {
  claim result >= 0
  claim if every table in tables { table.entries.size > 0 } { result > 0 }

  if tables.size == 0 { 1 } else { sides(tables[0]) * count(tables[1..]) }
}

// How many outcomes lead from one drop to another, if the tables' dice are read in this order.
pub spec fn leading(tables: [Table], from: Drop, to: Drop) -> Int {
  decreases (tables.size, 0)
  claim result >= 0

  if tables.size == 0 {
    return if from == to { 1 } else { 0 }
  }

  if from != table_drop(tables[0]) { return sides(tables[0]) * leading(tables[1..], from, to) }
  by_weight(tables[0].entries, tables[1..], to)
}

// What each entry leads to, times its weight.
pub spec fn by_weight(entries: [Entry], tables: [Table], to: Drop) -> Int {
  decreases (tables.size, entries.size + 1)
  claim result >= 0

  last = entries.last() else return 0
  by_weight(entries[..entries.size - 1], tables, to)
    + last.weight * leading(tables, entry_drop(last), to)
}

// Whether these are the odds of `part` outcomes out of `count`. What can't happen has none.
pub spec fn is_share(odds: Fraction?, part: Int, count: Int) -> Bool {
  if odds is some(share) { part > 0 and share.equals(part, count) } else { part == 0 }
}
