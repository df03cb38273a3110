part of outcomes

pub spec fn weight_on(entries: [Entry], drop: Drop) -> Int {
  claim result >= 0

  entries.sum(entry => if entry_drop(entry) == drop { entry.weight } else { 0 })
}

pub proof fn count_with_last(tables: [Table], last: Table) {
  claim count(tables + [last]) == count(tables) * sides(last)
}

// What each outcome that had led to `drop` becomes, once this table's die is read.
pub spec fn kept(table: Table, drop: Drop) -> Int {
  if drop == table_drop(table) { 0 } else { sides(table) }
}

proof fn by_weight_at_the_end(entries: [Entry], to: Drop) {
  claim by_weight(entries, [], to) == weight_on(entries, to)
}

// Reading one more die passes on what had come to its table. This is the step that the code takes.
pub proof fn leading_with_last(tables: [Table], last: Table, from: Drop, to: Drop) {
  decreases (tables.size, 0)
  claim leading(tables + [last], from, to)
    == kept(last, to) * leading(tables, from, to)
      + weight_on(last.entries, to) * leading(tables, from, table_drop(last))

  if tables.size == 0 {
    by_weight_at_the_end(last.entries, to)
  } else {
    leading_with_last(tables[1..], last, from, to)
    by_weight_with_last(tables[0].entries, tables[1..], last, to)
  }
}

proof fn by_weight_with_last(entries: [Entry], tables: [Table], last: Table, to: Drop) {
  decreases (tables.size, entries.size + 1)
  claim by_weight(entries, tables + [last], to)
    == kept(last, to) * by_weight(entries, tables, to)
      + weight_on(last.entries, to) * by_weight(entries, tables, table_drop(last))

  if entries.last() is some(entry) {
    by_weight_with_last(entries[..entries.size - 1], tables, last, to)
    leading_with_last(tables, last, entry_drop(entry), to)
  }
}

// Each table has entries, and comes before those that it draws from.
pub spec fn is_parents_first(tables: [Table]) -> Bool {
  every at, table in tables {
    table.entries.size > 0 and every entry in table.entries {
      if entry.is_table {
        any later in at + 1..tables.size { tables[later].name == entry.name }
      }
    }
  }
}

pub spec fn has_unique_names(tables: [Table]) -> Bool {
  every a in 0..tables.size {
    every b in 0..a { tables[a].name != tables[b].name }
  }
}

pub proof fn a_prize_leads_to_itself(tables: [Table], from: Drop, to: Drop) {
  require not from.is_table
  claim leading(tables, from, to) == if from == to { count(tables) } else { 0 }
}

proof fn by_weight_skips(entries: [Entry], tables: [Table], to: Drop) {
  require tables.size > 0, every entry in entries { entry_drop(entry) != table_drop(tables[0]) }
  claim by_weight(entries, tables, to) == sides(tables[0]) * by_weight(entries, tables[1..], to)

  if entries.size > 0 { by_weight_skips(entries[..entries.size - 1], tables, to) }
}

pub proof fn a_table_leads_by_weight(tables: [Table], at: Int, to: Drop) {
  require is_parents_first(tables), has_unique_names(tables), 0 <= at < tables.size
  claim sides(tables[at]) * leading(tables, table_drop(tables[at]), to)
    == by_weight(tables[at].entries, tables, to)

  by_weight_skips(tables[at].entries, tables, to)
  if at > 0 { a_table_leads_by_weight(tables[1..], at - 1, to) }
}

spec fn is_known(tables: [Table], drop: Drop) -> Bool {
  not drop.is_table or any table in tables { table.name == drop.name }
}

// Every outcome ends in exactly one prize.
pub proof fn prizes_share_all(tables: [Table], from: Drop, prizes: [Text]) {
  decreases (tables.size, 0)
  require is_parents_first(tables), is_known(tables, from), prizes.all_distinct(name => name)
  require every name: Text {
    prizes.has(name) or leading(tables, from, prize_drop(name)) == 0
  }

  claim prizes.sum(name => leading(tables, from, prize_drop(name))) == count(tables)

  if tables.size == 0 {
    prove leading(tables, from, prize_drop(from.name)) == 1
  } else if from == table_drop(tables[0]) {
    entries_share_all(tables[0].entries, tables[1..], prizes)
    sum_same(
      prizes,
      name => leading(tables, from, prize_drop(name)),
      name => by_weight(tables[0].entries, tables[1..], prize_drop(name)),
    )
  } else {
    prizes_share_all(tables[1..], from, prizes)
    sum_scaled(
      prizes,
      sides(tables[0]),
      name => leading(tables[1..], from, prize_drop(name)),
      name => leading(tables, from, prize_drop(name)),
    )
  }
}

proof fn entries_share_all(entries: [Entry], tables: [Table], prizes: [Text]) {
  decreases (tables.size, entries.size + 1)
  require is_parents_first(tables), prizes.all_distinct(name => name)
  require every entry in entries { is_known(tables, entry_drop(entry)) }
  require every name: Text {
    prizes.has(name) or by_weight(entries, tables, prize_drop(name)) == 0
  }

  claim prizes.sum(name => by_weight(entries, tables, prize_drop(name)))
    == entries.sum(entry => entry.weight) * count(tables)

  if entries.last() is some(last) {
    others = entries[..entries.size - 1]

    entries_share_all(others, tables, prizes)
    prizes_share_all(tables, entry_drop(last), prizes)
    last_entry_adds(entries, tables, prizes)
  }
}

proof fn last_entry_adds(entries: [Entry], tables: [Table], prizes: [Text]) {
  require entries.size > 0

  spec last = entries[entries.size - 1]
  claim prizes.sum(name => by_weight(entries, tables, prize_drop(name)))
    == prizes.sum(name => by_weight(entries[..entries.size - 1], tables, prize_drop(name)))
      + last.weight * prizes.sum(name => leading(tables, entry_drop(last), prize_drop(name)))
}

pub proof fn by_weight_is_a_sum(entries: [Entry], tables: [Table], to: Drop) {
  claim by_weight(entries, tables, to)
    == entries.sum(entry => entry.weight * leading(tables, entry_drop(entry), to))
}
