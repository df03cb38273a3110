part of chances

spec fn Progress.arrivals(self, table: Table) -> Int { @leading_to(table_drop(table)) }

spec fn Progress.count_after(self, table: Table) -> Int {
  outcomes.count(@done) * outcomes.sides(table)
}

// The outcomes that lead to a drop, counting only the first `rows` entries of the next table.
spec fn Progress.partway_to(self, drop: Drop, table: Table, rows: Int) -> Int {
  require 0 <= rows <= table.entries.size
  claim result >= 0

  outcomes.kept(table, drop) * @leading_to(drop)
    + outcomes.weight_on(table.entries[..rows], drop) * @arrivals(table)
}

spec fn Chances.are_partway(self, progress: Progress, table: Table, rows: Int) -> Bool {
  0 <= rows <= table.entries.size and every drop: Drop {
    outcomes.is_share(
      @of(drop),
      progress.partway_to(drop, table, rows),
      progress.count_after(table),
    )
  }
}

spec fn is_added(before: Chances, after: Chances, drop: Drop, share: Fraction) -> Bool {
  (every other: Drop { other == drop or after.of(other) == before.of(other) })
    and after.of(drop) is some(sum)
    and if before.of(drop) is some(was) {
      sum.equals(
        was.top.value() * share.bottom.value() + share.top.value() * was.bottom.value(),
        was.bottom.value() * share.bottom.value(),
      )
    } else {
      sum.equals(share.top.value(), share.bottom.value())
    }
}

proof fn weight_is_priced(
  arrival: Fraction,
  total: Fraction,
  per_weight: Fraction,
  table: Table,
  progress: Progress,
) {
  require arrival.equals(progress.arrivals(table), outcomes.count(progress.done))
  require total.equals(outcomes.sides(table), 1), table.entries.size > 0
  require per_weight.equals(
    arrival.top.value() * total.bottom.value(),
    arrival.bottom.value() * total.top.value(),
  )
  claim per_weight.equals(progress.arrivals(table), progress.count_after(table))

  fraction.quotient_of(
    arrival,
    total,
    per_weight,
    progress.arrivals(table),
    outcomes.count(progress.done),
    outcomes.sides(table),
  )
}

proof fn entry_is_added(
  before: Chances,
  after: Chances,
  share: Fraction,
  progress: Progress,
  table: Table,
  row: Int,
) {
  require 0 <= row < table.entries.size, before.are_partway(progress, table, row)

  spec here = entry_drop(table.entries[row])
  spec added = progress.arrivals(table) * table.entries[row].weight
  spec count = progress.count_after(table)

  require is_added(before, after, here, share),
    progress.arrivals(table) > 0,
    share.equals(added, count)

  claim after.are_partway(progress, table, row + 1)

  so_far = progress.partway_to(here, table, row)
  if after.of(here) is some(sum) {
    if before.of(here) is some(was) { fraction.sum_of(was, share, sum, so_far, added, count) }
  }

  prove outcomes.is_share(after.of(here), so_far + added, count)
}

proof fn draw_is_done(chances: Chances, progress: Progress, table: Table) {
  require chances.are_partway(progress, table, table.entries.size), progress.count_after(table) > 0
  claim chances.are_true(progress.after(table))

  outcomes.count_with_last(progress.done, table)
  prove every drop: Drop {
    outcomes.is_share(
      chances.of(drop),
      progress.after(table).leading_to(drop),
      progress.count_after(table),
    )
  } by {
    outcomes.leading_with_last(progress.done, table, progress.start, drop)
  }
}

// A table that the opening never comes to changes no chance.
pub proof fn skip(chances: Chances, table: Table, progress: Progress) {
  require chances.are_true(progress), table.entries.size > 0, chances.of(table_drop(table)) is none
  claim chances.are_true(progress.after(table))

  outcomes.count_with_last(progress.done, table)
  prove every drop: Drop {
    outcomes.is_share(
      chances.of(drop),
      progress.after(table).leading_to(drop),
      outcomes.count(progress.done) * outcomes.sides(table),
    )
  } by {
    outcomes.leading_with_last(progress.done, table, progress.start, drop)
  }
}
