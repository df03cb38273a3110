// Follows one opening of a chest down through its tables.

part proofs/chances

import big { Nat }
import ./fraction { Fraction, whole }
import ./outcomes { Drop, entry_drop, table_drop }
import ./syntax { Entry, Subject, Table }

// The chance of having come to each prize, and to each table that's yet to be drawn from.
pub type Chances { tables: Map<Text, Fraction>, pub readonly prizes: Map<Text, Fraction> }

// An opening of the chest `start`, in which the dice of the tables in `done` have been read.
pub spec data Progress { start: Drop, done: List<Table> }

pub spec fn Progress.after(self, table: Table) -> Progress {
  Progress { start: @start, done: @done + [table] }
}

pub spec fn Progress.leading_to(self, drop: Drop) -> Int { outcomes.leading(@done, @start, drop) }

pub spec fn Chances.of(self, drop: Drop) -> Fraction? {
  if drop.is_table { @tables.get(drop.name) } else { @prizes.get(drop.name) }
}

pub fn Chances.get(self, subject: Subject) -> Fraction? {
  claim result == @of(Drop { is_table: subject.is_table, name: subject.name })

  if subject.is_table { @tables.get(subject.name) } else { @prizes.get(subject.name) }
}

pub spec fn Chances.are_true(self, progress: Progress) -> Bool {
  outcomes.count(progress.done) > 0 and every drop: Drop {
    outcomes.is_share(@of(drop), progress.leading_to(drop), outcomes.count(progress.done))
  }
}

pub fn Chances.at(chest: Table) -> Chances {
  claim result.are_true(Progress { start: table_drop(chest), done: [] })
  claim every drop: Drop { (result.of(drop) is not none) == (drop == table_drop(chest)) }

  var tables = Map<Text, Fraction>()
  tables[chest.name] = whole(1)
  Chances { tables, prizes: Map() }
}

// Shares out the chance of having come to a table among its entries.
pub fn Chances.draw_from(edit self, table: Table, progress: ProofOnly<Progress>) {
  proved require @are_true(progress), table.entries.size > 0
  claim @are_true(progress.after(table))
  claim every drop: Drop {
    if @of(drop) is not none {
      (old self).of(drop) is not none or any entry in table.entries { entry_drop(entry) == drop }
    }
  }

  arrival = @tables.swap_remove(table.name) else panic("a table comes after its parents")
  prove (old self).of(table_drop(table)) == arrival
  total = total_weight(table)
  per_weight = arrival.over(total)
  proof weight_is_priced(arrival, total, per_weight, table, progress)
  for row, entry in table.entries {
    invariant @are_partway(progress, table, row)

    spec before = self
    weight = whole(entry.weight)
    share = per_weight.times(weight)
    proof fraction.product_of(
      per_weight,
      weight,
      share,
      progress.arrivals(table),
      progress.count_after(table),
      entry.weight,
    )
    @add(entry, share)
    proof entry_is_added(before, self, share, progress, table, row)
  }

  proof draw_is_done(self, progress, table)
}

fn Chances.add(edit self, entry: Entry, share: Fraction) {
  claim is_added(old self, self, entry_drop(entry), share)

  edit odds = if entry.is_table { @tables } else { @prizes }
  edit sum = odds.get_or_insert(entry.name, whole(0))
  sum = sum.plus(share)
}

fn total_weight(table: Table) -> Fraction {
  claim result.equals(outcomes.sides(table), 1)

  Fraction(table.total(), Nat.from_u64(1))
}
