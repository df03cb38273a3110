// Follows one opening of a chest down through its tables.

import big { Nat }
import ./fraction { Fraction, whole }
import ./outcomes { Drop, entry_drop, table_drop }
import ./syntax { Table }

// The chance of having come to each prize, and to each table that's yet to be drawn from.
pub type Chances { tables: Map<Text, Fraction>, pub readonly prizes: Map<Text, Fraction> }

// An opening of the chest `start`, in which the dice of the tables in `done` have been read.
pub spec data Progress { start: Drop, done: List<Table> }

pub spec fn Progress.after(self, table: Table) -> Progress {
  Progress { start: @start, done: @done + [table] }
}

pub spec fn Progress.leading_to(self, drop: Drop) -> Int { outcomes.leading(@done, @start, drop) }

pub spec fn Chances.of(self, drop: Drop) -> Fraction? {
  if drop.is_table { @tables.get(drop.name) } else { @prizes.get(drop.name) }
}

pub spec fn Chances.are_true(self, progress: Progress) -> Bool {
  outcomes.count(progress.done) > 0 and every drop: Drop {
    outcomes.is_share(@of(drop), progress.leading_to(drop), outcomes.count(progress.done))
  }
}

pub fn Chances.at(chest: Table) -> Chances {
  claim result.are_true(Progress { start: table_drop(chest), done: [] })
  claim every drop: Drop { (result.of(drop) is not none) == (drop == table_drop(chest)) }

  var tables = Map<Text, Fraction>()
  tables[chest.name] = whole(1)
  Chances { tables, prizes: Map() }
}

// Shares out the chance of having come to a table among its entries.
pub fn Chances.draw_from(edit self, table: Table, progress: ProofOnly<Progress>) {
  proved require @are_true(progress), table.entries.size > 0
  claim @are_true(progress.after(table))
  claim every drop: Drop {
    if @of(drop) is not none {
      (old self).of(drop) is not none or any entry in table.entries { entry_drop(entry) == drop }
    }
  }

  spec was = self
  spec arrivals = progress.leading_to(table_drop(table))
  spec count = outcomes.count(progress.done) * outcomes.sides(table)
  arrival = @tables.swap_remove(table.name) else panic("a table comes after its parents")
  prove was.of(table_drop(table)) == arrival
  total = total_weight(table)
  per_weight = arrival.over(total)
  proof fraction.quotient_of(
    arrival,
    total,
    per_weight,
    arrivals,
    outcomes.count(progress.done),
    outcomes.sides(table),
  )
  for row, entry in table.entries {
    invariant every drop: Drop {
      outcomes.is_share(
        @of(drop),
        outcomes.kept(table, drop) * progress.leading_to(drop)
          + outcomes.weight_on(table.entries[..row], drop) * arrivals,
        count,
      )
    }

    invariant every drop: Drop {
      if @of(drop) is not none {
        was.of(drop) is not none or any each in table.entries { entry_drop(each) == drop }
      }
    }

    spec before = self
    spec here = entry_drop(entry)
    spec so_far = outcomes.kept(table, here) * progress.leading_to(here)
      + outcomes.weight_on(table.entries[..row], here) * arrivals
    prove outcomes.is_share(@of(here), so_far, count)
    weight = whole(entry.weight)
    share = per_weight.times(weight)
    proof fraction.product_of(per_weight, weight, share, arrivals, count, entry.weight)
    edit odds = if entry.is_table { @tables } else { @prizes }
    edit sum = odds.get_or_insert(entry.name, whole(0))
    spec addend = sum
    prove addend.equals(so_far, count)
    sum = sum.plus(share)
    proof fraction.sum_of(addend, share, sum, so_far, arrivals * entry.weight, count)
    prove outcomes.is_share(@of(here), so_far + arrivals * entry.weight, count)
    prove every drop: Drop { drop == here or @of(drop) == before.of(drop) }
    prove every drop: Drop {
      outcomes.weight_on(table.entries[..row + 1], drop)
        == outcomes.weight_on(table.entries[..row], drop)
          + if drop == here { entry.weight } else { 0 }
    }
  }

  proof outcomes.count_with_last(progress.done, table)
  prove every drop: Drop {
    outcomes.is_share(@of(drop), progress.after(table).leading_to(drop), count)
  } by {
    outcomes.leading_with_last(progress.done, table, progress.start, drop)
  }
}

// A table that the opening never comes to changes no chance.
pub proof fn skip(chances: Chances, table: Table, progress: Progress) {
  require chances.are_true(progress), table.entries.size > 0, chances.of(table_drop(table)) is none
  claim chances.are_true(progress.after(table))

  outcomes.count_with_last(progress.done, table)
  prove every drop: Drop {
    outcomes.is_share(
      chances.of(drop),
      progress.after(table).leading_to(drop),
      outcomes.count(progress.done) * outcomes.sides(table),
    )
  } by {
    outcomes.leading_with_last(progress.done, table, progress.start, drop)
  }
}

fn total_weight(table: Table) -> Fraction {
  claim result.equals(outcomes.sides(table), 1)

  var total = Nat.zero()
  for entry in table.entries { total = total.add(Nat.from_u64(u64(entry.weight))) }
  Fraction(total, Nat.from_u64(1))
}
