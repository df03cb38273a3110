part of loot

spec fn is_index(positions: Map<Text, Size>, tables: [Table]) -> Bool {
  (every at, table in tables { positions.get(table.name) == at })
    and every name, at in positions { at < tables.size and tables[at].name == name }
}

spec fn is_linked(draws: Graph, tables: [Table], positions: Map<Text, Size>) -> Bool {
  draws.node_count == tables.size and every at, table in tables {
    every entry in table.entries {
      if entry.is_table {
        positions.get(entry.name) is some(child) and draws.has_edge(at, u32.wrap(child))
      }
    }
  }
}

// It has every table once, and each comes before those that it draws from.
spec fn is_order(order: [Size], tables: [Table], positions: Map<Text, Size>) -> Bool {
  (every at in order { at < tables.size })
    and (every at in 0..tables.size { order.has(at) })
    and (every a in 0..order.size {
      every b in 0..a { order[a] != order[b] }
    })
    and every step, at in order {
      every entry in tables[at].entries {
        if entry.is_table {
          any later in step + 1..order.size { positions.get(entry.name) == order[later] }
        }
      }
    }
}

proof fn order_is_valid(loot: Loot) {
  claim outcomes.is_parents_first(loot.in_order()), outcomes.has_unique_names(loot.in_order())
}

proof fn table_wins_by_weight(loot: Loot, at: Int, prize: Text) {
  require 0 <= at < loot.tables.size

  spec table = loot.tables[at]
  claim table.entries.sum(entry => entry.weight) * loot.wins(table_drop(table), prize)
    == table.entries.sum(entry => entry.weight * loot.wins(entry_drop(entry), prize))

  order_is_valid(loot)
  prove loot.parents_first.has(at)
  if loot.parents_first.find_where(each => each == at) is some(step) {
    outcomes.a_table_leads_by_weight(loot.in_order(), step, prize_drop(prize))
    outcomes.by_weight_is_a_sum(table.entries, loot.in_order(), prize_drop(prize))
  }
}

proof fn all_outcomes_are_listed(loot: Loot, chest: Int, odds: Odds) {
  require 0 <= chest < loot.tables.size

  spec start = table_drop(loot.tables[chest])

  require every prize: Text { odds.has(prize) or loot.wins(start, prize) == 0 }

  claim odds.keys().sum(prize => loot.wins(start, prize)) == loot.outcome_count()

  outcomes.prizes_share_all(loot.in_order(), start, odds.keys())
}

pub proof fn Loot.unchanged_is_allowed(self) {
  claim @differs_only_in_weights(@files)

  prove every file in @files { @rewrites_weights(file, file, List<Replacement>()) }
}
