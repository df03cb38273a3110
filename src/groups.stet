// Sorts goals into groups that can be met apart, since they share no table that may change.

import big { Nat }
import graph { UnionFind }
import ./cap
import ./goals { Goal, as_one }
import ./loot { Changes, Loot }
import ./routes
import ./syntax { Table }

// What a search may do: change any table but those that are held, within the cap.
pub data Freedom { max_total: Nat, held: Set<Size> = Set() }

// It holds the tables that a protected chest draws from.
pub fn Freedom.of(loot: Loot, max_total: Nat) -> Freedom {
  Freedom { max_total, held: Set.of(loot.reached_from(loot.protected_chests())) }
}

// No other goal has any say in its tables.
pub data Group {
  goals: List<Goal>,
  tables: List<Size>,  // Those on the goals' routes that may change, parents first.
  max_total: Nat,
  // What the goals come to, if they ask for one thing and nothing on its routes is locked or held.
  // Then only the cap can force any drift.
  lone: Goal?,
}

// The groups that have a missed goal. Each keeps its goals in the order given.
pub fn to_search(loot: Loot, goals: [Goal], freedom: Freedom) -> List<Group> {
  on_routes = goals.map(goal => routes.tables_that_give(loot, goal.chest, goal.subject))
  free_tables = on_routes.map(tables => {
    tables.filter(at => not freedom.held.has(at) and can_change(loot.tables[at], freedom.max_total))
  })

  var links = UnionFind(), first_goal = Map<Size, Size>()
  for at, tables in free_tables {
    for table in tables { _ = links.union(at, first_goal.get_or_insert(table, at)) }
  }

  var by_root = Map<Size, List<Size>>()
  for at in 0..goals.size { by_root.get_or_insert(links.find(at), []).push(at) }

  var found = List<Group>()
  for _, members in by_root {
    if members.all(at => goals[at].is_met_in(loot)) { continue }

    tables = Set.of(members.flat_map(at => free_tables[at]))
    own_goals = members.map(at => goals[at])
    is_free = on_routes[members[0]].all(at => {
      not freedom.held.has(at) and not loot.tables[at].entries.any(entry => entry.is_locked)
    })

    found.push(Group {
      goals: own_goals,
      tables: loot.reached_from(tables.keys()).filter(at => tables.has(at)),
      max_total: copy freedom.max_total,
      lone: if is_free { as_one(own_goals) } else { none },
    })
  }

  found
}

fn can_change(table: Table, max_total: Nat) -> Bool {
  var least = Nat.zero()
  for entry in table.entries {
    least = least.add(Nat.from_u64(if entry.is_locked { u64(entry.weight) } else { 1 }))
  }

  table.entries.size > 1
    and table.entries.any(entry => not entry.is_locked)
    and least.compare(max_total) <= 0
}

// `over_cap` is for changes that do meet every goal.
pub type Verdict = solved | over_cap | missed

// Every search's weights are judged here, in exact arithmetic.
pub fn Group.judge(self, loot: Loot, changes: Changes) -> Verdict {
  after = loot.with_changes(changes)
  if not @goals.all(goal => goal.is_met_in(after)) { return :missed }

  too_large = cap.tables_over_cap(loot.tables, after.tables, @max_total)
  if too_large.is_empty() { :solved } else { :over_cap }
}
