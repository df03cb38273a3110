// Sorts goals into groups that can be met apart, since they share no table that may change.

import big { Nat }
import graph { UnionFind }
import ./cap
import ./fraction { Fraction, ratio, whole }
import ./goals { Goal }
import ./loot { Changes, Loot }
import ./requests { Request }
import ./routes
import ./syntax { Table }

// A float holds every whole number up to 2^53.
const largest_total = 9_007_199_254_740_991

// What a search may do: change any table but those that are held, within the cap.
pub data Freedom { max_total: Nat, held: Set<Size> = Set() }

// It holds the tables that a protected chest draws from.
pub fn Freedom.of(loot: Loot, max_total: Nat) -> Freedom {
  Freedom { max_total, held: Set.of(loot.reached_from(loot.protected_chests())) }
}

// No other goal has any say in its tables.
pub data Group {
  goals: List<Goal>,
  tables: List<Size>,  // Those on the goals' routes that may change, parents first.
  max_total: Nat,
  // What the goals come to, if they ask for one thing and nothing on its routes is locked or held.
  // Then only the cap can force any drift.
  lone: Goal?,
}

// The groups that have a missed goal. Each keeps its goals in the order given.
pub fn to_search(loot: Loot, goals: [Goal], freedom: Freedom) -> List<Group> {
  on_routes = goals.map(goal => routes.tables_that_give(loot, goal.chest, goal.subject))
  free_tables = on_routes.map(tables => {
    tables.filter(at => not freedom.held.has(at) and can_change(loot.tables[at], freedom.max_total))
  })

  var links = UnionFind(), first_goal = Map<Size, Size>()
  for at, tables in free_tables {
    for table in tables { _ = links.union(at, first_goal.get_or_insert(table, at)) }
  }

  var by_root = Map<Size, List<Size>>()
  for at in 0..goals.size { by_root.get_or_insert(links.find(at), []).push(at) }

  var found = List<Group>()
  for _, members in by_root {
    if members.all(at => goals[at].is_met_in(loot)) { continue }

    tables = Set.of(members.flat_map(at => free_tables[at]))
    own_goals = members.map(at => goals[at])
    is_free = on_routes[members[0]].all(at => {
      not freedom.held.has(at) and not loot.tables[at].entries.any(entry => entry.is_locked)
    })

    found.push(Group {
      goals: own_goals,
      tables: loot.reached_from(tables.keys()).filter(at => tables.has(at)),
      max_total: copy freedom.max_total,
      lone: if is_free { as_one(own_goals) } else { none },
    })
  }

  found
}

// A request may be for the very thing that a target is, and then their tolerances overlap.
fn as_one(goals: [Goal]) -> Goal? {
  if goals is [only] { return only }
  [a, b] = goals else return none
  if a.chest != b.chest or a.subject != b.subject { return none }

  low = larger(lowest_odds(a), lowest_odds(b))
  high = smaller(smaller(a.odds.plus(a.tolerance), b.odds.plus(b.tolerance)), whole(1))
  half = ratio(1, 2)
  Goal { ..a, odds: low.plus(high).times(half), tolerance: low.distance_to(high).times(half) }
}

fn lowest_odds(goal: Goal) -> Fraction { goal.odds.distance_to(smaller(goal.tolerance, goal.odds)) }

fn smaller(a: Fraction, b: Fraction) -> Fraction {
  if a.is_below(b) { a } else { b }
}

fn larger(a: Fraction, b: Fraction) -> Fraction {
  if a.is_below(b) { b } else { a }
}

// The lone goal, if it's one whose chest's other prizes have to stay in proportion to within 1%.
pub fn Group.bound_to_proportion(self) -> Goal? {
  goal = try @lone
  is_cap_lowered = @max_total.compare(cap.default_max_total) < 0
  if goal.subject.is_table or is_cap_lowered { none } else { goal }
}

// The same for a whole retune. It leaves out a chest in which another group has changed a table,
// since that's a retune of more than one of its prizes.
pub fn bound_goals(request: Request, before: Loot, after: Loot) -> List<Goal> {
  if request.rescale is not none { return [] }

  var found = List<Goal>()
  for group in to_search(before, request.goals(before), Freedom.of(before, request.max_total)) {
    goal = group.bound_to_proportion() else continue
    own = Set.of(group.tables)
    is_only_change = before.reached_from([goal.chest])
      .all(at => own.has(at) or after.tables[at].weights() == before.tables[at].weights())
    if is_only_change { found.push(goal) }
  }

  found
}

fn can_change(table: Table, max_total: Nat) -> Bool {
  var least = Nat.zero()
  for entry in table.entries {
    least = least.add(Nat.from_u64(if entry.is_locked { u64(entry.weight) } else { 1 }))
  }

  table.entries.size > 1
    and table.entries.any(entry => not entry.is_locked)
    and least.compare(max_total) <= 0
}

// The cap, for a search that works in floats.
pub fn Group.float_cap(self) -> F64 {
  F64(min(@max_total.to_u64() else largest_total, largest_total))
}

// Whether the changes meet the goals within the cap, in exact arithmetic.
pub fn Group.is_solved_by(self, loot: Loot, changes: Changes) -> Bool {
  after = loot.with_changes(changes)
  cap.tables_over_cap(loot.tables, after.tables, @max_total).is_empty()
    and @goals.all(goal => goal.is_met_in(after))
}
