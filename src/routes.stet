// The part of the tables that a retune can change: those on a route from the chest to the prize.
// A targeted tier counts as a prize here, so its routes end at the arrows to it.

import ./goals { Goal }
import ./loot { Changes, Loot }
import ./source { Place }
import ./syntax { Entry, Subject, Weight }

// The chest is the first node, and each node comes before those that it draws from.
pub data Routes { nodes: List<Node> }

// A table, with a slot for each of its entries.
pub data Node { table: Size, slots: List<Slot> }

pub data Slot { place: Place, lead: Lead, weight: Weight, is_fixed: Bool }

// `elsewhere` is another prize, or a table that never gives this one.
pub type Lead = prize | node(Size) | elsewhere

pub fn Lead.is_on_route(self) -> Bool { self is not :elsewhere }

// Returns none if the chest never gives the prize.
pub fn Routes.find(loot: Loot, chest: Size, prize: Subject) -> Routes? {
  tables = tables_that_give(loot, chest, prize)
  if tables.is_empty() { return none }

  var node_of = Map<Size, Size>()
  for node, table in tables { node_of[table] = node }

  Routes {
    nodes: tables.map(table => Node {
      table,
      slots: loot.tables[table].entries.map(entry => Slot {
        place: entry.place,
        lead: lead_of(entry, prize, loot, node_of),
        weight: entry.weight,
        is_fixed: entry.is_locked,
      }),
    }),
  }
}

pub fn Routes.of(loot: Loot, goal: Goal) -> Routes {
  Routes.find(loot, goal.chest, goal.subject) else panic("a chest draws its goal's subject")
}

pub fn tables_that_give(loot: Loot, chest: Size, prize: Subject) -> List<Size> {
  var givers = Set<Size>()
  for table in loot.reached_from([chest]).reversed() {
    for entry in loot.tables[table].entries {
      gives = entry.is_for(prize) or (loot.child(entry) is some(child) and givers.has(child))
      if gives { givers.add(table) }
    }
  }

  givers.keys().reversed()
}

fn lead_of(entry: Entry, prize: Subject, loot: Loot, node_of: Map<Size, Size>) -> Lead {
  if entry.is_for(prize) { return :prize }
  child = loot.child(entry) else return :elsewhere
  if node_of.get(child) is some(node) { :node(node) } else { :elsewhere }
}

// The same routes, with every weight in these tables fixed.
pub fn Routes.holding(self, tables: Set<Size>) -> Routes {
  var nodes = copy @nodes
  for edit node in nodes {
    if not tables.has(node.table) { continue }
    for edit slot in node.slots { slot.is_fixed = true }
  }

  Routes { nodes }
}

pub fn Routes.with_changes(self, changes: Changes) -> Routes {
  var nodes = copy @nodes
  for edit node in nodes {
    for edit slot in node.slots { slot.weight = changes.get(slot.place) else slot.weight }
  }

  Routes { nodes }
}

// The same routes, to everything but the prize.
pub fn Routes.inverted(self) -> Routes {
  var nodes = copy @nodes
  for edit node in nodes {
    for edit slot in node.slots {
      slot.lead = match slot.lead {
        :prize => :elsewhere
        :elsewhere => :prize
        :node(child) => :node(child)
      }
    }
  }

  Routes { nodes }
}

// How many nodes the longest route has.
pub fn Routes.depth(self) -> Int {
  var depths = List.filled(@nodes.size, 1)
  for at, node in reverse @nodes {
    for slot in node.slots {
      if slot.lead is :node(child) { depths[at] = max(depths[at], depths[child] + 1) }
    }
  }

  depths[0]
}

// The last node that every draw comes to. The weights before it make no difference to the odds.
pub fn Routes.first_choice(self) -> Size {
  var found: Size = 0, furthest: Size = 0
  for at, node in @nodes {
    if furthest == at { found = at }
    for slot in node.slots {
      :node(child) = slot.lead else return found
      furthest = max(furthest, child)
    }
  }

  found
}

// Whether all the weights can be multiplied together, to make room for finer odds.
pub fn Node.can_scale(self) -> Bool { not @slots.any(slot => slot.is_fixed) }

pub fn Node.weights_after(self, changes: Changes) -> List<Weight> {
  @slots.map(slot => changes.get(slot.place) else slot.weight)
}
