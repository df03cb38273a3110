// A group's tables as a search sees them: the levers that it can move, and the flows that they
// steer.

import ./cap
import ./flows { Branch, End, Flow, Quantity }
import ./groups { Group }
import ./levers { Lever }
import ./loot { Changes, Loot }
import ./routes { Node, Routes }
import ./source { Place }
import ./syntax { Subject }
import ./tidying { Ratios }

pub data Network {
  nodes: List<Node>,  // The group's tables, from `merged_nodes`.
  levers: List<Lever>,
  levers_of: List<List<Size>>,  // By node.
  locked_totals: List<F64>,     // By node.
  max_total: F64,
  goals: List<Flow>,           // Each has two outlets: a hit and a miss.
  nodes_of: List<List<Size>>,  // By goal: those on its routes.
  zones: List<Zone>,
}

// Entries that should stay in proportion: those below a chest or one of its targeted tiers, as far
// as the chest's targets. Each outlet stands for this many of them.
pub data Zone { flow: Flow, entry_counts: List<F64> }

pub fn Network.of(loot: Loot, group: Group) -> Network {
  all_routes = group.goals.map(goal => Routes.of(loot, goal))
  nodes = merged_nodes(all_routes, group.tables)
  all_levers = levers.all(nodes)
  var levers_of = List.filled(nodes.size, List<Size>())
  for at, lever in all_levers { levers_of[lever.node].push(at) }

  wiring = Wiring(loot, nodes, all_levers)
  var zones = List<Zone>()
  for chest, goals in group.goals.group_by(goal => goal.chest) {
    zones.append(wiring.zones(chest, Set.of(goals.map(goal => goal.subject))))
  }

  Network {
    nodes,
    levers: all_levers,
    levers_of,
    locked_totals: nodes.map(node => node.slots.sum(slot => if slot.is_fixed {
      F64(slot.weight)
    } else {
      0.0
    })),
    max_total: cap.as_float(group.max_total),
    goals: all_routes.map(routes => wiring.goal_flow(routes)),
    nodes_of: all_routes.map(
      routes => routes.nodes.filter_map(node => group.tables.find(node.table))
    ),
    zones,
  }
}

// The logarithm of how much likelier the goal's subject is to be drawn than not. On this scale,
// odds near 100% are as easy to tell apart as those near 0%.
pub fn Network.log_odds(self, goal: Size, totals: [F64], is_free: [Bool]) -> Quantity {
  outlets = @goals[goal].log_chances(totals, is_free)
  outlets[0].minus(outlets[1])
}

pub fn Network.original_totals(self) -> List<F64> { @levers.map(lever => lever.original_total) }

pub fn Network.can_scale(self, node: Size) -> Bool { @locked_totals[node] == 0.0 }

pub fn Network.oversized_nodes(self) -> List<Size> {
  totals = @original_totals()
  List.filled_by(@nodes.size, at => Size(at)).filter(at => @node_total(at, totals) > @max_total)
}

pub fn Network.node_total(self, node: Size, totals: [F64]) -> F64 {
  @locked_totals[node] + @levers_of[node].sum(lever => totals[lever])
}

// The totals have to be whole, and within the cap in each table that changes.
pub fn Network.changes_for(self, totals: [F64]) -> Changes {
  var ratios = Ratios()
  for at, node in @nodes {
    if @levers_of[at].all(lever => totals[lever] == @levers[lever].original_total) { continue }

    var weights = node.slots.map(slot => slot.weight)
    for lever in @levers_of[at] {
      levers.share_into(edit weights, @levers[lever].members, totals[lever])
    }

    ratios[at] = weights
  }

  tidying.changes_for(@nodes, ratios, :limited(@max_total)) else panic("no lever has a fixed slot")
}

// A slot that's on any goal's route keeps its lead from one such goal. So a merged node only tells
// which of its slots are on a route, and it's the flows that say where they go.
fn merged_nodes(all_routes: [Routes], tables: [Size]) -> List<Node> {
  var by_table = Map<Size, Node>()
  for routes in all_routes {
    for node in routes.nodes {
      edit merged = by_table.get_or_insert_by(node.table, () => copy node)
      for row, slot in node.slots {
        if slot.lead.is_on_route() { merged.slots[row].lead = slot.lead }
      }
    }
  }

  tables.map(table => by_table[table])
}

type Wiring {
  loot: read Loot,
  free_tables: Set<Size>,
  on_routes: Set<Place>,
  shares: Map<Place, (Size, F64)>,  // Each free entry's lever, and its part of that lever's total.
}

fn Wiring.new(loot: Loot, nodes: [Node], all_levers: [Lever]) -> Wiring {
  var shares = Map<Place, (Size, F64)>()
  for at, lever in all_levers {
    for member in lever.members {
      shares[nodes[lever.node].slots[member.row].place] =
        (at, member.original / lever.original_total)
    }
  }

  slots = nodes.flat_map(node => node.slots.filter(slot => slot.lead.is_on_route()))
  Wiring {
    loot,
    free_tables: Set.of(nodes.map(node => node.table)),
    on_routes: Set.of(slots.map(slot => slot.place)),
    shares,
  }
}

fn Wiring.branch(self, place: Place, weight: Int, end: End) -> Branch {
  (lever, amount) = @shares.get(place) else return Branch { end, lever: none, amount: F64(weight) }
  Branch { end, lever, amount }
}

fn Wiring.goal_flow(self, routes: Routes) -> Flow {
  stops = routes.nodes.map(node => flows.merged(node.slots.map(slot => {
    end: End = match slot.lead {
      :prize => :outlet(0)
      :elsewhere => :outlet(1)
      :node(child) => :stop(child)
    }

    @branch(slot.place, slot.weight, end)
  })))

  Flow { stops, outlet_count: 2 }
}

fn Wiring.zones(self, chest: Size, subjects: Set<Subject>) -> List<Zone> {
  // An arrow to any other table counts as one entry, since nothing below it can drift.
  var opened = Set<Size>(), roots: List<Size> = [chest]
  for at in reverse @loot.reached_from([chest]) {
    table = @loot.tables[at]
    matters = @free_tables.has(at) or table.entries.any(entry => {
      subjects.has(entry.subject()) or (@loot.child(entry) is some(child) and opened.has(child))
    })

    if matters { opened.add(at) }
    if subjects.any(subject => subject.is_table and subject.name == table.name) { roots.push(at) }
  }

  roots.map(root => @zone(root, subjects, opened)).filter(zone => zone.entry_counts.size > 1)
}

fn Wiring.zone(self, root: Size, subjects: Set<Subject>, opened: Set<Size>) -> Zone {
  stop_of = @stops_below(root, subjects, opened)
  var stops = List<List<Branch>>(), entry_counts = List<F64>()
  for table, _ in stop_of {
    // The entries that are on no route share an outlet. So a free one gains nothing by leaving the
    // locked ones beside it, to follow others that are forced to drift.
    var branches = List<Branch>(), outlets = Map<Size?, Size>()
    for row, entry in @loot.tables[table].entries {
      end: End = if subjects.has(entry.subject()) {
        :ignored
      } else if @loot.child(entry) is some(child) and stop_of.get(child) is some(stop) {
        :stop(stop)
      } else {
        outlet = outlets.get_or_insert(
          if @on_routes.has(entry.place) { row } else { none },
          entry_counts.size,
        )
        entry_counts.grow_to(outlet + 1, 0.0)
        entry_counts[outlet] += 1.0
        :outlet(outlet)
      }

      branches.push(@branch(entry.place, entry.weight, end))
    }

    stops.push(flows.merged(branches))
  }

  Zone { flow: Flow { stops, outlet_count: entry_counts.size }, entry_counts }
}

// Numbers the opened tables that the root comes to, without going through a targeted tier.
fn Wiring.stops_below(
  self,
  root: Size,
  subjects: Set<Subject>,
  opened: Set<Size>,
) -> Map<Size, Size> {
  var stop_of = Map<Size, Size>(), entered = Set.of([root])
  for table in @loot.reached_from([root]) {
    if not entered.has(table) { continue }
    stop_of[table] = stop_of.size
    for entry in @loot.tables[table].entries {
      child = @loot.child(entry) else continue
      if opened.has(child) and not subjects.has(entry.subject()) { entered.add(child) }
    }
  }

  stop_of
}
