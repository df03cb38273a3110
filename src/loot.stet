// All of a game's tables, and the exact odds that they give.

import big { Nat }
import graph { Graph }
import ./fraction { Fraction, whole }
import ./source { Place, Replacement, Source }
import ./syntax { Entry, Table, Weight }

// Only `parse` makes one, so the tables are always what the files say.
pub type Loot {
  pub readonly files: List<Source>,
  pub readonly tables: List<Table>,
  positions: Map<Text, Size>,
  draws: Graph,
  parents_first: List<Size>,
}

// Each prize's odds, with the likeliest first.
pub type Odds = Map<Text, Fraction>

pub fn Loot.parse(files: [Source]) -> Loot {
  var tables = List<Table>()
  for file in files { tables.append(syntax.parse(file)) }

  positions = index_names(tables)
  draws = link(tables, positions)
  children_first = draws.reverse_toposort() catch cycle {
    first = tables[cycle.nodes[0]]
    route = cycle.nodes.map(at => tables[at].name).join(" -> ")
    fail first.place.mistake("a table draws from itself: {route} -> {first.name}")
  }

  Loot { files, tables, positions, draws, parents_first: children_first.reversed().map(at => at) }
}

fn index_names(tables: [Table]) -> Map<Text, Size> {
  var positions = Map<Text, Size>()
  for at, table in tables {
    if positions.get(table.name) is some(first) {
      fail table.place.mistake("\"{table.name}\" is already defined at {tables[first].place}")
    }

    positions[table.name] = at
  }

  positions
}

fn link(tables: [Table], positions: Map<Text, Size>) -> Graph {
  var draws = Graph.new()
  for table in tables {
    for entry in table.entries {
      if not entry.is_table { continue }
      child = positions.get(entry.name)
        else fail entry.place.mistake("no table is named \"{entry.name}\"")
      draws.add(child)
    }

    draws.end_node()
  }

  draws
}

// New weights, by the place of their entries.
pub type Changes = Map<Place, Weight>

// Rewrites those weights' digits, and parses the files afresh. So whatever is checked or published
// afterward comes from the very text that will be saved.
pub fn Loot.with_changes(self, changes: Changes) -> Loot {
  var by_path = Map<Text, List<Replacement>>()
  for table in @tables {
    for entry in table.entries {
      weight = changes.get(entry.place) else continue
      replacement = Replacement { span: entry.digits, text: "{weight}" }
      by_path.get_or_insert(entry.place.path, []).push(replacement)
    }
  }

  files = @files.map(file => file.with_replacements(by_path.get(file.path) else []))
  Loot.parse(files) catch _ { panic("new weights can't make a file invalid") }
}

// The positions in `tables` of all the chests.
pub fn Loot.chests(self) -> List<Size> { @positions.values().filter(at => @tables[at].is_chest()) }

pub data UnknownChest { name: Text }

pub UnknownChest is Shown {
  fn text(self) -> Text { "no chest is named \"{@name}\"" }
}

pub fn Loot.chest_named(self, name: Str) -> Size {
  if @positions.get(name) is some(at) and @tables[at].is_chest() { return at }
  fail UnknownChest { name }
}

// The table that an entry draws from, or none if it's a prize.
pub fn Loot.child(self, entry: Entry) -> Size? {
  if not entry.is_table { return none }
  @positions.get(entry.name) else panic("parse has linked every entry")
}

// `starts` and every table that they lead to, each before those that it draws from.
pub fn Loot.reached_from(self, starts: [Int]) -> List<Size> {
  is_reached = @draws.reached(starts)
  @parents_first.filter(at => is_reached[at])
}

// Adds up every route from a chest to each prize. Routes can be far too many to list, so this
// visits each table once, with the whole chance of getting there.
pub fn Loot.odds(self, chest: Size) -> Odds {
  var table_odds = Odds(), prize_odds = Odds()
  table_odds[@tables[chest].name] = whole(1)
  for at in @reached_from([chest]) {
    table = @tables[at]
    arrival = table_odds.get(table.name) else panic("a table comes after its parents")
    per_weight = arrival.over(total_weight(table))
    for entry in table.entries {
      edit odds = if entry.is_table { table_odds } else { prize_odds }
      edit sum = odds.get_or_insert(entry.name, whole(0))
      sum = sum.plus(per_weight.times(whole(entry.weight)))
    }
  }

  likeliest_first(prize_odds)
}

pub fn total_weight(table: Table) -> Fraction {
  var total = Nat.zero()
  for entry in table.entries { total = total.add(Nat.from_u64(u64(entry.weight))) }
  Fraction(total, Nat.from_u64(1))
}

fn likeliest_first(odds: Odds) -> Odds {
  var prizes = odds.entry_list()
  prizes.sort_with((a, b) => if a.value == b.value {
    a.key < b.key
  } else {
    b.value.is_below(a.value)
  })

  Map.of(prizes, prize => (prize.key, prize.value))
}
