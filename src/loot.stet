// All of a game's tables, and the exact odds that they give.

part proofs/loot

import graph { Graph }
import ./chances { Chances, Progress }
import ./fraction { Fraction, whole }
import ./outcomes { Drop, entry_drop, prize_drop, table_drop }
import ./source { Place, Replacement, Source }
import ./spelling
import ./syntax { Entry, Subject, Table, Weight }

pub type Loot {
  pub readonly files: List<Source>,
  pub readonly tables: List<Table>,
  positions: Map<Text, Size>,
  draws: Graph,
  parents_first: List<Size>,
}
  // The tables are always what the files say.
  claim are_parsed_from(@tables, @files)
  claim every table in @tables {
    every entry in table.entries {
      any file in @files { entry.is_written_in(file) }
    }
  }

  claim every table in @tables { table.entries.size > 0 }
  claim is_index(@positions, @tables)
  claim is_linked(@draws, @tables, @positions)
  claim is_order(@parents_first, @tables, @positions)

spec fn are_parsed_from(tables: [Table], files: [Source]) -> Bool {
  decreases files.size

  last = files.last() else return tables.size == 0
  syntax.parse(last) returns own
    and own.size <= tables.size
    and tables[tables.size - own.size..] == own
    and are_parsed_from(tables[..tables.size - own.size], files[..files.size - 1])
}

// Each prize's odds, with the likeliest first.
pub type Odds = Map<Text, Fraction>

pub fn Loot.parse(files: [Source]) -> Loot {
  claim if succeeds { result.files == files }

  var tables = List<Table>()
  for file in files { tables.append(syntax.parse(file)) }

  spelling.check_names(tables)
  positions = index_names(tables)
  draws = link(tables, positions)
  parents_first = sort(tables, positions, draws)
  for at, table in tables {
    if not table.targets.is_empty() { check_targets(table, subjects_drawn(at, tables, draws)) }
  }

  Loot { files, tables, positions, draws, parents_first }
}

fn check_targets(chest: Table, drawn: Set<Subject>) {
  var places = Map<Subject, Place>()
  for target in chest.targets {
    if not drawn.has(target.subject) {
      fail target.place.mistake("{chest.name} never draws \"{target.subject}\"")
    }

    if places.get(target.subject) is some(first) {
      fail target.place.mistake("\"{target.subject}\" already has a target at {first}")
    }

    places[target.subject] = target.place
  }
}

fn subjects_drawn(chest: Size, tables: [Table], draws: Graph) -> Set<Subject> {
  Set.of(draws.reachable([chest]).flat_map(at => tables[at].entries.map(entry => entry.subject())))
}

fn sort(tables: [Table], positions: Map<Text, Size>, draws: Graph) -> List<Size> {
  proved require is_index(positions, tables), is_linked(draws, tables, positions)
  claim if succeeds { is_order(result, tables, positions) }

  children_first = draws.reverse_toposort() catch cycle {
    first = tables[cycle.nodes[0]]
    route = cycle.nodes.map(at => tables[at].name).join(" -> ")
    fail first.place.mistake("a table draws from itself: {route} -> {first.name}")
  }

  prove every at in 0..tables.size { children_first.has(u32(at)) }
  proof pigeonhole(range_list(0, tables.size), at => u32.wrap(at), children_first)
  children_first.reversed().map(at => at)
}

fn index_names(tables: [Table]) -> Map<Text, Size> {
  claim if succeeds { is_index(result, tables) }

  var positions = Map<Text, Size>()
  for at, table in tables {
    if positions.get(table.name) is some(first) {
      fail table.place.mistake("\"{table.name}\" is already defined at {tables[first].place}")
    }

    positions[table.name] = at
  }

  positions
}

fn link(tables: [Table], positions: Map<Text, Size>) -> Graph {
  claim if succeeds { is_linked(result, tables, positions) }

  var edges = List<(Int, Int)>()
  for at, table in tables {
    invariant every done in 0..at {
      every entry in tables[done].entries {
        if entry.is_table {
          positions.get(entry.name) is some(child) and edges.has((done, child))
        }
      }
    }

    for entry in table.entries {
      if not entry.is_table { continue }
      child = positions.get(entry.name)
        else fail entry.place.mistake("no table is named \"{entry.name}\"")
      edges.push((at, child))
    }
  }

  Graph.from_edges(tables.size, edges) else panic("no game has a billion tables or arrows")
}

// New weights, by the place of their entries.
pub type Changes = Map<Place, Weight>

pub fn add_all(edit changes: Changes, more: Changes) {
  for place, weight in more { changes[place] = weight }
}

// Whether these are the same files, with some weights' digits replaced by other digits.
pub spec fn Loot.differs_only_in_weights(self, files: [Source]) -> Bool {
  files.size == @files.size and every at, file in @files {
    any replacements: List<Replacement> { @rewrites_weights(file, files[at], replacements) }
  }
}

spec fn Loot.rewrites_weights(
  self,
  file: Source,
  after: Source,
  replacements: [Replacement],
) -> Bool {
  file.becomes(after, replacements)
    and every each in replacements { @is_new_weight(file.path, each) }
}

spec fn Loot.is_new_weight(self, path: Text, replacement: Replacement) -> Bool {
  replacement.text.bytes.parse_digits(10) is not none and any table in @tables {
    any entry in table.entries {
      entry.place.path == path and entry.digits == replacement.span
    }
  }
}

// Rewrites those weights' digits, and parses the files afresh. So whatever is checked or published
// afterward comes from the very text that will be saved.
pub fn Loot.with_changes(self, changes: Changes) -> Loot {
  claim @differs_only_in_weights(result.files)

  by_path = @replacements_for(changes)
  var files = List<Source>()
  for at, file in @files {
    invariant files.size == at and every done in 0..at {
      any each: List<Replacement> { @rewrites_weights(@files[done], files[done], each) }
    }

    replacements = by_path.get(file.path) else []
    files.push(file.with_replacements(replacements))
  }

  Loot.parse(files) catch _ { panic("new weights can't make a file invalid") }
}

fn Loot.replacements_for(self, changes: Changes) -> Map<Text, List<Replacement>> {
  claim every path, replacements in result {
    every each in replacements { @is_new_weight(path, each) }
  }

  var by_path = Map<Text, List<Replacement>>()
  for table in @tables {
    for entry in table.entries {
      weight = changes.get(entry.place) else continue
      replacement = Replacement { span: entry.digits, text: "{weight}" }
      proof number_reads_back(weight, 0)
      by_path.get_or_insert(entry.place.path, []).push(replacement)
    }
  }

  by_path
}

// The positions in `tables` of all the chests.
pub fn Loot.chests(self) -> List<Size> {
  claim every at, table in @tables { result.has(at) == (table.kind is not :plain) }
  claim every at in result { at < @tables.size }

  @positions.values().filter(at => @tables[at].is_chest())
}

pub fn Loot.protected_chests(self) -> List<Size> {
  @chests().filter(chest => @tables[chest].kind is :protected_chest)
}

pub data UnknownChest { name: Text }

pub UnknownChest is Shown {
  fn text(self) -> Text { "no chest is named \"{@name}\"" }
}

pub fn Loot.chest_named(self, name: Str) -> Size {
  claim if succeeds { result < @tables.size and @tables[result].name == name }
  claim succeeds == any table in @tables { table.name == name and table.kind is not :plain }

  if @positions.get(name) is some(at) and @tables[at].is_chest() { return at }
  fail UnknownChest { name }
}

pub data UnknownTable { name: Text }

pub UnknownTable is Shown {
  fn text(self) -> Text { "no table or chest is named \"{@name}\"" }
}

pub fn Loot.table_named(self, name: Str) -> Size {
  claim if succeeds { result < @tables.size and @tables[result].name == name }
  claim succeeds == any table in @tables { table.name == name }

  @positions.get(name) else fail UnknownTable { name }
}

// The table that an entry draws from, or none if it's a prize.
pub fn Loot.child(self, entry: Entry) -> Size? {
  if not entry.is_table { return none }
  @positions.get(entry.name) else panic("parse has linked every entry")
}

// `starts` and every table that they lead to, each before those that it draws from.
pub fn Loot.reached_from(self, starts: [Int]) -> List<Size> {
  is_reached = @draws.reached(starts)
  @parents_first.filter(at => is_reached[at])
}

spec fn Loot.in_order(self) -> List<Table> { @parents_first.map(at => @tables[at]) }

// How many equally likely outcomes the game's dice have.
pub spec fn Loot.outcome_count(self) -> Int {
  claim result > 0

  outcomes.count(@in_order())
}

// In how many of them this drop ends in the prize.
pub spec fn Loot.wins(self, from: Drop, prize: Text) -> Int {
  outcomes.leading(@in_order(), from, prize_drop(prize))
}

// What `wins` counts is what the game does: a prize is just that prize, and a table picks one of
// its entries by weight. As no table draws from itself, no other odds would fit.
pub proof fn wins_follow_the_weights(loot: Loot, prize: Text) {
  claim every name: Text {
    loot.wins(prize_drop(name), prize) == if name == prize { loot.outcome_count() } else { 0 }
  } by {
    outcomes.a_prize_leads_to_itself(loot.in_order(), prize_drop(name), prize_drop(prize))
  }

  claim every at, table in loot.tables {
    table.entries.sum(entry => entry.weight) * loot.wins(table_drop(table), prize)
      == table.entries.sum(entry => entry.weight * loot.wins(entry_drop(entry), prize))
  } by {
    table_wins_by_weight(loot, at, prize)
  }
}

// The tables whose dice decide whether an opening comes to the subject. For a table, they're the
// ones before it, which include all that draw from it.
spec fn Loot.dice_for(self, subject: Subject) -> [Table] {
  if subject.is_table and @step_of(subject.name) is some(step) {
    @in_order()[..step]
  } else {
    @in_order()
  }
}

fn Loot.step_of(self, table: Str) -> Size? {
  claim if result is some(step) {
    step < @parents_first.size and @in_order()[step].name == table
  } else {
    every each in @tables { each.name != table }
  }

  @parents_first.find_where(at => @tables[at].name == table)
}

// How many equally likely outcomes those dice have.
pub spec fn Loot.rolls(self, subject: Subject) -> Int {
  claim result > 0

  outcomes.count(@dice_for(subject))
}

// In how many of them this drop comes to the subject. For a prize, these are its `wins`.
pub spec fn Loot.hits(self, from: Drop, subject: Subject) -> Int {
  outcomes.leading(@dice_for(subject), from, Drop {
    is_table: subject.is_table,
    name: subject.name,
  })
}

// Adds up every route from a chest to each prize.
pub fn Loot.odds(self, chest: Size) -> Odds {
  require chest < @tables.size
  claim every prize: Text {
    outcomes.is_share(result.get(prize), @wins(table_drop(@tables[chest]), prize), @outcome_count())
  }

  // The odds add up to 1.
  claim result.keys().sum(prize => @wins(table_drop(@tables[chest]), prize)) == @outcome_count()

  found = @chances_after(chest, @parents_first.size)
  prove @in_order()[..@parents_first.size] == @in_order()
  odds = likeliest_first(found.prizes)
  proof all_outcomes_are_listed(self, chest, odds)
  odds
}

// The chance that opening the chest gives that prize, or draws from that table.
pub fn Loot.chance(self, chest: Size, subject: Subject) -> Fraction {
  require chest < @tables.size
  claim result.equals(@hits(table_drop(@tables[chest]), subject), @rolls(subject))

  steps = if subject.is_table and @step_of(subject.name) is some(step) {
    step
  } else {
    @parents_first.size
  }

  @chances_after(chest, steps).get(subject) else whole(0)
}

// Opens a chest as far as the first `steps` tables. Routes can be far too many to list, so this
// visits each table once, with the whole chance of getting there.
fn Loot.chances_after(self, chest: Size, steps: Size) -> Chances {
  require chest < @tables.size, steps <= @parents_first.size
  claim result.are_true(Progress { start: table_drop(@tables[chest]), done: @in_order()[..steps] })

  is_reached = @draws.reached([chest])
  prove is_reached[chest]
  prove every at in 0..@tables.size {
    every child in 0..@tables.size {
      if is_reached[at] and @draws.has_edge(at, u32.wrap(child)) { is_reached[child] }
    }
  }

  spec start = table_drop(@tables[chest])
  var so_far = Chances.at(@tables[chest])
  for step, at in @parents_first[..steps] {
    // The chances are true so far, and the chest never comes to a table that's skipped.
    invariant so_far.are_true(Progress { start, done: @in_order()[..step] })
    invariant every each, table in @tables {
      is_reached[each] or so_far.of(table_drop(table)) is none
    }

    spec progress = Progress { start, done: @in_order()[..step] }
    prove @in_order()[..step + 1] == progress.done + [@tables[at]]
    if is_reached[at] {
      so_far.draw_from(@tables[at], proof_only(progress))
    } else {
      proof chances.skip(so_far, @tables[at], progress)
    }
  }

  so_far
}

fn likeliest_first(odds: Odds) -> Odds {
  claim every prize: Text { result.get(prize) == odds.get(prize) }

  var prizes = odds.entry_list()
  prizes.sort_with((a, b) => if a.value == b.value {
    a.key < b.key
  } else {
    b.value.is_below(a.value)
  })

  Map.of(prizes, prize => (prize.key, prize.value))
}
