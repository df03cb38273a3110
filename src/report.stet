// What the commands print.

import unicode
import ./fraction { Fraction }
import ./goals { Goal }
import ./journal { Edit }
import ./loot { Loot }
import ./percent
import ./requests { Rescale }
import ./rules { Retune }

pub fn odds_of_chests(loot: Loot, chests: [Size]) -> Text {
  chests.map(chest => odds_of_chest(loot, chest)).join("\n")
}

fn odds_of_chest(loot: Loot, chest: Size) -> Text {
  table = loot.tables[chest]
  var rows = List<List<Text>>()
  for prize, odds in loot.odds(chest) { rows.push([prize, percent.show(odds), "{odds}"]) }
  section(
    if table.kind is :protected_chest { "{table.name} (protected)" } else { table.name },
    rows,
  )
}

pub fn standing(loot: Loot, goal: Goal, odds: Fraction) -> Text {
  verdict = if goal.accepts(odds) { "met" } else { "missed" }
  "{goal.title(loot)}: {percent.show(odds)}, target {percent.show(goal.odds)}, {verdict}\n"
}

pub fn retune(change: Retune, published: Set<Size>) -> Text {
  tables = change.before.tables
  (opening, targeted) = if change.request is :rescale(rescale) {
    (total_line(change.before, rescale), Set.of([rescale.table]))
  } else {
    (
      change.goals.map(goal => opening_line(change, goal)).join(""),
      Set.of(change.goals.map(goal => goal.chest)),
    )
  }

  weights = weight_rows(change)
  if weights.is_empty() { return opening }

  var sections: List<Text> = [opening, section("Weights", weights)]
  for chest in targeted {
    if change.changed_chests.has(chest) {
      sections.push(section(tables[chest].name, odds_rows(change, chest)))
    }
  }

  others = change.changed_chests.filter(chest => not targeted.has(chest))
  for chest in others {
    sections.push(section("{tables[chest].name} changes too", odds_rows(change, chest)))
  }

  if others.is_empty() { sections.push("No other chest changes.\n") }

  unpublished = change.changed_chests.filter(chest => not published.has(chest))
  if not unpublished.is_empty() {
    names = unpublished.map(chest => tables[chest].name).join(", ")
    sections.push("No page has an odds paragraph for {names}.\n")
  }

  sections.join("\n")
}

fn opening_line(change: Retune, goal: Goal) -> Text {
  title = goal.title(change.before)
  (was, now) = (goal.odds_in(change.before), goal.odds_in(change.after))
  outcome = "{percent.show(now)} (exactly {now})"
  if now == was {
    return "{title} is already within the tolerance, at {outcome}.\n"
  }

  "{title}: {percent.show(was)} -> {outcome}\n"
}

fn total_line(before: Loot, rescale: Rescale) -> Text {
  table = before.tables[rescale.table]
  was = table.total()
  if was.to_u64() == u64(rescale.total) { return "{table.name} already totals {was}.\n" }

  "{table.name}: total {was} -> {rescale.total}\n"
}

fn weight_rows(change: Retune) -> List<List<Text>> {
  var rows = List<List<Text>>()
  for at, table in change.before.tables {
    for row, entry in table.entries {
      weight = change.after.tables[at].entries[row].weight
      if weight == entry.weight { continue }
      rows.push(["{entry.place}", table.name, entry.name, "{entry.weight}", "-> {weight}"])
    }
  }

  rows
}

fn odds_rows(change: Retune, chest: Size) -> List<List<Text>> {
  after = change.after.odds(chest)
  var rows = List<List<Text>>()
  for prize, was in change.before.odds(chest) {
    now = after.get(prize) else panic("weights are positive, so no prize disappears")
    rows.push([
      prize,
      percent.show(was),
      if now == was { "unchanged" } else { "-> {percent.show(now)}" },
    ])
  }

  rows
}

pub fn saved(edits: [Edit]) -> Text { "Saved {file_list(edits)}." }

pub fn would_save(edits: [Edit]) -> Text { "A real run would save {file_list(edits)}." }

fn file_list(edits: [Edit]) -> Text {
  if edits.is_empty() { "nothing" } else { edits.map(file => file.path).join(", ") }
}

fn section(title: Str, rows: [List<Text>]) -> Text {
  var text = "{title}\n"
  for line in unicode.format_table(rows, []).lines() { text += "  {line}\n" }
  text
}
