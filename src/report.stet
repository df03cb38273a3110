// What the commands print.

import unicode
import ./journal { Edit }
import ./loot { Loot }
import ./percent

pub fn odds_of_chests(loot: Loot, chests: [Size]) -> Text {
  chests.map(chest => odds_of_chest(loot, chest)).join("\n")
}

fn odds_of_chest(loot: Loot, chest: Size) -> Text {
  table = loot.tables[chest]
  var rows = List<List<Text>>()
  for prize, odds in loot.odds(chest) { rows.push([prize, percent.show(odds), "{odds}"]) }
  section(
    if table.kind is :protected_chest { "{table.name} (protected)" } else { table.name },
    rows,
  )
}

fn section(title: Str, rows: [List<Text>]) -> Text {
  var text = "{title}\n"
  for line in unicode.format_table(rows, []).lines() { text += "  {line}\n" }
  text
}

pub fn saved(edits: [Edit]) -> Text { "Saved {edits.map(file => file.path).join(", ")}." }
