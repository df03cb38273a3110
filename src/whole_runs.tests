// Runs `set` on drawn games in untidy files, and works out from the saved text alone what the files
// and the report should say.

import random
import server/scenarios { read_file, run_command, write_file }
import ./fraction { Fraction, ratio, whole }
import ./main
import ./percent
import ./samples { Sketch }

type PerMille = Int where 1 <= it <= 999

data Game { sketch: Sketch, protects_t2: Bool, has_crlf: Bool, has_byte_order_mark: Bool }

// Each row's weight, by table.
type Weights = List<List<Int>>

fn Game.as_file(self, text: Str) -> Text {
  mark = if @has_byte_order_mark { "\u{feff}" } else { "" }
  mark + text.replace("\n", if @has_crlf { "\r\n" } else { "\n" })
}

fn table_path(at: Int) -> Text { "game/tables/{at}.loot" }

fn Game.table_file(self, at: Int, weights: Weights, target: Str = "") -> Text {
  var text =
    "# Été 2 = 2\n [chest T{at}] {if at == 2 and @protects_t2 { "protected" } else { "" }}\n"
  for row, each in @sketch.tables[at] {
    name = if each.child(at) is some(child) { "->T{child}" } else { each.prize() }
    lock = if each.is_locked { " locked" } else { "" }
    text += "\n\t{name}{" ".repeat(row)}=\t{weights[at][row]}{lock} # was = {each.weight} locked"
  }

  @as_file(text + target)
}

fn saved_weights(at: Int) -> List<Int> {
  text = read_file(table_path(at)) else panic("the file is still there")
  rows = text.lines().filter(line => line.starts_with("\t"))
  rows.map(line => line.cut_text("=\t").1?.cut(' ').0.to_int() else panic("a row has a weight"))
}

// Follows each route in turn.
fn Game.odds(self, at: Int, prize: Str, weights: Weights) -> Fraction {
  var wins = whole(0), total = whole(0)
  for row, each in @sketch.tables[at] {
    weight = whole(weights[at][row])
    total = total.plus(weight)
    if each.child(at) is some(child) {
      wins = wins.plus(weight.times(@odds(child, prize, weights)))
    } else if each.prize() == prize {
      wins = wins.plus(weight)
    }
  }

  wins.over(total)
}

// The likeliest first, and then by name.
fn Game.prizes(self, at: Int, weights: Weights) -> List<(Text, Fraction)> {
  var prizes = samples.prizes.sorted().map(prize => (prize, @odds(at, prize, weights)))
  prizes.retain(((_, odds)) => not odds.is_zero())
  prizes.sort_with((a, b) => b.1.is_below(a.1))
  prizes
}

fn Game.page(self, paragraph: fn(Int) -> Text) -> Text {
  sections = [3, 0, 2, 1, 0].map(at => {
    "Egg (9%) is prose.\n  <!-- odds: T{at} -->\n  {paragraph(at)}\n  <!-- /odds -->"
  })

  @as_file(sections.join("\n"))
}

fn Game.true_page(self, weights: Weights) -> Text {
  @page(at => {
    items = @prizes(at, weights).map(((prize, odds)) => "{prize} ({percent.show(odds)})")
    "Each T{at} holds one of these: {items.join(", ")}."
  })
}

test "set keeps every rule in the files that it saves, or writes nothing" (
  game: Game,
  per_mille: PerMille,
) with scenarios {
  tables = [0, 1, 2, 3]
  before: Weights = tables.map(at => game.sketch.tables[at].map(row => Int(row.weight)))
  if game.odds(0, "Egg", before).is_zero() { return }

  scenarios.run(main.main, autostart: false, () => {
    stale_page = game.page(_ => "Stale,\non two lines.")
    write_file("game/odds.md", stale_page)
    for at in tables { write_file(table_path(at), game.table_file(at, before)) }

    run = run_command("game set T0 Egg {per_mille}/1000 --tolerance 0.01%")
    after = tables.map(at => saved_weights(at))
    for at in tables {
      expect read_file(table_path(at)) == game.table_file(at, after)
    }

    if run.exit_code == 1 {
      expect after == before and read_file("game/odds.md") == stale_page
      return
    }

    expect run.exit_code == 0
    expect read_file("game/odds.md") == game.true_page(after)
    miss = game.odds(0, "Egg", after).distance_to(ratio(per_mille, 1000))
    expect not ratio(1, 10_000).is_below(miss)
    for at in tables {
      for row, each in game.sketch.tables[at] {
        expect after[at][row] >= 1 and (after[at][row] == each.weight or not each.is_locked)
      }

      has_changed = game.prizes(at, after) != game.prizes(at, before)
      expect run.stdout.contains("\nT{at} changes too\n") == (has_changed and at != 0)
      expect not (has_changed and at == 2 and game.protects_t2)
    }
  })
}

type SmallCap = Int where 10 <= it <= 2000

test "set and tune save only what meets every target within the cap, and keep the target lines" (
  game: Game,
  seed: u32,
  cap: SmallCap,
  uses_set: Bool,
) with scenarios {
  set_time_limit(120s)
  tables = [0, 1, 2, 3]
  before: Weights = tables.map(at => game.sketch.tables[at].map(row => Int(row.weight)))

  // These odds are in reach, unless the cap or the protected chest is in the way.
  var rng = random.new(seed)
  planted = game.sketch.reweighted(edit rng)
  targeted = [0, 1, 3].filter(at => percent.is_uncertain(planted.odds(at, "Egg")))
  if not targeted.has(0) { return }

  command = if uses_set { "set T0 Egg {planted.odds(0, "Egg")}" } else { "tune" }
  lines = tables.map(at => {
    is_written = targeted.has(at) and not (uses_set and at == 0)
    if is_written { "\n target  Egg :{planted.odds(at, "Egg")} # was = 1" } else { "" }
  })

  scenarios.run(main.main, autostart: false, () => {
    stale_page = game.page(_ => "Stale.")
    write_file("game/odds.md", stale_page)
    for at in tables {
      write_file(table_path(at), game.table_file(at, before, lines[at]))
    }

    run = run_command("game {command} --max-total {cap}")
    after = tables.map(at => saved_weights(at))
    for at in tables {
      expect read_file(table_path(at)) == game.table_file(at, after, lines[at])
    }

    if run.exit_code == 1 {
      expect after == before and read_file("game/odds.md") == stale_page
      return
    }

    expect run.exit_code == 0 and run_command("game targets").exit_code == 0
    expect read_file("game/odds.md") == game.true_page(after)
    for at in targeted {
      odds = planted.odds(at, "Egg")
      miss = game.odds(at, "Egg", after).distance_to(odds).times(whole(200))
      expect not odds.is_below(miss) and not odds.complement().is_below(miss)
    }

    for at in tables {
      has_changed = game.prizes(at, after) != game.prizes(at, before)
      heading = if targeted.has(at) { "T{at}" } else { "T{at} changes too" }
      expect run.stdout.contains("\n{heading}\n") == has_changed
      if after[at] == before[at] { continue }

      expect after[at].sum() <= cap
      expect not (game.protects_t2 and game.sketch.leads_to(2, at))
      expect targeted.any(chest => game.sketch.leads_to(chest, at))
      expect not game.odds(at, "Egg", before).is_zero()
      for row, each in game.sketch.tables[at] {
        expect after[at][row] == each.weight or not each.is_locked
      }
    }
  })
}
