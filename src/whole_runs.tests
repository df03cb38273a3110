// Runs commands on drawn games in untidy files, and works out from the saved text alone what the
// files and the report should say.

import random
import server/scenarios { read_file, run_command, write_file }
import ./fraction { Fraction, ratio, whole }
import ./main
import ./percent
import ./samples { PerMille, Sketch }

data Game { sketch: Sketch, protects_t2: Bool, has_crlf: Bool, has_byte_order_mark: Bool }

// Each row's weight, by table.
type Weights = List<List<Int>>

fn Game.as_file(self, text: Str) -> Text {
  mark = if @has_byte_order_mark { "\u{feff}" } else { "" }
  mark + text.replace("\n", if @has_crlf { "\r\n" } else { "\n" })
}

fn table_path(at: Int) -> Text { "game/tables/{at}.loot" }

fn Game.table_file(self, at: Int, weights: Weights, target: Str = "") -> Text {
  var text =
    "# Été 2 = 2\n [chest T{at}] {if at == 2 and @protects_t2 { "protected" } else { "" }}\n"
  for row, each in @sketch.tables[at] {
    name = if each.child(at) is some(child) { "->T{child}" } else { each.prize() }
    lock = if each.is_locked { " locked" } else { "" }
    text += "\n\t{name}{" ".repeat(row)}=\t{weights[at][row]}{lock} # was = {each.weight} locked"
  }

  @as_file(text + target)
}

fn saved_weights(at: Int) -> List<Int> {
  text = read_file(table_path(at)) else panic("the file is still there")
  rows = text.lines().filter(line => line.starts_with("\t"))
  rows.map(line => line.cut_text("=\t").1?.cut(' ').0.to_int() else panic("a row has a weight"))
}

// Follows each route in turn.
fn Game.odds(self, at: Int, prize: Str, weights: Weights) -> Fraction {
  var wins = whole(0), total = whole(0)
  for row, each in @sketch.tables[at] {
    weight = whole(weights[at][row])
    total = total.plus(weight)
    if each.child(at) is some(child) {
      wins = wins.plus(weight.times(@odds(child, prize, weights)))
    } else if each.prize() == prize {
      wins = wins.plus(weight)
    }
  }

  wins.over(total)
}

// The likeliest first, and then by name.
fn Game.prizes(self, at: Int, weights: Weights) -> List<(Text, Fraction)> {
  var prizes = samples.prizes.sorted().map(prize => (prize, @odds(at, prize, weights)))
  prizes.retain(((_, odds)) => not odds.is_zero())
  prizes.sort_with((a, b) => b.1.is_below(a.1))
  prizes
}

fn Game.page(self, paragraph: fn(Int) -> Text) -> Text {
  sections = [3, 0, 2, 1, 0].map(at => {
    "Egg (9%) is prose.\n  <!-- odds: T{at} -->\n  {paragraph(at)}\n  <!-- /odds -->"
  })

  @as_file(sections.join("\n"))
}

fn Game.true_page(self, weights: Weights) -> Text {
  @page(at => {
    items = @prizes(at, weights).map(((prize, odds)) => "{prize} ({percent.show(odds)})")
    "Each T{at} holds one of these: {items.join(", ")}."
  })
}

test "set keeps every rule in the files that it saves, or writes nothing" (
  game: Game,
  per_mille: PerMille,
) with scenarios {
  tables = [0, 1, 2, 3]
  before: Weights = tables.map(at => game.sketch.tables[at].map(row => Int(row.weight)))
  if game.odds(0, "Egg", before).is_zero() { return }

  scenarios.run(main.main, autostart: false, () => {
    stale_page = game.page(_ => "Stale,\non two lines.")
    write_file("game/odds.md", stale_page)
    for at in tables { write_file(table_path(at), game.table_file(at, before)) }

    run = run_command("game set T0 Egg {per_mille}/1000 --tolerance 0.01%")
    after = tables.map(at => saved_weights(at))
    for at in tables {
      expect read_file(table_path(at)) == game.table_file(at, after)
    }

    if run.exit_code == 1 {
      expect after == before and read_file("game/odds.md") == stale_page
      return
    }

    expect run.exit_code == 0
    expect read_file("game/odds.md") == game.true_page(after)
    miss = game.odds(0, "Egg", after).distance_to(ratio(per_mille, 1000))
    expect not ratio(1, 10_000).is_below(miss)
    for at in tables {
      for row, each in game.sketch.tables[at] {
        expect after[at][row] >= 1 and (after[at][row] == each.weight or not each.is_locked)
      }

      has_changed = game.prizes(at, after) != game.prizes(at, before)
      expect run.stdout.contains("\nT{at} changes too\n") == (has_changed and at != 0)
      expect not (has_changed and at == 2 and game.protects_t2)
    }
  })
}

type SmallCap = Int where 10 <= it <= 2000

test "set and tune save only what meets every target within the cap, and keep the target lines" (
  game: Game,
  seed: u32,
  cap: SmallCap,
  uses_set: Bool,
) with scenarios {
  set_time_limit(120s)
  tables = [0, 1, 2, 3]
  before: Weights = tables.map(at => game.sketch.tables[at].map(row => Int(row.weight)))

  // These odds are in reach, unless the cap or the protected chest is in the way.
  var rng = random.new(seed)
  planted = game.sketch.reweighted(edit rng)
  targeted = [0, 1, 3].filter(at => percent.is_uncertain(planted.odds(at, "Egg")))
  if not targeted.has(0) { return }

  command = if uses_set { "set T0 Egg {planted.odds(0, "Egg")}" } else { "tune" }
  lines = tables.map(at => {
    is_written = targeted.has(at) and not (uses_set and at == 0)
    if is_written { "\n target  Egg :{planted.odds(at, "Egg")} # was = 1" } else { "" }
  })

  scenarios.run(main.main, autostart: false, () => {
    stale_page = game.page(_ => "Stale.")
    write_file("game/odds.md", stale_page)
    for at in tables {
      write_file(table_path(at), game.table_file(at, before, lines[at]))
    }

    run = run_command("game {command} --max-total {cap}")
    after = tables.map(at => saved_weights(at))
    for at in tables {
      expect read_file(table_path(at)) == game.table_file(at, after, lines[at])
    }

    if run.exit_code == 1 {
      expect after == before and read_file("game/odds.md") == stale_page
      return
    }

    expect run.exit_code == 0 and run_command("game targets").exit_code == 0
    expect read_file("game/odds.md") == game.true_page(after)
    for at in targeted {
      odds = planted.odds(at, "Egg")
      miss = game.odds(at, "Egg", after).distance_to(odds).times(whole(200))
      expect not odds.is_below(miss) and not odds.complement().is_below(miss)
    }

    for at in tables {
      has_changed = game.prizes(at, after) != game.prizes(at, before)
      heading = if targeted.has(at) { "T{at}" } else { "T{at} changes too" }
      expect run.stdout.contains("\n{heading}\n") == has_changed
      if after[at] == before[at] { continue }

      expect after[at].sum() <= cap
      expect not (game.protects_t2 and game.sketch.leads_to(2, at))
      expect targeted.any(chest => game.sketch.leads_to(chest, at))
      expect not game.odds(at, "Egg", before).is_zero()
      for row, each in game.sketch.tables[at] {
        expect after[at][row] == each.weight or not each.is_locked
      }
    }
  })
}

// Hands out one unit at a time, to the first of the entries that are owed the most.
fn plain_shares(weights: [Int], total: Int) -> List<Int> {
  var shares = List.filled(weights.size, 0)
  for _ in 0..total {
    owed = List.filled_by(weights.size, row => weights[row] * total - shares[row] * weights.sum())
    shares[
      owed.find_where(own => owed.all(other => other <= own)) else panic("one is the most")
    ] += 1
  }

  shares
}

type Position = Int where 0 <= it <= 3

test "rescale saves the plain shares, unless they break a rule, and then writes nothing" (
  seed: u32,
  chosen: Position,
  protects_t2: Bool,
  has_crlf: Bool,
) with scenarios {
  set_time_limit(120s)
  var rng = random.new(seed)
  drawn = samples.random_sketch(edit rng)
  sketch = if rng.below(4) == 0 { drawn } else { drawn.without_locks() }
  game = Game { sketch, protects_t2, has_crlf, has_byte_order_mark: false }
  tables = [0, 1, 2, 3]
  before: Weights = tables.map(at => sketch.tables[at].map(row => Int(row.weight)))
  was = before[chosen].sum()
  total = [was, 3 * was, 1 + rng.below(20), 100, 1 + rng.below(1000)][rng.below(5)]
  after: Weights =
    tables.map(at => if at == chosen { plain_shares(before[at], total) } else { before[at] })

  // The target in T1 is missed from the start, and the others are met.
  targeted = tables.filter(at => percent.is_uncertain(game.odds(at, "Egg", before)))
  lines = tables.map(at => {
    odds = if at == 1 { ratio(1, 1_000_003) } else { game.odds(at, "Egg", before) }
    if targeted.has(at) {
      "\n target Egg: {odds} within {if at == 1 { "0" } else { "0.2%" }}"
    } else {
      ""
    }
  })

  undone = targeted.filter(at => {
    at != 1
      and ratio(1, 500)
        .is_below(game.odds(at, "Egg", after).distance_to(game.odds(at, "Egg", before)))
  })

  changed = tables.filter(at => game.prizes(at, after) != game.prizes(at, before))
  moves_a_lock = any row, each in sketch.tables[chosen] {
    each.is_locked and after[chosen][row] != each.weight
  }

  reasons: List<Text> = if moves_a_lock {
    ["locked weight"]
  } else if after[chosen].has(0) {
    ["weight at 0"]
  } else if not undone.is_empty() {
    undone.map(at => "(tables/{at}.loot:{4 + before[at].size})")
  } else if protects_t2 and changed.has(2) {
    ["protected chest: T2"]
  } else {
    []
  }

  scenarios.run(main.main, autostart: false, () => {
    stale_page = game.page(_ => "Stale.")
    write_file("game/odds.md", stale_page)
    for at in tables {
      write_file(table_path(at), game.table_file(at, before, lines[at]))
    }

    run = run_command("game rescale T{chosen} {total}")
    for at in tables {
      expect read_file(table_path(at))
        == game.table_file(at, if reasons.is_empty() { after } else { before }, lines[at])
    }

    if not reasons.is_empty() {
      expect run.exit_code == 1 and reasons.all(reason => run.stderr.contains(reason))
      expect run.stdout == "" and read_file("game/odds.md") == stale_page
      return
    }

    expect run.exit_code == 0 and saved_weights(chosen).sum() == total
    expect read_file("game/odds.md") == game.true_page(after)
    opening = if total == was { " already totals {was}." } else { ": total {was} -> {total}" }
    expect run.stdout.starts_with("T{chosen}{opening}\n\n")
    for at in tables {
      expect run.stdout.contains("\nT{at}\n") == (changed.has(at) and at == chosen)
      expect run.stdout.contains("\nT{at} changes too\n") == (changed.has(at) and at != chosen)
    }
  })
}
