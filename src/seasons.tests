// Tunes drawn games to several targets at once.

import big { Nat }
import random
import ./fraction { Fraction, ratio, whole }
import ./percent
import ./refusals { Refusal }
import ./samples {
  Sketch, allowed_drift, drift_between, egg_goal, goal_for, loot_of, set_request, tune_request,
}
import ./tuner

data Line { chest: Int, subject: Text, odds: Fraction }

// Every target that the sketch meets exactly.
fn possible_targets(sketch: Sketch) -> List<Line> {
  var lines = List<Line>()
  for chest in 0..4 {
    for prize in samples.prizes {
      lines.push(Line { chest, subject: prize, odds: sketch.odds(chest, prize) })
    }

    for tier in chest + 1..4 {
      lines.push(Line { chest, subject: "-> T{tier}", odds: sketch.tier_odds(chest, tier) })
    }
  }

  lines.filter(line => percent.is_uncertain(line.odds))
}

fn with_targets(sketch: Sketch, lines: [Line]) -> Text {
  var text = sketch.text()
  for line in lines {
    text = text.replace("T{line.chest}]", "T{line.chest}]\ntarget {line.subject}: {line.odds}")
  }

  text
}

// The search isn't exhaustive, so this is a fixed sample that shows if it gets worse.
test "it meets up to six targets that other weights are known to meet, around locks and a cap" {
  set_time_limit(120s)
  max_total = Nat.from_u64(each(240, 2_147_483_647))
  var rng = random.new(4)
  for _ in 0..100 {
    sketch = samples.random_sketch(edit rng)
    possible = possible_targets(sketch.reweighted(edit rng))
    lines = rng.sample(possible, min(2 + rng.below(5), possible.size))
    if lines.is_empty() { continue }
    retune = tuner.retune(loot_of(with_targets(sketch, lines)), tune_request(max_total))
    expect retune.goals.count(goal => goal.is_met_in(retune.after)) == lines.size
  }
}

// Two such odds in one chest leave room for its other prizes.
type ModestPerMille = Int where 1 <= it <= 400

test "with no locks, prizes keep their proportions inside and outside a tier, in short weights" (
  weights: [samples.SmallWeight; 10],
  tier: ModestPerMille,
  egg_in_tier: ModestPerMille,
  mana: ModestPerMille,
) {
  before = loot_of("""
    [chest Box]
    target -> Rare: {tier}/1000
    target Egg: {tier * egg_in_tier}/1000000
    target Mana: {mana}/1000
    Coins = {weights[0]}
    Gems = {weights[1]}
    -> Potions = {weights[2]}
    -> Rare = {weights[3]}
    [table Potions]
    Health = {weights[4]}
    Mana = {weights[5]}
    [table Rare]
    Sword = {weights[6]}
    -> Epic = {weights[7]}
    [table Epic]
    Crown = {weights[8]}
    Egg = {weights[9]}
    """)
  after = tuner.retune(before, tune_request()).after
  (was, now) = (before.odds(0), after.odds(0))
  for (a, b) in [("Coins", "Gems"), ("Coins", "Health"), ("Sword", "Crown")] {
    expect drift_between(was, now, a, b).to_float() < allowed_drift
  }

  // One part in a thousand takes four digits in a table's lightest entry.
  expect after.tables.all(table => table.entries.any(entry => entry.weight < 10_000))
}

test "a shared tier is left alone for a target inside it, if the chest can do without it" {
  (target, weights) = each(
    ("target Egg: 0.1%", [15, 935, 50, 990, 10, 90, 10]),
    ("target Coins: 99%", [10, 935, 55, 990, 10, 90, 20]),
    ("", [10, 935, 55, 990, 10, 90, 20]),
  )
  loot = loot_of("""
    [chest Gold]
    target Egg: 2%
    Egg = 5
    Coins = 935
    -> Rare = 50
    [chest Silver]
    {target}
    Coins = 990
    -> Rare = 10
    [table Rare]
    Sword = 90
    Egg = 10
    """)
  expect samples.weights(tuner.retune(loot, tune_request()).after) == weights
}

test "no weights, odds or cap make it panic" {
  set_time_limit(120s)
  weights = ["1", "7", "2147483647", "9007199254740993", "9223372036854775807"]
  odds = ["1/2", "2%", "99.9999999999999999999%", "1/1{"0".repeat(each(12, 400))}"]
  margins = ["", " within 0", " within 1%", " within 300%"]
  var rng = random.new(5)
  for _ in 0..40 {
    var text = ""
    for line in [
      "[chest A]", "target Egg", "target -> B", "Egg", "Hat", "Coins", "-> B", "[chest B]",
      "target Egg", "Egg", "Gems",
    ] {
      text += line
        + if line.starts_with("[") {
          "\n"
        } else if line.starts_with("target") {
          ": {odds[rng.below(4)]}{margins[rng.below(4)]}\n"
        } else {
          " = {weights[rng.below(5)]}{if rng.chance(0.2) { " locked" } else { "" }}\n"
        }
    }

    max_total = Nat.from_u64(2).pow([0, 3, 31, 63, 70][rng.below(5)])
    retune = tuner.retune(loot_of(text), tune_request(max_total)) catch Refusal(_) { continue }

    expect retune.goals.all(goal => goal.is_met_in(retune.after))
  }
}

// The tables on the line's routes that can change.
fn Line.free_tables(self, sketch: Sketch) -> List<Int> {
  [0, 1, 2, 3].filter(at => {
    leads_there = if @subject.strip_prefix("-> T")?.to_int() is some(tier) {
      at != tier and sketch.leads_to(at, tier)
    } else {
      not sketch.odds(at, @subject).is_zero()
    }

    leads_there and sketch.leads_to(@chest, at) and sketch.tables[at].any(row => not row.is_locked)
  })
}

fn Line.connected_tables(self, lines: [Line], sketch: Sketch) -> Set<Int> {
  var tables = Set.of(@free_tables(sketch))
  for _ in lines {
    for line in lines {
      own = line.free_tables(sketch)
      if own.any(at => tables.has(at)) { tables.extend(own) }
    }
  }

  tables
}

// Each table's weights once the lines are met. With `uses_set`, the first is asked for instead.
fn weights_for(sketch: Sketch, lines: [Line], uses_set: Bool) -> List<List<Int>> {
  Line { chest, subject, odds } = lines[0]
  goal = goal_for(chest, subject, odds)
  after = if uses_set {
    tuner.retune(loot_of(with_targets(sketch, lines[1..])), set_request(goal)).after
  } else {
    tuner.retune(loot_of(with_targets(sketch, lines)), tune_request()).after
  }

  after.tables.map(table => table.entries.map(entry => Int(entry.weight)))
}

// A fixed sample, so that every game in it has weights that the search finds.
test "tables that a target isn't connected to get the weights that they'd get without its line" {
  set_time_limit(120s)
  var rng = random.new(6), compared = 0
  while compared < 150 {
    // Targets that depend on no reweighted table are met already.
    sketch = samples.random_sketch(edit rng)
    var planted = sketch.reweighted(edit rng)
    for at in 0..4 {
      if rng.chance(0.4) { planted.tables[at] = sketch.tables[at] }
    }

    possible = possible_targets(planted)
    if possible.size < 3 { continue }

    lines = rng.sample(possible, 2 + rng.below(2))
    if possible_targets(sketch).has(lines[0]) { continue }

    connected = lines[lines.size - 1].connected_tables(lines, sketch)
    if lines[0].free_tables(sketch).all(at => connected.has(at)) { continue }

    uses_set = rng.chance(0.5) and not lines[0].subject.starts_with("->")
    with_line = weights_for(sketch, lines, uses_set)
    without_line = weights_for(sketch, lines[..lines.size - 1], uses_set)
    for at in 0..4 {
      expect connected.has(at) or with_line[at] == without_line[at]
    }

    compared += 1
  }
}

test "an unconnected target doesn't decide whether set finds exact odds" {
  game = "[chest Box]\n-> Bag = 13\nGems = 4\nGems = 7 locked\n[table Bag]\n-> Nest = 3 locked\n"
    + "Coins = 2\nEgg = 21\n[table Nest]\nEgg = 18 locked\nGems = 27\nGems = 19\n"
    + "[chest Daily]\nHat = 1\nBow = 1\n"
  goal = egg_goal(ratio(151, 445), whole(0))
  outcomes = [game, game + "target Hat: 50%"].map(text => {
    retune = tuner.retune(loot_of(text), set_request(goal)) catch Refusal(_) { return [] }
    samples.weights(retune.after)
  })

  expect outcomes[0] == outcomes[1]
}
