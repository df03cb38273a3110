// Tables and goals for tests, and a plain model of their odds.

import big { Nat }
import random
import ./cap
import ./fraction { Fraction, ratio }
import ./goals { Goal, written_goals }
import ./groups { Freedom, Group }
import ./loot { Loot, Odds }
import ./network { Network }
import ./percent
import ./requests { Request }
import ./routes { Routes }
import ./source { Source }
import ./syntax { Subject }

pub const egg = Subject { name: "Egg" }

// Egg's exact weights for 0.5% are far over the cap, if the other prizes aren't to drift at all.
pub const three_tiers = """
  [chest Gold]
  Coins = 120
  Potion = 650
  -> Rare = 6
  [table Rare]
  Sword = 623
  Shield = 802
  -> Epic = 37
  [table Epic]
  Staff = 935
  Ring = 667
  Egg = 10
  """

pub fn loot_of(text: Str) -> Loot { Loot.parse([Source { path: "a.loot", text }]) }

pub type PerMille = Int where 1 <= it <= 999

// What `set` would ask for. Without a tolerance, it has the default one.
pub fn goal_for(chest: Size, prize: Str, odds: Fraction, tolerance: Fraction? = none) -> Goal {
  Goal {
    chest,
    subject: Subject { name: prize },
    odds,
    tolerance: tolerance else percent.default_tolerance(odds),
    origin: :command_line,
  }
}

// For Egg in the first chest.
pub fn egg_goal(odds: Fraction, tolerance: Fraction? = none) -> Goal {
  goal_for(0, "Egg", odds, tolerance)
}

pub fn set_request(goal: Goal, max_total: Nat = cap.default_max_total) -> Request {
  :set(goal, max_total)
}

pub fn tune_request(max_total: Nat = cap.default_max_total) -> Request { :tune(max_total) }

pub fn egg_request(odds: Fraction, tolerance: Fraction? = none) -> Request {
  set_request(egg_goal(odds, tolerance))
}

// The routes from the first chest to Egg.
pub fn egg_routes(text: Str) -> Routes {
  Routes.find(loot_of(text), 0, egg) else panic("the chest gives an Egg")
}

// The first group of written targets that has a missed one.
pub fn group_of(loot: Loot) -> Group {
  groups.to_search(loot, written_goals(loot), Freedom { max_total: cap.default_max_total })[0]
}

pub fn network_of(text: Str) -> Network {
  loot = loot_of(text)
  Network.of(loot, group_of(loot))
}

// Every weight, in the order of the files.
pub fn weights(loot: Loot) -> List<Int> {
  loot.tables.flat_map(table => table.entries.map(entry => Int(entry.weight)))
}

// README.md says "about one part in a thousand".
pub const allowed_drift = 0.003

// How far the prize `a` has gained or lost on `b`. It's 1/100 for 1%.
pub fn drift_between(was: Odds, now: Odds, a: Str, b: Str) -> Fraction {
  now[a].over(was[a]).over(now[b].over(was[b])).distance_to(ratio(1, 1))
}

// The most that one of the first chest's prizes has gained on another. It compares every pair, and
// shares nothing with the check in gains.stet.
pub fn worst_gain(before: Loot, after: Loot, apart_from: [Str]) -> Fraction {
  (was, now) = (before.odds(0), after.odds(0))
  others = was.keys().filter(prize => not apart_from.has(prize))
  var worst = ratio(0, 1)
  for a in others {
    for b in others {
      drift = drift_between(was, now, a, b)
      if worst.is_below(drift) { worst = drift }
    }
  }

  worst
}

// Tables T0 to T3, each of which can draw from the later ones. T0 is the chest.
pub data Sketch { tables: [Rows; 4] }

pub type Rows = List<Row> where 1 <= it.size <= 4

pub data Row { drop: Drop, weight: SmallWeight, is_locked: Bool }

pub type SmallWeight = Int where 1 <= it <= 200

// A table's number, or a prize's if that isn't a later table.
pub type Drop = Int where 0 <= it <= 5

pub const prizes: List<Text> = ["Egg", "Coins", "Gems"]

pub fn random_sketch(edit rng: random.Rng) -> Sketch {
  Sketch {
    tables: [
      random_rows(edit rng),
      random_rows(edit rng),
      random_rows(edit rng),
      random_rows(edit rng),
    ],
  }
}

fn random_rows(edit rng: random.Rng) -> Rows {
  count = 2 + rng.below(3)
  List.filled_by(count, _ => Row {
    drop: rng.below(6),
    weight: 1 + rng.below(30),
    is_locked: rng.below(3) == 0,
  })
}

pub fn Row.child(self, parent: Int) -> Int? {
  if parent < @drop < 4 { @drop } else { none }
}

pub fn Row.prize(self) -> Text { prizes[@drop % 3] }

pub fn Sketch.text(self) -> Text {
  var text = ""
  for at, rows in @tables {
    text += "[chest T{at}]  # 1 = 2\n"
    for row in rows {
      name = if row.child(at) is some(child) { "-> T{child}" } else { row.prize() }
      text += "{name} = {row.weight}{if row.is_locked { " locked" } else { "" }}\n"
    }
  }

  text
}

// The same game, with new weights wherever they aren't locked.
pub fn Sketch.reweighted(self, edit rng: random.Rng) -> Sketch {
  var other = copy self
  for edit rows in other.tables {
    for edit row in rows {
      if not row.is_locked { row.weight = 1 + rng.below(60) }
    }
  }

  other
}

pub fn Sketch.without_locks(self) -> Sketch {
  var unlocked = copy self
  for edit rows in unlocked.tables {
    for edit row in rows { row.is_locked = false }
  }

  unlocked
}

// Whether a draw from one table can come to another, or is that table.
pub fn Sketch.leads_to(self, from: Int, to: Int) -> Bool {
  from == to or @tables[from].any(row => row.child(from) is some(child) and @leads_to(child, to))
}

// The chance that this row of the table `at` ends in an Egg.
pub fn Sketch.egg_odds(self, at: Int, row: Row) -> Fraction {
  if row.child(at) is some(child) { return @odds(child, "Egg") }
  ratio(if row.prize() == "Egg" { 1 } else { 0 }, 1)
}

// The chance that a draw from one table comes to another, by each route in turn.
pub fn Sketch.tier_odds(self, from: Int, to: Int) -> Fraction {
  if from == to { return ratio(1, 1) }

  total = @tables[from].sum(row => Int(row.weight))
  var odds = ratio(0, 1)
  for row in @tables[from] {
    child = row.child(from) else continue
    odds = odds.plus(ratio(row.weight, total).times(@tier_odds(child, to)))
  }

  odds
}

// Follows each route in turn, in plain integers.
pub fn Sketch.odds(self, chest: Int, prize: Str) -> Fraction {
  (wins, outcomes) = @count_outcomes(chest, prize)
  ratio(wins, outcomes)
}

// Rolls one die for every table, whether or not it's reached, so all outcomes are equally likely.
fn Sketch.count_outcomes(self, at: Int, prize: Str) -> (Int, Int) {
  var outcomes = 1, wins = 0
  for rows in @tables { outcomes *= rows.sum(row => Int(row.weight)) }
  for row in @tables[at] {
    if row.child(at) is some(child) {
      wins += row.weight * @count_outcomes(child, prize).0
    } else if row.prize() == prize {
      wins += row.weight * outcomes
    }
  }

  (wins / @tables[at].sum(row => Int(row.weight)), outcomes)
}
