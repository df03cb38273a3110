// The odds that a chest is asked to give, and whether it gives them.

part proofs/goals

import ./fraction { Fraction, ratio, whole }
import ./loot { Loot }
import ./outcomes { table_drop }
import ./source { Place }
import ./syntax { Subject, Table, Target }

// A written target, or the odds that `set` was asked for.
pub data Goal {
  chest: Size,  // A position in the Loot's tables.
  subject: Subject,
  odds: Fraction,
  tolerance: Fraction,
  origin: Origin,
}

pub type Origin = command_line | target(Place)

// Every target, by file and then line.
pub fn written_goals(loot: Loot) -> List<Goal> {
  claim covers_targets(result, loot.tables)

  var goals = List<Goal>()
  for chest, table in loot.tables {
    for target in table.targets {
      Target { subject, odds, tolerance, place } = target
      goals.push(Goal { chest, subject, odds, tolerance, origin: :target(place) })
    }
  }

  goals
}

pub spec fn covers_targets(goals: [Goal], tables: [Table]) -> Bool {
  every at, table in tables {
    every target in table.targets {
      any goal in goals { goal.stands_for(at, target) }
    }
  }
}

spec fn Goal.stands_for(self, chest: Int, target: Target) -> Bool {
  @chest == chest
    and @subject == target.subject
    and @odds == target.odds
    and @tolerance == target.tolerance
}

// Whether there's a goal for each target whose true odds are within its tolerance.
pub spec fn covers_met_targets(goals: [Goal], loot: Loot) -> Bool {
  every at, table in loot.tables {
    every target in table.targets {
      if is_truly_met(target, table, loot) {
        any goal in goals { goal.stands_for(at, target) }
      }
    }
  }
}

pub spec fn is_truly_met(target: Target, chest: Table, loot: Loot) -> Bool {
  Goal {
    chest: 0,
    subject: target.subject,
    odds: target.odds,
    tolerance: target.tolerance,
    origin: :target(target.place),
  }.is_met_by(loot.hits(table_drop(chest), target.subject), loot.rolls(target.subject))
}

pub fn Goal.title(self, loot: Loot) -> Text { "{@subject} in {loot.tables[@chest].name}" }

pub fn Goal.odds_in(self, loot: Loot) -> Fraction {
  claim @chest < loot.tables.size
    and result.equals(loot.hits(table_drop(loot.tables[@chest]), @subject), loot.rolls(@subject))

  loot.chance(@chest, @subject)
}

// Whether `wins` out of `count` is within the tolerance.
pub spec fn Goal.is_met_by(self, wins: Int, count: Int) -> Bool {
  gap = (wins * @odds.bottom.value() - @odds.top.value() * count).abs()
  gap * @tolerance.bottom.value() <= @tolerance.top.value() * (count * @odds.bottom.value())
}

pub fn Goal.accepts(self, odds: Fraction) -> Bool {
  claim result == @is_met_by(odds.top.value(), odds.bottom.value())

  not @tolerance.is_below(odds.distance_to(@odds))
}

pub fn Goal.is_met_in(self, loot: Loot) -> Bool {
  claim result == @is_truly_met_in(loot)

  odds = @odds_in(loot)
  spec hits = loot.hits(table_drop(loot.tables[@chest]), @subject)
  proof met_by_true_odds(self, odds, hits, loot.rolls(@subject))
  @accepts(odds)
}

// Whether the subject's true odds are within the tolerance.
pub spec fn Goal.is_truly_met_in(self, loot: Loot) -> Bool {
  @chest < loot.tables.size
    and @is_met_by(loot.hits(table_drop(loot.tables[@chest]), @subject), loot.rolls(@subject))
}

// Whether they ask for the same thing, and no odds would meet both.
pub fn Goal.contradicts(self, other: Goal) -> Bool {
  @chest == other.chest
    and @subject == other.subject
    and @tolerance.plus(other.tolerance).is_below(@odds.distance_to(other.odds))
}

// The one goal that these come to, if they ask for the same thing. `set` may ask for the very thing
// that a target does, and then that's where their tolerances overlap.
pub fn as_one(goals: [Goal]) -> Goal? {
  if goals is [only] { return only }
  [a, b] = goals else return none
  if a.chest != b.chest or a.subject != b.subject { return none }

  low = a.lowest_odds().at_least(b.lowest_odds())
  high = a.highest_odds().at_most(b.highest_odds())
  half = ratio(1, 2)
  Goal { ..a, odds: low.plus(high).times(half), tolerance: low.distance_to(high).times(half) }
}

fn Goal.lowest_odds(self) -> Fraction { @odds.distance_to(@tolerance.at_most(@odds)) }

fn Goal.highest_odds(self) -> Fraction { @odds.plus(@tolerance).at_most(whole(1)) }
