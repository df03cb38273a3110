// What a retune has to satisfy before it's saved. New weights are only ever proposed elsewhere, and
// this module decides, in exact arithmetic.

part proofs/rules

import big { Nat }
import ./fraction { Fraction }
import ./gains
import ./groups
import ./loot { Loot }
import ./outcomes { Drop, table_drop }
import ./percent
import ./shares { Total }
import ./source { Place }
import ./syntax { Entry, Subject, Table, Target }

// A written target, or the request that `set` was given.
pub data Goal {
  chest: Size,  // A position in the Loot's tables.
  subject: Subject,
  odds: Fraction,
  tolerance: Fraction,
  place: Place? = none,  // A request has none.
}

// Every target, by file and then line.
pub fn written_goals(loot: Loot) -> List<Goal> {
  claim covers_targets(result, loot.tables)

  var goals = List<Goal>()
  for chest, table in loot.tables {
    for target in table.targets {
      Target { subject, odds, tolerance, place } = target
      goals.push(Goal { chest, subject, odds, tolerance, place })
    }
  }

  goals
}

spec fn covers_targets(goals: [Goal], tables: [Table]) -> Bool {
  every at, table in tables {
    every target in table.targets {
      any goal in goals { goal.stands_for(at, target) }
    }
  }
}

spec fn Goal.stands_for(self, chest: Int, target: Target) -> Bool {
  @chest == chest
    and @subject == target.subject
    and @odds == target.odds
    and @tolerance == target.tolerance
}

// Whether there's a goal for each target whose true odds are within its tolerance.
spec fn covers_met_targets(goals: [Goal], loot: Loot) -> Bool {
  every at, table in loot.tables {
    every target in table.targets {
      if is_truly_met(target, table, loot) {
        any goal in goals { goal.stands_for(at, target) }
      }
    }
  }
}

spec fn is_truly_met(target: Target, chest: Table, loot: Loot) -> Bool {
  Goal {
    chest: 0,
    subject: target.subject,
    odds: target.odds,
    tolerance: target.tolerance,
  }.is_met_by(loot.hits(table_drop(chest), target.subject), loot.rolls(target.subject))
}

pub fn Goal.title(self, loot: Loot) -> Text { "{@subject} in {loot.tables[@chest].name}" }

pub fn Goal.odds_in(self, loot: Loot) -> Fraction {
  claim @chest < loot.tables.size
    and result.equals(loot.hits(table_drop(loot.tables[@chest]), @subject), loot.rolls(@subject))

  loot.chance(@chest, @subject)
}

// Whether `wins` out of `count` is within the tolerance.
pub spec fn Goal.is_met_by(self, wins: Int, count: Int) -> Bool {
  gap = (wins * @odds.bottom.value() - @odds.top.value() * count).abs()
  gap * @tolerance.bottom.value() <= @tolerance.top.value() * (count * @odds.bottom.value())
}

pub fn Goal.accepts(self, odds: Fraction) -> Bool {
  claim result == @is_met_by(odds.top.value(), odds.bottom.value())

  not @tolerance.is_below(odds.distance_to(@odds))
}

pub fn Goal.is_met_in(self, loot: Loot) -> Bool {
  claim result == @is_truly_met_in(loot)

  odds = @odds_in(loot)
  spec hits = loot.hits(table_drop(loot.tables[@chest]), @subject)
  proof met_by_true_odds(self, odds, hits, loot.rolls(@subject))
  @accepts(odds)
}

// Whether the subject's true odds are within the tolerance.
spec fn Goal.is_truly_met_in(self, loot: Loot) -> Bool {
  @chest < loot.tables.size
    and @is_met_by(loot.hits(table_drop(loot.tables[@chest]), @subject), loot.rolls(@subject))
}

// Whether they ask for the same thing, and no odds would meet both.
pub fn Goal.contradicts(self, other: Goal) -> Bool {
  @chest == other.chest
    and @subject == other.subject
    and @tolerance.plus(other.tolerance).is_below(@odds.distance_to(other.odds))
}

// How a refusal names it.
pub fn Goal.citation(self, loot: Loot) -> Text {
  origin = if @place is some(place) { "{place}" } else { "requested" }
  "{@title(loot)} within {percent.show(@tolerance)} of {percent.show(@odds)} ({origin})"
}

// Many engines add up a table's weights in 32 bits.
pub const default_max_total = Nat.from_u64(2_147_483_647)

// `table` is a position in the Loot's tables.
pub data Rescale { table: Size, total: Total }

// What the command line asks for. `set` has a goal, `rescale` has a total, and `tune` has neither.
pub data Request {
  goal: Goal? = none,
  rescale: Rescale? = none,
  max_total: Nat = default_max_total,
} where goal is none or rescale is none

// What has to be met afterward. A rescale only answers for the targets that are met already.
pub fn Request.goals(self, loot: Loot) -> List<Goal> {
  claim if @goal is some(own) { result.has(own) }
  claim if @rescale is none { covers_targets(result, loot.tables) }
  claim if @rescale is not none {
    covers_met_targets(result, loot) and every goal in result { goal.is_truly_met_in(loot) }
  }

  if @rescale is not none {
    return written_goals(loot).filter(goal => goal.is_met_in(loot))
  }

  var goals = List<Goal>()
  if @goal is some(own) { goals.push(own) }
  goals + written_goals(loot)
}

pub type Refusal =
  | misses(goal: Goal, closest: Fraction)  // The game has no targets.
  | misses_targets(citations: List<Text>)
  | undoes_targets(citations: List<Text>)
  | contradicts(citation: Text)
  | exceeds_cap(max_total: Nat, tables: List<Text>)
  | alters_protected(chests: List<Text>)
  | bends_others(title: Text)
  | changes_locked(entries: List<Text>)
  | rounds_to_zero(entries: List<Text>)

pub Refusal is Shown {
  fn text(self) -> Text {
    reason = match self {
      :misses(goal, closest) => "found no weights that put {goal.subject} within "
        + "{percent.show(goal.tolerance)} of {percent.show(goal.odds)}. "
        + "The closest gave {percent.show(closest)}"
      :misses_targets(citations) =>
        "found no weights that meet every target. The best try missed " + citations.join(", ")
      :undoes_targets(citations) =>
        "that total would miss a target that's met now: " + citations.join(", ")
      :contradicts(citation) => "that contradicts a target: {citation}"
      :exceeds_cap(max_total, tables) =>
        "the only weights found would total more than {max_total} in " + tables.join(", ")
      :alters_protected(chests) =>
        "the only weights found would alter a protected chest: " + chests.join(", ")
      :bends_others(title) =>
        "found no weights for {title} that keep its other prizes in proportion to within 1%"
      :changes_locked(entries) => "that total would change a locked weight: " + entries.join(", ")
      :rounds_to_zero(entries) => "that total would leave a weight at 0: " + entries.join(", ")
    }

    "{reason}. Nothing was written."
  }
}

// A change that has passed every rule. `changed_chests` are those whose odds differ.
pub type Retune {
  pub readonly request: Request,
  pub readonly goals: List<Goal>,
  pub readonly before: Loot,
  pub readonly after: Loot,
  pub readonly changed_chests: List<Size>,
}
  claim @before.differs_only_in_weights(@after.files)
  claim has_same_structure(@before.tables, @after.tables)
  claim keeps_locked_weights(@before.tables, @after.tables)

  // The request is met in true odds. So is every written target, unless this is a rescale.
  claim if @request.goal is some(own) { @goals.has(own) }
  claim if @request.rescale is none { covers_targets(@goals, @before.tables) }
  claim every goal in @goals { goal.is_truly_met_in(@after) }

  // A target that was met before a rescale is still met after it.
  claim if @request.rescale is not none {
    every table in @before.tables {
      every target in table.targets {
        if is_truly_met(target, table, @before) { is_truly_met(target, table, @after) }
      }
    }
  }

  // A rescaled table adds up to its total, and every other table has its old weights.
  claim if @request.rescale is some(rescale) { is_rescaled(@before.tables, @after.tables, rescale) }

  // A table is within the cap, unless it has all its old weights.
  claim every at, table in @after.tables {
    at < @before.tables.size and respects_cap(@before.tables[at], table, @request.max_total)
  }

  // A chest's true odds have changed only if it's listed, and isn't protected.
  claim every at, table in @before.tables {
    if table.kind is :protected_chest or (table.kind is :chest and not @changed_chests.has(at)) {
      has_same_odds(@before, @after, table_drop(table))
    }
  }

  // A retune of one prize, with nothing in its way, keeps the chest's other prizes in proportion.
  claim every goal in groups.bound_goals(@request, @before, @after) {
    keeps_proportion(goal, @before, @after)
  }

spec fn keeps_proportion(goal: Goal, before: Loot, after: Loot) -> Bool {
  goal.chest < before.tables.size
    and gains.are_truly_even(
      before,
      after,
      table_drop(before.tables[goal.chest]),
      goal.subject.name,
    )
}

// The same tables have the same names, protections, targets, entries, arrows and locks. The rules
// in these spec functions are stated apart from the code that checks them, so that one slip can't
// change both.
spec fn has_same_structure(before: [Table], after: [Table]) -> Bool {
  before.size == after.size and every at, was in before {
    now = after[at]
    now.name == was.name
      and now.kind == was.kind
      and now.targets == was.targets
      and now.entries.size == was.entries.size
      and every row, entry in was.entries {
        now.entries[row].name == entry.name
          and now.entries[row].is_table == entry.is_table
          and now.entries[row].is_locked == entry.is_locked
      }
  }
}

spec fn keeps_locked_weights(before: [Table], after: [Table]) -> Bool {
  every at, table in before {
    every row, entry in table.entries {
      if entry.is_locked { after.get(at)?.entries.get(row)?.weight == entry.weight }
    }
  }
}

spec fn respects_cap(was: Table, now: Table, max_total: Nat) -> Bool {
  outcomes.sides(now) <= max_total.value()
    or every row, entry in now.entries { was.entries.get(row)?.weight == entry.weight }
}

spec fn is_rescaled(before: [Table], after: [Table], rescale: Rescale) -> Bool {
  rescale.table < after.size
    and outcomes.sides(after[rescale.table]) == rescale.total
    and every at, table in after {
      at == rescale.table or every row, entry in table.entries {
        before.get(at)?.entries.get(row)?.weight == entry.weight
      }
    }
}

spec fn has_same_odds(before: Loot, after: Loot, chest: Drop) -> Bool {
  every prize: Text {
    before.wins(chest, prize) * after.outcome_count()
      == after.wins(chest, prize) * before.outcome_count()
  }
}

pub fn approve(request: Request, before: Loot, after: Loot) -> Retune {
  proved require before.differs_only_in_weights(after.files)
  claim if succeeds {
    result.request == request
      and identical(result.before, before)
      and identical(result.after, after)
  }

  claim if succeeds {
    every goal in request.goals(before) { goal.is_met_in(after) }
  }

  // It refuses for no other reason.
  claim if fails {
    (any goal in request.goals(before) { not goal.is_met_in(after) })
      or (any at, table in after.tables {
        not respects_cap(before.tables[at], table, request.max_total)
      })
      or (any at, table in before.tables {
        table.kind is :protected_chest and before.odds(at) != after.odds(at)
      })
      or bent_goal(request, before, after) is not none
  }

  if not changes_only_free_weights(before.tables, after.tables) {
    panic("the tuner only moves unlocked weights")
  }

  if request.rescale is some(rescale) and not rescale.is_done(before.tables, after.tables) {
    panic("a rescale gives its table the total, and changes no other")
  }

  goals = request.goals(before)
  missed = missed_goals(goals, after)
  if not missed.is_empty() {
    prove goals.has(missed[0]) and not missed[0].is_met_in(after)
    if goals is [only] and only.place is none { fail Refusal.misses(only, only.odds_in(after)) }
    citations = missed.map(goal => goal.citation(before))
    if request.rescale is not none { fail Refusal.undoes_targets(citations) }
    fail Refusal.misses_targets(citations)
  }

  changed_chests = chests_that_differ(before, after)
  altered = changed_chests.filter(chest => before.tables[chest].kind is :protected_chest)
  if not altered.is_empty() {
    fail Refusal.alters_protected(altered.map(chest => before.tables[chest].name))
  }

  too_large = tables_over_cap(before.tables, after.tables, request.max_total)
  if not too_large.is_empty() {
    fail Refusal.exceeds_cap(request.max_total, too_large.map(at => after.tables[at].name))
  }

  if bent_goal(request, before, after) is some(goal) {
    fail Refusal.bends_others(goal.title(before))
  }

  Retune { request, goals, before, after, changed_chests }
}

// A goal whose chest's other prizes should have stayed in proportion, and haven't.
fn bent_goal(request: Request, before: Loot, after: Loot) -> Goal? {
  claim if result is none {
    every goal in groups.bound_goals(request, before, after) {
      keeps_proportion(goal, before, after)
    }
  }

  for goal in groups.bound_goals(request, before, after) {
    if not gains.are_even(before, after, goal.chest, goal.subject.name) { return goal }
  }

  none
}

fn missed_goals(goals: [Goal], loot: Loot) -> List<Goal> {
  claim if result.is_empty() {
    every goal in goals { goal.is_truly_met_in(loot) }
  }

  claim every goal in result { goals.has(goal) and not goal.is_met_in(loot) }
  claim every goal in goals { result.has(goal) or goal.is_met_in(loot) }

  var missed = List<Goal>()
  for goal in goals {
    odds = goal.odds_in(loot)
    if goal.accepts(odds) {
      spec hits = loot.hits(table_drop(loot.tables[goal.chest]), goal.subject)
      proof met_by_true_odds(goal, odds, hits, loot.rolls(goal.subject))
    } else {
      missed.push(goal)
    }
  }

  missed
}

// The positions of the tables that have changed, and now total more than the cap.
pub fn tables_over_cap(before: [Table], after: [Table], max_total: Nat) -> List<Size> {
  require before.size == after.size
  claim every at in result { at < after.size }
  claim every at, table in after {
    result.has(at) == not respects_cap(before[at], table, max_total)
  }

  var found = List<Size>()
  for at, table in after {
    has_changed = any row, entry in table.entries {
      before[at].entries.get(row)?.weight != entry.weight
    }

    if has_changed and table.total().compare(max_total) > 0 { found.push(at) }
  }

  found
}

fn chests_that_differ(before: Loot, after: Loot) -> List<Size> {
  proved require before.tables.size == after.tables.size
  proved require every at, table in before.tables { after.tables[at].name == table.name }
  claim every at in result {
    at < before.tables.size and before.odds(at) != after.odds(at)
  }

  claim every at, table in before.tables {
    if table.is_chest() and not result.has(at) { has_same_odds(before, after, table_drop(table)) }
  }

  var differing = List<Size>()
  chests = before.chests()
  for done, chest in chests {
    invariant every at in chests[..done] {
      differing.has(at) or has_same_odds(before, after, table_drop(before.tables[at]))
    }

    was = before.odds(chest)
    now = after.odds(chest)
    if was != now {
      differing.push(chest)
    } else {
      proof same_true_odds(before, after, table_drop(before.tables[chest]), was, now)
    }
  }

  differing
}

fn Rescale.is_done(self, before: [Table], after: [Table]) -> Bool {
  claim if result { is_rescaled(before, after, self) }

  after[@table].total() == Nat.from_u64(u64(@total))
    and every at, table in after { at == @table or table.weights() == before[at].weights() }
}

fn changes_only_free_weights(before: [Table], after: [Table]) -> Bool {
  claim if result {
    has_same_structure(before, after) and keeps_locked_weights(before, after)
  }

  before.size == after.size and every at, table in before {
    after[at].name == table.name
      and after[at].kind == table.kind
      and after[at].place == table.place
      and after[at].targets == table.targets
      and table.entries.size == after[at].entries.size
      and every row, entry in table.entries { may_become(entry, after[at].entries[row]) }
  }
}

// Its digits move along when an earlier weight gets longer.
fn may_become(was: Entry, now: Entry) -> Bool {
  now == Entry {
    ..was,
    weight: if was.is_locked { was.weight } else { now.weight },
    digits: now.digits,
  }
}
