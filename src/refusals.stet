// Why a retune or a rescale writes nothing, and how that's worded.

import big { Nat }
import ./fraction { Fraction }
import ./goals { Goal }
import ./loot { Loot }
import ./percent

pub type Refusal =
  | misses(goal: Goal, closest: Fraction)  // The game has no targets.
  | misses_targets(citations: List<Text>)
  | undoes_targets(citations: List<Text>)
  | contradicts(citation: Text)
  | exceeds_cap(max_total: Nat, tables: List<Text>)
  | alters_protected(chests: List<Text>)
  | bends_others(title: Text)
  | changes_locked(entries: List<Text>)
  | rounds_to_zero(entries: List<Text>)

pub Refusal is Shown {
  fn text(self) -> Text {
    reason = match self {
      :misses(goal, closest) => "found no weights that put {goal.subject} within "
        + "{percent.show(goal.tolerance)} of {percent.show(goal.odds)}. "
        + "The closest gave {percent.show(closest)}"
      :misses_targets(citations) =>
        "found no weights that meet every target. The best try missed " + citations.join(", ")
      :undoes_targets(citations) =>
        "that total would miss a target that's met now: " + citations.join(", ")
      :contradicts(citation) => "that contradicts a target: {citation}"
      :exceeds_cap(max_total, tables) =>
        "the only weights found would total more than {max_total} in " + tables.join(", ")
      :alters_protected(chests) =>
        "the only weights found would alter a protected chest: " + chests.join(", ")
      :bends_others(title) =>
        "found no weights for {title} that keep its other prizes in proportion to within 1%"
      :changes_locked(entries) => "that total would change a locked weight: " + entries.join(", ")
      :rounds_to_zero(entries) => "that total would leave a weight at 0: " + entries.join(", ")
    }

    "{reason}. Nothing was written."
  }
}

// How a refusal names a goal.
pub fn citation(goal: Goal, loot: Loot) -> Text {
  origin = match goal.origin {
    :command_line => "requested"
    :target(place) => "{place}"
  }

  "{goal.title(loot)} within {percent.show(goal.tolerance)} of {percent.show(goal.odds)} ({origin})"
}
