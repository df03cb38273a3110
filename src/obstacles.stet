// Works out what a refusal should name, once the searches have missed some goals.

import ./goals { Goal }
import ./groups { Freedom }
import ./joint
import ./loot { Changes, Loot, add_all }

// The protected chests that have a missed goal, or whose tables would let the other goals be met.
// What's found here is never saved, since it may reweight such a chest to cancel a change.
pub fn protected_chests(loot: Loot, unsolved: [Goal], freedom: Freedom) -> List<Size> {
  var changes = Changes()
  for group in groups.to_search(loot, unsolved, Freedom { max_total: freedom.max_total }) {
    if not group.tables.any(table => freedom.held.has(table)) { continue }
    if joint.search(loot, group) is some(found) { add_all(edit changes, found) }
  }

  loot.protected_chests().filter(chest => {
    unsolved.any(goal => goal.chest == chest)
      or loot.reached_from([chest])
        .any(at => loot.tables[at].entries.any(entry => changes.has(entry.place)))
  })
}

// Beyond this much work, a best try leaves the remaining targets missed.
const max_work_to_explain = 80_000_000

data Try { goals: List<Goal> = [], changes: Changes = Changes(), work: Int = 0 }

// Meets the request if it can, then the targets that were already met, and then the others.
pub fn best_try(loot: Loot, goals: [Goal], freedom: Freedom) -> Changes {
  var best = Try {}
  best.add_some_of(
    goals.sorted_by(goal => (goal.origin is :target(_), not goal.is_met_in(loot))),
    loot,
    freedom,
  )
  best.changes
}

// These can't all be added. Halving finds a few bad ones among many in a few searches.
fn Try.add_some_of(edit self, goals: [Goal], loot: Loot, freedom: Freedom) {
  if goals.size == 1 { return }

  for half in [goals[..goals.size / 2], goals[goals.size / 2..]] {
    if not @add_all_of(half, loot, freedom) { @add_some_of(half, loot, freedom) }
  }
}

fn Try.add_all_of(edit self, more: [Goal], loot: Loot, freedom: Freedom) -> Bool {
  so_far = loot.with_changes(@changes)
  if more.all(goal => goal.is_met_in(so_far)) {
    @goals.extend(more)
    return true
  }

  if @work > max_work_to_explain { return false }

  goals = @goals + more
  var changes = Changes()
  for group in groups.to_search(loot, goals, freedom) {
    add_all(edit changes, joint.search_with(loot, group, :hasty, edit @work) else return false)
  }

  @goals = goals
  @changes = changes
  true
}
