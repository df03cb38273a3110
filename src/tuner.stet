// Chooses the new weights.

import ./loot { Loot }
import ./routes { Routes }
import ./rules { Request, Retune }
import ./single

pub data UnknownPrize { chest: Text, prize: Text }

pub UnknownPrize is Shown {
  fn text(self) -> Text { "{@chest} has no prize named \"{@prize}\"" }
}

pub fn retune(loot: Loot, request: Request) -> Retune {
  claim if succeeds {
    last rules.approve(request, loot, _) returned approved and identical(result, approved)
  }

  claim if succeeds { result.request == request and identical(result.before, loot) }

  // Odds that are all within their tolerances already change no weight.
  claim if succeeds and request.goals(loot).all(goal => goal.is_met_in(loot)) {
    identical(result.after, loot)
  }

  goal = request.goal else panic("only set retunes")
  routes = Routes.find(loot, goal.chest, goal.subject)
    else fail UnknownPrize { chest: loot.tables[goal.chest].name, prize: goal.subject.name }
  proof loot.unchanged_is_allowed()
  if request.goals(loot).all(each => each.is_met_in(loot)) {
    return rules.approve(request, loot, loot)
  }

  protected = loot.chests().filter(chest => loot.tables[chest].kind is :protected_chest)
  safe_routes = routes.holding(Set.of(loot.reached_from(protected)))
  after = loot.with_changes(single.best_changes(loot, goal, safe_routes))
  if safe_routes == routes or goal.accepts(goal.odds_in(after)) {
    return rules.approve(request, loot, after)
  }

  // This is nearly always refused, but the refusal then names the chests that are in the way.
  rules.approve(request, loot, loot.with_changes(single.best_changes(loot, goal, routes)))
}
