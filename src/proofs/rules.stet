part of rules

proof fn met_by_true_odds(goal: Goal, odds: Fraction, wins: Int, count: Int) {
  require odds.equals(wins, count), count > 0
  claim goal.is_met_by(wins, count) == goal.is_met_by(odds.top.value(), odds.bottom.value())

  gap = odds.top.value() * goal.odds.bottom.value() - goal.odds.top.value() * odds.bottom.value()
  true_gap = wins * goal.odds.bottom.value() - goal.odds.top.value() * count
  fraction.same_bound(
    gap,
    odds.bottom.value(),
    true_gap,
    count,
    goal.tolerance.top.value() * goal.odds.bottom.value(),
    goal.tolerance.bottom.value(),
  )
}

proof fn same_true_odds(before: Loot, after: Loot, chest: Drop, was: loot.Odds, now: loot.Odds) {
  require was == now
  require every prize: Text {
    outcomes.is_share(was.get(prize), before.wins(chest, prize), before.outcome_count())
  }

  require every prize: Text {
    outcomes.is_share(now.get(prize), after.wins(chest, prize), after.outcome_count())
  }

  claim has_same_odds(before, after, chest)

  prove every prize: Text {
    before.wins(chest, prize) * after.outcome_count()
      == after.wins(chest, prize) * before.outcome_count()
  } by {
    prove was.get(prize) == now.get(prize)
  }
}
