part of goals

proof fn met_by_true_odds(goal: Goal, odds: Fraction, wins: Int, count: Int) {
  require odds.equals(wins, count), count > 0
  claim goal.is_met_by(wins, count) == goal.is_met_by(odds.top.value(), odds.bottom.value())

  gap = odds.top.value() * goal.odds.bottom.value() - goal.odds.top.value() * odds.bottom.value()
  true_gap = wins * goal.odds.bottom.value() - goal.odds.top.value() * count
  fraction.same_bound(
    gap,
    odds.bottom.value(),
    true_gap,
    count,
    goal.tolerance.top.value() * goal.odds.bottom.value(),
    goal.tolerance.bottom.value(),
  )
}
