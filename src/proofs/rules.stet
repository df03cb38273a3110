part of rules

proof fn same_true_odds(before: Loot, after: Loot, chest: Drop, was: loot.Odds, now: loot.Odds) {
  require was == now
  require every prize: Text {
    outcomes.is_share(was.get(prize), before.wins(chest, prize), before.outcome_count())
  }

  require every prize: Text {
    outcomes.is_share(now.get(prize), after.wins(chest, prize), after.outcome_count())
  }

  claim has_same_odds(before, after, chest)

  prove every prize: Text {
    before.wins(chest, prize) * after.outcome_count()
      == after.wins(chest, prize) * before.outcome_count()
  } by {
    prove was.get(prize) == now.get(prize)
  }
}
