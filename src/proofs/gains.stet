// If every gain is within 1% above one factor, then none is more than 1% above another.

part of gains

spec fn is_just_above(got: Int, due: Int) -> Bool { due <= got and got * 100 <= due * 101 }

spec fn is_gain_about(was: Fraction, now: Fraction, least: Fraction) -> Bool {
  is_just_above(
    now.top.value() * was.bottom.value() * least.bottom.value(),
    was.top.value() * now.bottom.value() * least.top.value(),
  )
}

proof fn even_by_true_odds(
  before: Loot,
  after: Loot,
  chest: Drop,
  prize: Text,
  was: Odds,
  now: Odds,
  least: Fraction,
) {
  require every other: Text {
    outcomes.is_share(was.get(other), before.wins(chest, other), before.outcome_count())
  }

  require every other: Text {
    outcomes.is_share(now.get(other), after.wins(chest, other), after.outcome_count())
  }

  require every other, _ in now { was.has(other) }
  require every other, odds in was {
    other == prize or (now.get(other) is some(new_odds) and is_gain_about(odds, new_odds, least))
  }

  claim are_truly_even(before, after, chest, prize)

  up = before.outcome_count() * least.bottom.value()
  down = after.outcome_count() * least.top.value()
  prove every other: Text {
    if other != prize {
      is_just_above(after.wins(chest, other) * up, before.wins(chest, other) * down)
    }
  } by {
    gain_of_counts(
      was.get(other),
      now.get(other),
      least,
      before.wins(chest, other),
      before.outcome_count(),
      after.wins(chest, other),
      after.outcome_count(),
    )
  }

  prove every a: Text {
    every b: Text {
      if a != prize and b != prize {
        100 * after.wins(chest, a) * before.wins(chest, b)
          <= 101 * after.wins(chest, b) * before.wins(chest, a)
      }
    }
  } by {
    pair_is_even(
      before.wins(chest, a),
      after.wins(chest, a),
      before.wins(chest, b),
      after.wins(chest, b),
      up,
      down,
    )
  }
}

proof fn gain_of_counts(
  was: Fraction?,
  now: Fraction?,
  least: Fraction,
  old_wins: Int,
  old_count: Int,
  new_wins: Int,
  new_count: Int,
) {
  require old_count > 0, new_count > 0
  require outcomes.is_share(was, old_wins, old_count), outcomes.is_share(now, new_wins, new_count)
  require if was is some(a) { now is some(b) and is_gain_about(a, b, least) } else { now is none }
  claim is_just_above(
    new_wins * (old_count * least.bottom.value()),
    old_wins * (new_count * least.top.value()),
  )

  if was is some(a) and now is some(b) {
    same_sides(
      b.top.value() * a.bottom.value() * least.bottom.value(),
      a.top.value() * b.bottom.value() * least.top.value(),
      old_count * new_count,
      new_wins * (old_count * least.bottom.value()),
      old_wins * (new_count * least.top.value()),
      a.bottom.value() * b.bottom.value(),
    )
  }
}

proof fn same_sides(got: Int, due: Int, scale: Int, new_got: Int, new_due: Int, new_scale: Int) {
  require scale > 0, new_scale > 0, is_just_above(got, due)
  require got * scale == new_got * new_scale, due * scale == new_due * new_scale
  claim is_just_above(new_got, new_due)
}

proof fn pair_is_even(old_a: Int, new_a: Int, old_b: Int, new_b: Int, up: Int, down: Int) {
  require old_a >= 0, old_b >= 0, up > 0
  require is_just_above(new_a * up, old_a * down), is_just_above(new_b * up, old_b * down)
  claim 100 * new_a * old_b <= 101 * new_b * old_a
}
