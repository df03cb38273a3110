import ./fraction { ratio }
import ./samples { SmallWeight }

test "odds become wins and losses, if they fit" {
  expect Split.of(ratio(10, 2000)) == Split(1, 199)
  expect Split.of(ratio(1, Int.max_value()).times(ratio(1, 2))) is none
}

test "the simplest split is in its range, and no shorter one is" (
  wins: SmallWeight,
  losses: SmallWeight,
  width: SmallWeight,
) {
  low = F64(wins) / F64(losses) - 1e-9
  high = low * (1.0 + F64(width) / 1000.0)
  found = simplest(low, high, 1000.0) else panic("the drawn split is in the range")
  expect low <= F64(found.wins) / F64(found.losses) <= high
  for fewer in 1..found.losses { expect (low * F64(fewer)).ceil() > high * F64(fewer) }
  expect simplest(low, high, found.total() - 1.0) is none
}

test "a range that's empty, or beyond a float, has no split" {
  (low, high) = each((2.0, 1.0), (0.0, 0.0), (1e-320, 1e-319), (F64.infinity(), F64.infinity()))
  expect simplest(low, high, 1e15) is none
}

fn part(wins: Int, losses: Int, weight: F64) -> Part { Part { split: Split(wins, losses), weight } }

test "a blend keeps near the parts' weights" {
  blend = Blend.of([part(1, 0, 1.0), part(0, 1, 79.0), part(1, 9, 20.0)], Split(3, 97))
    else panic("3% is between 0% and 100%")
  expect blend.counts_near(1000.0) == [10, 790, 20]
}

test "no blend is likelier than its likeliest part" {
  expect Blend.of([part(0, 1, 5.0), part(1, 9, 5.0)], Split(1, each(8, 9))) is none
}

test "any counts that a blend gives have exactly the wanted chance" (
  drawn: List<(u8, SmallWeight, SmallWeight)>,
  wanted: (SmallWeight, SmallWeight),
  total: u32,
) {
  parts = drawn.map(((wins, losses, weight)) => part(wins, losses, F64(weight)))
  counts = Blend.of(parts, Split(wanted.0, wanted.1))?.counts_near(F64(total)) else return
  var wins = 0, losses = 0
  for at, count in counts {
    expect count > 0
    wins += count * parts[at].split.wins
    losses += count * parts[at].split.losses
  }

  expect Split(wins, losses) == Split(wanted.0, wanted.1)
}
