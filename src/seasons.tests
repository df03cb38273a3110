// Tunes drawn games to several targets at once.

import big { Nat }
import random
import ./fraction { Fraction }
import ./percent
import ./rules { Request }
import ./samples { Sketch, loot_of }
import ./tuner

data Line { chest: Int, subject: Text, odds: Fraction }

// Every target that the sketch meets exactly.
fn possible_targets(sketch: Sketch) -> List<Line> {
  var lines = List<Line>()
  for chest in 0..4 {
    for prize in samples.prizes {
      lines.push(Line { chest, subject: prize, odds: sketch.odds(chest, prize) })
    }

    for tier in chest + 1..4 {
      lines.push(Line { chest, subject: "-> T{tier}", odds: sketch.tier_odds(chest, tier) })
    }
  }

  lines.filter(line => percent.is_uncertain(line.odds))
}

fn with_targets(sketch: Sketch, lines: [Line]) -> Text {
  var text = sketch.text()
  for line in lines {
    text = text.replace("T{line.chest}]", "T{line.chest}]\ntarget {line.subject}: {line.odds}")
  }

  text
}

// The search isn't exhaustive, so this is a fixed sample that shows if it gets worse.
test "it meets up to six targets that other weights are known to meet, around locks and a cap" {
  set_time_limit(120s)
  max_total = Nat.from_u64(each(240, 2_147_483_647))
  var rng = random.new(4)
  for _ in 0..100 {
    sketch = samples.random_sketch(edit rng)
    possible = possible_targets(sketch.reweighted(edit rng))
    lines = rng.sample(possible, min(2 + rng.below(5), possible.size))
    if lines.is_empty() { continue }
    retune =
      tuner.retune(loot_of(with_targets(sketch, lines)), Request { max_total: copy max_total })
    expect retune.goals.size == lines.size
  }
}
