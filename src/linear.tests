import random

test "no small change improves on the step, whichever equations are dominant" (seed: u32) {
  var rng = random.new(seed)
  size = 1 + rng.below(8)
  rows = List.filled_by(rng.below(12), _ => List.filled_by(size, variable => Slope {
    variable,
    value: F64(rng.between(-2, 2)),
  }))

  var equations = List<Equation>()
  for slopes in rows {
    is_dominant = rng.chance(0.3)
    equations.push(Equation {
      slopes,
      wanted: rng.normal(),
      importance: if is_dominant { 100.0 } else { 1.0 },
      is_dominant,
    })
  }

  step = solve(equations, size, 0.01)
  for at in 0..size {
    for nudge in [-0.001, 0.001] {
      var other = copy step
      other[at] += nudge
      expect squared_error(equations, step) < squared_error(equations, other)
    }
  }
}

fn squared_error(equations: [Equation], step: [F64]) -> F64 {
  equations.sum(each => each.importance * (change(each.slopes, step) - each.wanted).powi(2))
    + 0.01 * step.sum(value => value * value)
}
