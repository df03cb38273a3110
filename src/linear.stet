// Solves sparse linear equations as nearly as it can, by preconditioned conjugate gradients.

// It stops once the error's square has fallen to this part of what it was.
const accuracy = 1e-12
const max_rounds = 30

pub data Slope { variable: Size, value: F64 }

pub fn change(slopes: [Slope], step: [F64]) -> F64 {
  slopes.sum(slope => slope.value * step[slope.variable])
}

// It asks for a step whose `change` is `wanted`. A few dominant equations may be far more important
// than the rest, without slowing the solver.
pub data Equation { slopes: [Slope], wanted: F64, importance: F64, is_dominant: Bool }

// The step with the least sum of squared errors, counting its own squared length `damping` times.
pub fn solve(equations: [Equation], size: Size, damping: F64) -> List<F64> {
  guide = Preconditioner(equations, size, damping)
  var step = List.filled(size, 0.0), error = List.filled(size, 0.0)
  for each in equations {
    spread(each.slopes, each.importance * each.wanted, edit error)
  }

  var direction = guide.solve(error), remaining = dot(error, direction)
  enough = remaining * accuracy
  for _ in 0..max_rounds {
    if not remaining > max(enough, 0.0) { break }

    var effect = direction.map(value => value * damping)
    for each in equations {
      spread(each.slopes, each.importance * change(each.slopes, direction), edit effect)
    }

    length = remaining / dot(direction, effect)
    for at in 0..size {
      step[at] += length * direction[at]
      error[at] -= length * effect[at]
    }

    guess = guide.solve(error)
    left = dot(error, guess)
    for at in 0..size { direction[at] = guess[at] + direction[at] * left / remaining }
    remaining = left
  }

  step
}

fn dot(a: [F64], b: [F64]) -> F64 {
  var sum = 0.0
  for at, value in a { sum += value * b[at] }
  sum
}

fn spread(slopes: [Slope], amount: F64, edit sums: [F64]) {
  for slope in slopes { sums[slope.variable] += slope.value * amount }
}

// An easier problem, which has the dominant equations in full and only the diagonal of the others.
// The Woodbury identity solves it with a matrix that has one row for each dominant equation.
type Preconditioner { diagonal: List<F64>, dominant: List<Equation>, factor: Cholesky }

fn Preconditioner.new(equations: [Equation], size: Size, damping: F64) -> Preconditioner {
  var diagonal = List.filled(size, damping)
  for each in equations {
    if each.is_dominant { continue }
    for slope in each.slopes {
      diagonal[slope.variable] += each.importance * slope.value.powi(2)
    }
  }

  dominant = equations.filter(each => each.is_dominant)
  var factor = Cholesky {}
  for at, each in dominant {
    var scaled = List.filled(size, 0.0)
    for slope in each.slopes {
      scaled[slope.variable] += slope.value / diagonal[slope.variable]
    }

    factor.add_row(
      dominant[..at + 1].map(other => change(other.slopes, scaled)),
      1.0 / each.importance,
    )
  }

  Preconditioner { diagonal, dominant, factor }
}

fn Preconditioner.solve(self, wanted: [F64]) -> List<F64> {
  var found = List.filled_by(wanted.size, at => wanted[at] / @diagonal[at])
  corrections = @factor.solve(@dominant.map(each => change(each.slopes, found)))
  for at, each in @dominant {
    for slope in each.slopes {
      found[slope.variable] -= corrections[at] * slope.value / @diagonal[slope.variable]
    }
  }

  found
}

// A lower triangle, which gives a symmetric matrix when it's multiplied by its transpose.
type Cholesky { rows: List<List<F64>> = [] }

// Takes the matrix's next row as far as its diagonal, to which `ridge` is added.
fn Cholesky.add_row(edit self, take row: List<F64>, ridge: F64) {
  for at, earlier in @rows { row[at] = (row[at] - dot(earlier[..at], row)) / earlier[at] }

  // Rounding can take a row that depends on the others just below 0.
  last = @rows.size
  row[last] = (max(row[last] - dot(row[..last], row), 0.0) + ridge).sqrt()
  @rows.push(row)
}

fn Cholesky.solve(self, take values: List<F64>) -> List<F64> {
  for at, row in @rows { values[at] = (values[at] - dot(row[..at], values)) / row[at] }
  for at, row in reverse @rows {
    values[at] /= row[at]
    for earlier in 0..at { values[earlier] -= row[earlier] * values[at] }
  }

  values
}
