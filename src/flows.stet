// Follows a draw down through some tables in floats, with how each chance depends on each lever.

import ./linear { Slope }

// Each stop is a table's branches, and comes before the stops that they lead to.
pub data Flow { stops: List<List<Branch>>, outlet_count: Size }

// It weighs `amount` times the lever's total, or just `amount` if it has no lever.
pub data Branch { end: End, lever: Size?, amount: F64 }

pub type End = stop(Size) | outlet(Size) | ignored

// `slopes` say how the value changes with the logarithm of each free lever's total.
pub data Quantity { value: F64 = 0.0, slopes: List<Slope> = [] }

// Branches that act alike become one, so that a long table costs no more than a short one.
pub fn merged(branches: [Branch]) -> List<Branch> {
  var found = List<Branch>()
  for branch in branches {
    if found.find_where(each => each.end == branch.end and each.lever == branch.lever) is some(at) {
      found[at].amount += branch.amount
    } else {
      found.push(branch)
    }
  }

  found
}

fn Branch.weight(self, totals: [F64]) -> F64 {
  if @lever is some(lever) { @amount * totals[lever] } else { @amount }
}

// The logarithm of the chance that a draw from the first stop comes to each outlet.
pub fn Flow.log_chances(self, totals: [F64], is_free: [Bool]) -> List<Quantity> {
  var arrivals = List.filled(@stops.size, Quantity {})
  var outlets = List.filled(@outlet_count, Quantity {})
  arrivals[0].value = 1.0
  for at, branches in @stops {
    total = branches.sum(branch => branch.weight(totals))
    var per_weight = Quantity {}
    per_weight.add(arrivals[at], 1.0 / total)
    for branch in branches {
      if branch.lever is some(variable) and is_free[variable] {
        per_weight.slopes.push(Slope {
          variable,
          value: -per_weight.value * branch.weight(totals) / total,
        })
      }
    }

    per_weight.merge_slopes()
    for branch in branches {
      match branch.end {
        :stop(next) => arrivals[next].receive(per_weight, branch, totals, is_free)
        :outlet(outlet) => outlets[outlet].receive(per_weight, branch, totals, is_free)
        :ignored => {}
      }
    }
  }

  for edit outlet in outlets { outlet.take_logarithm() }
  outlets
}

fn Quantity.add(edit self, other: Quantity, factor: F64) {
  @value += other.value * factor
  for slope in other.slopes { @slopes.push(Slope { ..slope, value: slope.value * factor }) }
}

fn Quantity.receive(
  edit self,
  per_weight: Quantity,
  branch: Branch,
  totals: [F64],
  is_free: [Bool],
) {
  weight = branch.weight(totals)
  @add(per_weight, weight)
  if branch.lever is some(variable) and is_free[variable] {
    @slopes.push(Slope { variable, value: per_weight.value * weight })
  }
}

fn Quantity.merge_slopes(edit self) {
  @slopes.sort_by(slope => slope.variable)
  var kept = 0
  for at in 0..@slopes.size {
    slope = @slopes[at]
    if kept > 0 and @slopes[kept - 1].variable == slope.variable {
      @slopes[kept - 1].value += slope.value
    } else {
      @slopes[kept] = slope
      kept += 1
    }
  }

  @slopes.truncate(kept)
}

// Chances below this are lost to a float, and have no say in the choice.
const least_chance = 1e-300

fn Quantity.take_logarithm(edit self) {
  @merge_slopes()
  chance = max(@value, least_chance)
  for edit slope in @slopes { slope.value /= chance }
  @value = chance.ln()
}

pub fn Quantity.minus(self, other: Quantity) -> Quantity {
  var difference = copy self
  difference.add(other, -1.0)
  difference.merge_slopes()
  difference
}
