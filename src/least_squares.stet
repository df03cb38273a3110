// Finds positive numbers that bring some quantities as near as possible to their ranges.
//
// This is the Levenberg-Marquardt method, on the numbers' logarithms.

import ./linear { Equation, Slope }

// No number changes by more than this logarithm in a step, since slopes only hold nearby.
const max_stride = 2.0

const first_damping = 1e-4
const least_damping = 1e-10
const most_damping = 1e6

// How often a step is worked out again, to allow for the ranges that it would leave.
const max_corrections = 4

// A cost that's only the floats' noise.
const noise = 1e-29

pub data Range { low: F64, high: F64 }

pub fn exactly(value: F64) -> Range { Range { low: value, high: value } }

pub fn Range.including(self, value: F64) -> Range {
  Range { low: min(@low, value), high: max(@high, value) }
}

// How far the value is above the range. It's negative below it, and 0 inside.
pub fn Range.excess(self, value: F64) -> F64 {
  if value < @low { value - @low } else if value > @high { value - @high } else { 0.0 }
}

// A quantity that should be in a range. It costs the square of its excess, times its importance.
pub data Wish {
  value: F64,
  slopes: List<Slope>,  // How it changes with each number's logarithm.
  range: Range,
  importance: F64 = 1.0,
  is_dominant: Bool = false,  // As in an Equation.
}

pub fn cost(wishes: [Wish]) -> F64 {
  wishes.sum(wish => wish.importance * wish.range.excess(wish.value).powi(2))
}

// It stops after `max_steps`, or once a step gains less than `least_gain` of the cost.
pub data Effort { max_steps: Int, least_gain: F64 }

pub fn minimize(
  start: [F64],
  effort: Effort,
  edit work: Int,
  wishes_at: fn([F64]) -> List<Wish>,
) -> List<F64> {
  var point = copy start, wishes = wishes_at(start), damping = first_damping, last_gain = 0.0
  for _ in 0..effort.max_steps {
    work += point.size + wishes.sum(wish => 1 + wish.slopes.size)
    was = cost(wishes)
    if was <= noise or damping > most_damping { break }

    step = best_step(wishes, point.size, damping)
    if not step.all(each => each.is_finite()) { break }

    trial = moved(point, step)
    trial_wishes = wishes_at(trial)
    gain = was - cost(trial_wishes)
    if gain > 0.0 {
      point = trial
      wishes = trial_wishes
    }

    // On a plateau, gains are small but growing.
    if gain.abs() <= was * effort.least_gain and gain <= last_gain { break }
    last_gain = gain
    damping = if gain > 0.0 {
      max(damping / 10.0, least_damping)
    } else {
      max(damping * 30.0, first_damping)
    }
  }

  point
}

fn Wish.after(self, step: [F64]) -> F64 { @value + linear.change(@slopes, step) }

fn moved(point: [F64], step: [F64]) -> List<F64> {
  var longest = max_stride
  for each in step { longest = max(longest, each.abs()) }
  List.filled_by(point.size, at => point[at] * (step[at] * max_stride / longest).exp())
}

// A wish that's granted has no say in the step, until the step would take it out of its range.
fn best_step(wishes: [Wish], size: Size, damping: F64) -> List<F64> {
  var step = List.filled(size, 0.0), has_a_say = List.filled(wishes.size, false)
  var equations = List<Equation>()
  for _ in 0..=max_corrections {
    known = equations.size
    for at, wish in wishes {
      if has_a_say[at] { continue }
      excess = wish.range.excess(wish.after(step))
      if excess == 0.0 and wish.range.low < wish.range.high { continue }

      has_a_say[at] = true
      edge = if excess < 0.0 { wish.range.low } else { wish.range.high }
      equations.push(Equation {
        slopes: wish.slopes,
        wanted: edge - wish.value,
        importance: wish.importance,
        is_dominant: wish.is_dominant,
      })
    }

    if equations.size == known { break }
    step = linear.solve(equations, size, damping)
  }

  step
}
