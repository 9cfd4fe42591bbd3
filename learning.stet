// How a surprise changes a loop's disturbance bound and its load.

import ./formulas
import ./model { Loop }

// The bound and the load that a measurement leaves, and the surprise that they come from. There's
// none if there was no forecast to compare with.
pub data Lesson { bound: List<F64>, load: List<F64>, surprise: List<F64>? = none }

// A bound rises at once, and falls only slowly.
pub fn next_bound(model: Loop, bound: [F64], surprise: [F64]) -> List<F64> {
  require surprise.size == bound.size
  proved require model.is_valid() and bound.size == model.a.size
  proved require formulas.are_finite(bound)
    and formulas.are_sizes(bound)
    and formulas.are_sizes_or_unknown(surprise)
  claim answers(bound, surprise, result)
  claim formulas.is_next_bound(model, bound, surprise, result)
  claim formulas.are_finite(result) and formulas.are_sizes(result)

  List.filled_by(bound.size, i => {
    if surprise[i].is_nan() { return bound[i] }
    least = if model.least_disturbance is some(floor) { floor[i] } else { 0.0 }
    largest_of(bound[i] * model.memory, least, surprise[i], model.headroom)
  })
}

fn largest_of(faded: F64, least: F64, surprise: F64, headroom: F64) -> F64 {
  var next = surprise
  for candidate in [surprise * headroom, faded, least] {
    if candidate > next { next = candidate }
  }

  // An infinite bound would never fade.
  if next > F64.max_value() { F64.max_value() } else { next }
}

// Moves each load toward the measurement, by more of its surprise the longer the loop has slept.
pub fn next_load(
  model: Loop,
  load: [F64],
  slept: Int,
  expected: [F64],
  measured: [F64],
  surprise: [F64],
) -> List<F64> {
  proved require load.size == expected.size == measured.size == surprise.size

  time = model.learning_time else return load
  List.filled_by(load.size, i => {
    step = surprise[i] * (F64(slept) / (F64(slept) + F64(time)))
    moved = if measured[i] < expected[i] { load[i] - step } else { load[i] + step }
    if moved.is_finite() { moved } else { load[i] }
  })
}

// Wherever the surprise was larger than the bound, the new bound covers it, as far as a float can.
pub spec fn answers(before: [F64], surprise: [F64], after: [F64]) -> Bool {
  surprise.size == before.size and after.size == before.size and every i in 0..before.size {
    if surprise[i] > before[i] { after[i] >= surprise[i] or after[i] == F64.max_value() }
  }
}
