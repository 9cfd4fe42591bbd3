// The formulas that the claims hold the code to. They're slow and plain, are never built, and call
// none of the code that they judge. Their floats round as the code's do.

import ./model { Limit, Loop }

// The sum of each weight times its value. A weight of zero leaves out even an infinite value.
pub spec fn weigh(weights: [F64], values: [F64]) -> F64 {
  last = weights.size - 1
  if last < 0 { return 0.0 }
  rest = weigh(weights[..last], values)
  if weights[last] == 0.0 { rest } else { rest + weights[last] * (values.get(last) else 0.0) }
}

// Minus the gain times the state.
pub spec fn feedback(model: Loop, state: [F64]) -> [F64] {
  model.gain.map(row => 0.0 - weigh(row, state))
}

// The same, plus an offset for the load.
pub spec fn offset_feedback(model: Loop, offsets: [List<F64>], load: [F64], state: [F64]) -> [F64] {
  plus(feedback(model, state), offsets.map(row => weigh(load, row)))
}

// Each command, or the nearest one in its range.
pub spec fn cut(model: Loop, wanted: [F64]) -> [F64] {
  limits = model.limits else return wanted
  range_list(0, wanted.size).map(i => nearest(limits.get(i) else Limit {}, wanted[i]))
}

spec fn nearest(limit: Limit, wanted: F64) -> F64 {
  if wanted < limit.least { return limit.least }
  if wanted > limit.greatest { limit.greatest } else { wanted }
}

pub spec fn is_within_limits(model: Loop, command: [F64]) -> Bool {
  limits = model.limits else return true
  limits.size == command.size
    and every i, limit in limits { limit.least <= command[i] <= limit.greatest }
}

pub spec fn are_finite(numbers: [F64]) -> Bool {
  every x in numbers { x.is_finite() }
}

pub spec fn are_sizes(numbers: [F64]) -> Bool {
  every x in numbers { x >= 0.0 }
}

// A surprise has NaN for a state whose size isn't known.
pub spec fn are_sizes_or_unknown(numbers: [F64]) -> Bool {
  every x in numbers { x >= 0.0 or x.is_nan() }
}

// A command that's held from a measured state onward, under a steady load.
pub spec data Hold { model: Loop, state: [F64], command: [F64], load: [F64] }

// What the command and the load add to the state in each slot.
pub spec fn Hold.drive(self) -> [F64] { plus(times(@model.b, @command), @load) }

// The state after some slots of a x + b u + load, with no disturbance.
pub spec fn Hold.expected(self, slots: Int) -> [F64] {
  if slots <= 0 { return @state }
  plus(times(@model.a, @expected(slots - 1)), @drive())
}

// What a push of 1 on state j has become after some slots. It's column j of a power of a.
pub spec fn echo(model: Loop, j: Int, slots: Int) -> [F64] {
  if slots <= 0 {
    return range_list(0, model.a.size).map(i => if i == j { 1.0 } else { 0.0 })
  }

  times(model.a, echo(model, j, slots - 1))
}

// How far state i can have been moved by a push on state j, of up to 1 either way in each slot.
pub spec fn reach(model: Loop, i: Int, j: Int, slots: Int) -> F64 {
  // A push on a state moves it by at least that push, so a surprise never divides by zero.
  claim if i == j and 0 <= i < model.a.size and slots > 0 { result >= 1.0 or result.is_nan() }

  if slots <= 0 { return 0.0 }
  reach(model, i, j, slots - 1) + (echo(model, j, slots - 1).get(i) else 0.0).abs()
}

pub spec fn reaches(model: Loop, i: Int, slots: Int) -> [F64] {
  range_list(0, model.a.size).map(j => reach(model, i, j, slots))
}

// Whether the worst disturbance within the bound leaves every state within tolerance in that slot.
pub spec fn Hold.is_safe(self, bound: [F64], slots: Int) -> Bool {
  opaque

  every i, limit in @model.tolerance {
    worst = (@expected(slots).get(i) else 0.0).abs() + weigh(reaches(@model, i, slots), bound)
    worst.is_finite() and worst <= limit
  }
}

// Whether a coast is safe in every slot from now to its end, and is as long as it can be.
pub spec fn Hold.is_longest_coast(self, bound: [F64], coast: Int) -> Bool {
  limit = min(@model.max_sleep, @model.horizon)
  0 <= coast <= limit
    and (every slots in 0..coast + 1 { @is_safe(bound, slots) })
    and (coast == limit or not @is_safe(bound, coast + 1))
}

pub spec fn is_within_tolerance(model: Loop, state: [F64]) -> Bool {
  every i, limit in model.tolerance { (state.get(i) else 0.0).abs() <= limit }
}

// Whether the forecast for that slot has stayed within what floats can hold.
pub spec fn Hold.is_finite(self, slots: Int) -> Bool {
  opaque

  are_finite(@expected(slots))
    and every i in 0..@model.a.size { are_finite(reaches(@model, i, slots)) }
}

// How far each state is from its forecast, over how far a disturbance of 1 on it could move it.
// It's NaN if either of those has overflowed.
pub spec fn Hold.surprise(self, slots: Int, measured: [F64]) -> [F64] {
  range_list(0, measured.size).map(i => {
    expected = @expected(slots).get(i) else 0.0
    own_reach = reach(@model, i, i, slots)
    if expected.is_finite() and own_reach.is_finite() {
      (measured[i] - expected).abs() / own_reach
    } else {
      F64.nan()
    }
  })
}

// After k slots, each load moves toward the measurement by its surprise times k / (k + T). It stays
// as it was if that isn't a finite number, or if there's no T.
pub spec fn Hold.next_load(self, slots: Int, measured: [F64]) -> [F64] {
  time = @model.learning_time else return @load
  range_list(0, measured.size).map(i => {
    load = @load.get(i) else 0.0
    step = (@surprise(slots, measured).get(i) else 0.0) * (F64(slots) / (F64(slots) + F64(time)))
    moved = if measured[i] < (@expected(slots).get(i) else 0.0) { load - step } else { load + step }
    if moved.is_finite() { moved } else { load }
  })
}

// Each state's new bound is the largest of its surprise with headroom, the share of its old bound
// that's remembered and its floor, but no more than the largest float. If its surprise isn't known,
// it keeps its old bound.
pub spec fn is_next_bound(model: Loop, before: [F64], surprise: [F64], after: [F64]) -> Bool {
  before.size == surprise.size == after.size and every i, bound in after {
    floor = if model.least_disturbance is some(floors) { floors.get(i) else 0.0 } else { 0.0 }
    largest = max(max(surprise[i] * model.headroom, before[i] * model.memory), floor)
    bound == if surprise[i].is_nan() { before[i] } else { min(largest, F64.max_value()) }
  }
}

pub spec fn times(rows: [List<F64>], values: [F64]) -> [F64] { rows.map(row => weigh(row, values)) }

pub spec fn plus(left: [F64], right: [F64]) -> [F64] {
  range_list(0, left.size).map(i => left[i] + (right.get(i) else 0.0))
}

// No disturbance has had time to act in the slot of the measurement.
pub proof fn is_safe_now(hold: Hold, bound: [F64]) {
  require are_finite(bound), are_finite(hold.state)
  claim hold.is_safe(bound, 0) == is_within_tolerance(hold.model, hold.state)

  prove every i in 0..hold.model.tolerance.size {
    weigh(reaches(hold.model, i, 0), bound) == 0.0
  } by {
    zeros_weigh_nothing(reaches(hold.model, i, 0), bound)
  }
}

proof fn zeros_weigh_nothing(weights: [F64], values: [F64]) {
  require are_finite(values), every weight in weights { weight == 0.0 }
  claim weigh(weights, values) == 0.0
}

// A slot that's safe has a forecast to compare a measurement with.
pub proof fn safe_is_finite(hold: Hold, bound: [F64], slots: Int) {
  about hold.is_safe(bound, slots), hold.is_finite(slots)

  require hold.model.is_valid(), slots > 0, hold.is_safe(bound, slots)

  claim hold.is_finite(slots)

  prove every i in 0..hold.model.a.size {
    hold.expected(slots)[i].is_finite() and are_finite(reaches(hold.model, i, slots))
  } by {
    overflow_spreads(reaches(hold.model, i, slots), bound)
  }
}

// A forecast that's finite gives every state's surprise a size.
pub proof fn finite_has_sizes(hold: Hold, slots: Int, measured: [F64]) {
  require slots > 0, measured.size == hold.model.a.size, are_finite(measured)
  claim if hold.is_finite(slots) { are_sizes(hold.surprise(slots, measured)) }
}

proof fn overflow_spreads(weights: [F64], values: [F64]) {
  require weigh(weights, values).is_finite()
  claim are_finite(weights)
}
