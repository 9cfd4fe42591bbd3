// Finds when a loop with limits should wake. As in recovery.stet, that's while feedback in every
// slot could still hold it, but here the feedback has to be simulated.
//
// This too is a rule of thumb. It tries some corners of the box that the state may be in, in some
// of the slots. No deadline depends on it.

import ./forecast { Forecast }
import ./matrix { Matrix }
import ./model { Limit, Loop }
import ./saturation { Simulation }
import ./settling { max_doublings }

// A corner isn't followed for as long as the run from rest is, so a drift that's too slow to show
// in that run can't be blamed on a corner.
const corner_doublings = max_doublings - 10

// An unstable loop has a point of no return. If it woke right there, the next push would lose it
// for good. So even from a box that's `margin` times as wide, it mustn't go `runaway` tolerances
// out.
const margin = 2.0
const runaway = 10.0

// Feedback that can't hold this share of a disturbance can't hold any.
const faint = 1e-9

// What's worked out once for a loop.
pub data Watch {
  limits: List<Limit>,
  // This is infinite for a state that feedback doesn't bring to rest, since waking can't save it.
  tolerance: List<F64>,
  ends: Matrix,     // This times a state is where unlimited feedback would leave it, with no load.
  corners: Matrix,  // Each is 1 or -1 for each state.
}

// A load, the offset that answers it, and where unlimited feedback would rest under the two.
pub data Aim { load: List<F64>, offset: List<F64>, rest: List<F64> }

// The values that a state has to stay between.
data Range { low: F64, high: F64 }

// Returns none for a loop without limits, or with no state that waking could save.
pub fn Watch.new(model: Loop) -> Watch? {
  proved require model.is_valid()
  claim if result is some(made) { made.fits(model) }

  limits = try model.limits
  size = model.a.size
  ends = settling.ends(model)
  tolerance =
    List.filled_by(size, i => if ends[i] is none { F64.infinity() } else { model.tolerance[i] })
  if not tolerance.any(most => most.is_finite()) { return none }
  Watch {
    limits,
    corners: corners(model, tolerance),
    tolerance,
    ends: ends.map(end => end?.weights else List.filled(size, 0.0)),
  }
}

// A large model has too many corners to try them all. These are the ones that take a command or a
// watched state furthest at some time, with the feedback acting or stuck at its limits.
fn corners(model: Loop, tolerance: [F64]) -> Matrix {
  proved require model.has_dynamics() and tolerance.size == model.a.size
  claim matrix.is_shaped(result, result.size, model.a.size)

  size = model.a.size
  var found = Matrix()
  for step in [settling.closed_loop(model), model.a] {
    var power = step
    for _ in 0..max_doublings {
      invariant matrix.is_shaped(power, size, size) and matrix.is_shaped(found, found.size, size)

      for weights in matrix.product(model.gain, power) { add_corners(edit found, weights) }
      for i, weights in power {
        if tolerance[i].is_finite() { add_corners(edit found, weights) }
      }

      power = matrix.product(power, power)
    }
  }

  for weights in model.gain { add_corners(edit found, weights) }
  found
}

// Adds the corners at which a weighted sum of the states is greatest and least.
fn add_corners(edit corners: Matrix, weights: [F64]) {
  proved require matrix.is_shaped(corners, corners.size, weights.size)
  claim matrix.is_shaped(corners, corners.size, weights.size)

  corner = weights.map(weight => if weight < 0.0 { -1.0 } else { 1.0 })
  if corners.has(corner) { return }
  corners.push(corner.map(side => -side))
  corners.push(corner)
}

// Returns how many slots of its coast the loop can use, where `unlimited` is the answer if its
// limits never come into it. `ahead` is the forecast for the slot of the measurement.
pub fn Watch.sleep(
  self,
  model: Loop,
  aim: Aim,
  take ahead: Forecast,
  bound: [F64],
  coast: Int,
  unlimited: Int,
) -> Int {
  proved require coast >= 0 and model.is_valid() and @fits(model) and aim.fits(model)
  proved require ahead.expected.size == bound.size == model.a.size
  claim 0 <= result <= coast

  var simulation = Simulation(model, @limits, aim.load, aim.offset)
  rest = List.filled_by(bound.size, i => aim.rest[i] + matrix.dot(@ends[i], ahead.expected))
  ranges = @ranges(model, aim, rest, bound)
  far = ranges.map(range => Range { low: range.low * runaway, high: range.high * runaway })

  // The slots that are tried get further apart until one fails, and then close in on it.
  var safe = 0, most = coast
  while safe < most {
    decreases most - safe

    slots = safe + 1 + min(safe, most - safe - 1) / 2
    var later = copy ahead
    for _ in safe..slots { later.advance(model) }
    spread = later.spread(bound)
    wide = spread.map(x => x * margin)
    is_held = @can_hold(edit simulation, ranges, later.expected, spread) else (slots <= unlimited)
    if is_held and (@can_hold(edit simulation, far, later.expected, wide) else true) {
      (ahead, safe) = (later, slots)
    } else {
      most = slots - 1
    }
  }

  safe
}

// Each state's tolerance, but open on a side that the limits would carry it across even from rest,
// as under too great a load. Waking for that would take every slot, and save nothing.
fn Watch.ranges(self, model: Loop, aim: Aim, rest: [F64], bound: [F64]) -> List<Range> {
  proved require model.is_valid() and @fits(model) and aim.fits(model)
  proved require rest.size == bound.size == model.a.size
  claim result.size == rest.size

  // If a command rests right on its limit, it takes a faint push to show what can't be held.
  var loads: Matrix = [aim.load]
  for j, declared in model.disturbance {
    push = faint * max(declared, bound[j])
    for side in if push > 0.0 { [-1.0, 1.0] } else { [] } {
      loads.push(
        List.filled_by(rest.size, i => aim.load[i] + if i == j { side * push } else { 0.0 })
      )
    }
  }

  var ranges = @tolerance.map(most => Range { low: -most, high: most })
  for load in loads {
    var simulation = Simulation(model, @limits, load, aim.offset)
    spans = simulation.run(rest, max_doublings).spans
    if every i, span in spans { span.last.abs() <= @tolerance[i] } { continue }

    // A state that would drift about as far without limits, as a gliding cart does, isn't lost.
    simulation = Simulation(model, @limits.map(_ => Limit {}), load, aim.offset)
    for i, unlimited in simulation.run(rest, max_doublings).spans {
      (end, most) = (spans[i].last, @tolerance[i])
      is_lost = (end - rest[i]).abs() > runaway * (unlimited.last - rest[i]).abs()
      if not (is_lost and rest[i].abs() <= most) { continue }
      if end < -most { ranges[i].low = -F64.infinity() }
      if end > most { ranges[i].high = F64.infinity() }
    }
  }

  ranges
}

// Whether the loop would be held from each corner of a box. It's none if no command would be cut.
fn Watch.can_hold(
  self,
  edit simulation: Simulation,
  ranges: [Range],
  center: [F64],
  spread: [F64],
) -> Bool? {
  proved require simulation.states() == ranges.size == center.size == spread.size
  proved require matrix.is_shaped(@corners, @corners.size, center.size)
  claim simulation.states() == center.size

  var is_cut = false, is_held = true
  for corner in @corners {
    start = List.filled_by(center.size, i => center[i] + corner[i] * spread[i])
    path = simulation.run(start, corner_doublings)
    if path.is_cut { is_cut = true }
    for i, span in path.spans {
      if span.lowest < ranges[i].low or span.highest > ranges[i].high { is_held = false }
    }

    if is_cut and not is_held { break }
  }

  if is_cut { is_held } else { none }
}

pub spec fn Aim.fits(self, model: Loop) -> Bool {
  @load.size == @rest.size == model.a.size and @offset.size == model.gain.size
}

pub spec fn Watch.fits(self, model: Loop) -> Bool {
  size = model.a.size
  @limits.size == model.gain.size
    and @tolerance.size == size
    and matrix.is_shaped(@ends, size, size)
    and matrix.is_shaped(@corners, @corners.size, size)
}
