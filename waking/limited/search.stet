// Finds when a loop with limits should wake. As in unlimited.stet, that's while feedback in
// every slot could still hold it, but here the feedback has to be simulated.
//
// This too is a rule of thumb. It tries some of the furthest states that the loop may be in, in
// some of the slots. No deadline depends on it.

import ./extremes { Extremes }
import ./pushes
import ./ranges { to_hold }
import ./scenarios { Scenarios, Verdict }
import ../situation { Situation }
import ../../matrix { Matrix }
import ../../model { Limit, Loop }
import ../../settling { End, max_doublings }

// What's worked out once for a loop.
pub data Watch {
  limits: List<Limit>,
  // This is infinite for a state that feedback doesn't bring to rest, since waking can't save it.
  tolerance: List<F64>,
  directions: Matrix,  // Each has a weight for each state.
  corners: Matrix,     // The signs of the directions, as 1 or -1.
  patterns: Matrix,    // The signs of the steady pushes.
}

// Returns none for a loop without limits, or with no state that waking could save.
pub fn Watch.new(model: Loop, ends: [End?]) -> Watch? {
  proved require model.is_valid() and ends.size == model.a.size
  claim if result is some(made) { made.fits(model) }

  limits = try model.limits
  size = model.a.size
  tolerance =
    List.filled_by(size, i => if ends[i] is none { F64.infinity() } else { model.tolerance[i] })
  if not tolerance.any(most => most.is_finite()) { return none }
  watched = directions(model, tolerance)
  signs = matrix.map(watched, weight => if weight < 0.0 { -1.0 } else { 1.0 })
  Watch {
    limits,
    corners: matrix.either_way(signs),
    directions: watched,
    patterns: pushes.patterns(model, tolerance),
    tolerance,
  }
}

// The directions that take a command or a watched state furthest at some time, with the feedback
// acting or stuck at its limits.
fn directions(model: Loop, tolerance: [F64]) -> Matrix {
  proved require model.is_valid() and tolerance.size == model.a.size
  claim matrix.is_shaped(result, result.size, model.a.size)

  size = model.a.size
  var found = model.gain
  for step in [settling.closed_loop(model), model.a] {
    var power = step
    for _ in 0..max_doublings {
      invariant matrix.is_shaped(power, size, size) and matrix.is_shaped(found, found.size, size)

      found += matrix.product(model.gain, power)
      for i, weights in power {
        if tolerance[i].is_finite() { found.push(weights) }
      }

      power = matrix.product(power, power)
    }
  }

  extremes.distinct(model, found)
}

// Returns how many slots of its coast the loop can use, where `unlimited` is the answer if its
// limits never come into it.
pub fn Watch.sleep(self, situation: Situation, unlimited: Int) -> Int {
  proved require situation.is_sound() and @fits(situation.model)
  claim 0 <= result <= situation.coast

  Situation { model, now, bound, coast, rest: _ } = situation
  var ahead = copy now
  ranges = to_hold(situation, @limits, @tolerance)
  steady_pushes =
    @patterns.filter_map(pattern => pushes.to_ride_out(situation, @limits, ranges, pattern))
  var scenarios = Scenarios(situation, @limits, ranges, steady_pushes)

  // The slots that are tried get further apart until one fails, and then close in on it.
  var safe = 0, most = coast, reached = Extremes(@directions, bound)
  var moved = List.filled(steady_pushes.size, List.filled(bound.size, 0.0))
  while safe < most {
    decreases most - safe

    slots = safe + 1 + min(safe, most - safe - 1) / 2
    var later = copy ahead
    for _ in safe..slots { later.advance(model) }
    moved_later = pushes.push_on(model, moved, steady_pushes, slots - safe)
    pushed = scenarios.run_pushed(later.expected, moved_later)

    // The corners of a box around the state are quicker to try, and are usually enough.
    spread = later.spread(bound)
    box = @corners.map(corner => List.filled_by(spread.size, i => corner[i] * spread[i]))
    var is_held = allows(scenarios.judge(later.expected, box, pushed), slots, unlimited)
    if not is_held {
      reached.advance_to(model, safe)
      var further = copy reached
      further.advance_to(model, slots)
      points = matrix.either_way(further.points)
      is_held = allows(scenarios.judge(later.expected, points, pushed), slots, unlimited)
    }

    if is_held { (ahead, moved, safe) = (later, moved_later, slots) } else { most = slots - 1 }
  }

  safe
}

// Whether a verdict lets the loop sleep that long, if `unlimited` is how long it could with no
// limits. That answer stands if no command was cut, since it covers every push within the bound,
// while the scenarios only try a sample. It says nothing about feedback that's cut.
fn allows(verdict: Verdict, slots: Int, unlimited: Int) -> Bool {
  match verdict {
    :held => true
    :lost => false
    :never_cut => slots <= unlimited
  }
}

pub spec fn Watch.fits(self, model: Loop) -> Bool {
  size = model.a.size
  @limits.size == model.gain.size
    and @tolerance.size == size
    and matrix.is_shaped(@patterns, @patterns.size, size)
    and matrix.is_shaped(@directions, @directions.size, size)
    and matrix.is_shaped(@corners, @corners.size, size)
}
