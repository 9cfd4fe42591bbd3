// Finds when a loop with limits should wake. As in unlimited.stet, that's while feedback in
// every slot could still hold it, but here the feedback has to be simulated.
//
// This too is a rule of thumb. It tries some of the furthest states that the loop may be in, in
// some of the slots. No deadline depends on it.

import ./extremes { Extremes }
import ./pushes
import ./ranges { to_hold }
import ./saturation { Range, Simulation }
import ../situation { Situation }
import ../steady
import ../../matrix { Matrix }
import ../../model { Limit, Loop }
import ../../settling { End, max_doublings }

// A corner isn't followed for as long as the run from rest is, so a drift that's too slow to show
// in that run can't be blamed on a corner.
const corner_doublings = max_doublings - 10

// An unstable loop has a point of no return. If it woke right there, the next push would lose it
// for good. So even after `margin` times the disturbance, it mustn't go `runaway` tolerances out.
const margin = 2.0
const runaway = 10.0

// What's worked out once for a loop.
pub data Watch {
  limits: List<Limit>,
  // This is infinite for a state that feedback doesn't bring to rest, since waking can't save it.
  tolerance: List<F64>,
  directions: Matrix,  // Each has a weight for each state.
  corners: Matrix,     // The signs of the directions, as 1 or -1.
  patterns: Matrix,    // The signs of the steady pushes.
}

// Limited feedback with no push, and under each steady one.
type Trial { calm: Task, pushed: List<Task> }

// Limited feedback, and what it has to stay within.
type Task { simulation: Simulation, ranges: List<Range> }

// Whether any command was cut in some runs, and whether the loop was held in all of them.
data Outcome { is_cut: Bool = false, is_held: Bool = true }

// Returns none for a loop without limits, or with no state that waking could save.
pub fn Watch.new(model: Loop, ends: [End?]) -> Watch? {
  proved require model.is_valid() and ends.size == model.a.size
  claim if result is some(made) { made.fits(model) }

  limits = try model.limits
  size = model.a.size
  tolerance =
    List.filled_by(size, i => if ends[i] is none { F64.infinity() } else { model.tolerance[i] })
  if not tolerance.any(most => most.is_finite()) { return none }
  watched = directions(model, tolerance)
  signs = matrix.map(watched, weight => if weight < 0.0 { -1.0 } else { 1.0 })
  Watch {
    limits,
    corners: matrix.either_way(signs),
    directions: watched,
    patterns: pushes.patterns(model, tolerance),
    tolerance,
  }
}

// The directions that take a command or a watched state furthest at some time, with the feedback
// acting or stuck at its limits.
fn directions(model: Loop, tolerance: [F64]) -> Matrix {
  proved require model.is_valid() and tolerance.size == model.a.size
  claim matrix.is_shaped(result, result.size, model.a.size)

  size = model.a.size
  var found = model.gain
  for step in [settling.closed_loop(model), model.a] {
    var power = step
    for _ in 0..max_doublings {
      invariant matrix.is_shaped(power, size, size) and matrix.is_shaped(found, found.size, size)

      found += matrix.product(model.gain, power)
      for i, weights in power {
        if tolerance[i].is_finite() { found.push(weights) }
      }

      power = matrix.product(power, power)
    }
  }

  extremes.distinct(model, found)
}

// Returns how many slots of its coast the loop can use, where `unlimited` is the answer if its
// limits never come into it.
pub fn Watch.sleep(self, situation: Situation, unlimited: Int) -> Int {
  proved require situation.is_sound() and @fits(situation.model)
  claim 0 <= result <= situation.coast

  Situation { model, now, bound, coast, rest } = situation
  var ahead = copy now
  ranges = to_hold(situation, @limits, @tolerance)
  steady_pushes =
    @patterns.filter_map(pattern => pushes.to_ride_out(situation, @limits, ranges, pattern))
  var trial = Trial {
    calm: Task { simulation: Simulation(model, @limits, rest.load, rest.offset), ranges },
    pushed: steady_pushes.map(
      push => pushed_task(pushes.feedback_under(situation, @limits, push), ranges, now.expected)
    ),
  }

  // The slots that are tried get further apart until one fails, and then close in on it.
  var safe = 0, most = coast, reached = Extremes(@directions, bound)
  var moved = List.filled(steady_pushes.size, List.filled(bound.size, 0.0))
  while safe < most {
    decreases most - safe

    slots = safe + 1 + min(safe, most - safe - 1) / 2
    var later = copy ahead
    for _ in safe..slots { later.advance(model) }
    moved_later = pushes.push_on(model, moved, steady_pushes, slots - safe)
    pushed = trial.under_pushes(later.expected, moved_later)

    // The corners of a box around the state are quicker to try, and are usually enough.
    spread = later.spread(bound)
    box = @corners.map(corner => List.filled_by(spread.size, i => corner[i] * spread[i]))
    var is_held = trial.is_held(later.expected, box, pushed, slots <= unlimited)
    if not is_held {
      reached.advance_to(model, safe)
      var further = copy reached
      further.advance_to(model, slots)
      points = matrix.either_way(further.points)
      is_held = trial.is_held(later.expected, points, pushed, slots <= unlimited)
    }

    if is_held { (ahead, moved, safe) = (later, moved_later, slots) } else { most = slots - 1 }
  }

  safe
}

// What's asked of a loop under a steady push from `start`. One that would run away gets no
// allowance, since a slightly weaker push might still be held.
fn pushed_task(take simulation: Simulation, ranges: [Range], start: [F64]) -> Task {
  proved require simulation.states() == ranges.size == start.size
  claim result.fits(start.size)

  path = simulation.run(start, corner_doublings)
  if not path.is_within(ranges, runaway) { return Task { simulation, ranges } }
  wider = List.filled_by(start.size, i => Range {
    low: -steady.allowance(-ranges[i].low, -path.spans[i].lowest),
    high: steady.allowance(ranges[i].high, path.spans[i].highest),
  })

  Task { simulation, ranges: wider }
}

// What would happen if each steady push went on, once it has made its move away from a state.
fn Trial.under_pushes(edit self, center: [F64], moves: Matrix) -> Outcome {
  proved require @fits(center.size) and matrix.is_shaped(moves, @pushed.size, center.size)
  claim @fits(center.size) and @pushed.size == (old @pushed).size

  var outcome = Outcome {}
  for k, edit task in @pushed {
    start = List.filled_by(center.size, i => center[i] + moves[k][i])
    task.run(start, 1.0, edit outcome)
  }

  outcome
}

// Whether the loop would be held after each of some moves away from a state, with its margin, and
// under the steady pushes. `if_uncut` is the answer for feedback that has no limits.
fn Trial.is_held(edit self, center: [F64], moves: Matrix, pushed: Outcome, if_uncut: Bool) -> Bool {
  proved require @fits(center.size) and matrix.is_shaped(moves, moves.size, center.size)
  claim @fits(center.size) and @pushed.size == (old @pushed).size

  var near = pushed, far = Outcome {}
  for move in moves {
    start = List.filled_by(center.size, i => center[i] + move[i])
    @calm.run(start, 1.0, edit near)
    wide = List.filled_by(center.size, i => center[i] + margin * move[i])
    @calm.run(wide, runaway, edit far)
    if near.is_lost() or far.is_lost() { return false }
  }

  near.is_cut or if_uncut
}

// Adds a run to an outcome. It has to stay within `slack` times each range.
fn Task.run(edit self, start: [F64], slack: F64, edit outcome: Outcome) {
  proved require @fits(start.size)
  claim @fits(start.size)

  path = @simulation.run(start, corner_doublings)
  if path.is_cut { outcome.is_cut = true }
  if not path.is_within(@ranges, slack) { outcome.is_held = false }
}

fn Outcome.is_lost(self) -> Bool { @is_cut and not @is_held }

spec fn Task.fits(self, states: Int) -> Bool { @simulation.states() == @ranges.size == states }

spec fn Trial.fits(self, states: Int) -> Bool {
  @calm.fits(states) and every task in @pushed { task.fits(states) }
}

pub spec fn Watch.fits(self, model: Loop) -> Bool {
  size = model.a.size
  @limits.size == model.gain.size
    and @tolerance.size == size
    and matrix.is_shaped(@patterns, @patterns.size, size)
    and matrix.is_shaped(@directions, @directions.size, size)
    and matrix.is_shaped(@corners, @corners.size, size)
}
