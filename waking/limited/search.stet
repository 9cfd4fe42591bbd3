// Finds when a loop with limits should wake. Feedback that's cut isn't linear, so it has to be
// simulated. This tries some of the furthest states that the loop may be in, in some of the slots.
//
// ranges.stet says what the feedback has to keep each state within, pushes.stet what it has to ride
// out, and scenarios.stet whether it does.

import ./extremes { Extremes }
import ./pushes
import ./ranges
import ./scenarios { RunSummary, Scenarios }
import ../situation { Situation }
import ../../forecast { Forecast }
import ../../matrix { Matrix }
import ../../model { Limit, Loop }
import ../../settling { End, max_doublings }

// The ways in which a loop with limits is tried, which are worked out once.
pub data Probes {
  limits: List<Limit>,
  // A state is watched if this is finite. It's infinite for one that feedback doesn't bring to
  // rest, since waking can't save it.
  tolerance: List<F64>,
  directions: Matrix,  // Each has a weight for each state.
  corners: Matrix,     // The signs of the directions, as 1 or -1.
  patterns: Matrix,    // The signs of the steady pushes.
}

// A search for the longest sleep after which limited feedback could hold the loop.
type Search {
  situation: read Situation,
  corners: read Matrix,
  unlimited_sleep: Int,  // The answer for feedback with no limits.
  steady_pushes: Matrix,
  scenarios: Scenarios,
  safe: Wakeup,        // The latest that has passed.
  extremes: Extremes,  // This is only brought up to `safe` when it's needed.
}
  claim @situation.is_sound() and @extremes.fits(@states())
  claim matrix.is_shaped(@corners, @corners.size, @states())
  claim matrix.is_shaped(@steady_pushes, @steady_pushes.size, @states())
  claim @scenarios.fits(@states(), @steady_pushes.size)
  claim @safe.fits(@states(), @steady_pushes.size)

// Where the loop may be if it wakes after some slots.
type Wakeup {
  slots: Int,
  forecast: Forecast,
  steady_moves: Matrix,  // How far each steady push has moved the state from its forecast.
}

// Returns none for a loop without limits, or with no state that waking could save.
pub fn Probes.new(model: Loop, ends: [End?]) -> Probes? {
  proved require model.is_valid() and ends.size == model.a.size
  claim if result is some(made) { made.fits(model) }

  limits = try model.limits
  size = model.a.size
  tolerance =
    List.filled_by(size, i => if ends[i] is none { F64.infinity() } else { model.tolerance[i] })
  if not tolerance.any(most => most.is_finite()) { return none }
  watched = directions(model, tolerance)
  signs = matrix.map(watched, weight => if weight < 0.0 { -1.0 } else { 1.0 })
  Probes {
    limits,
    corners: matrix.either_way(signs),
    directions: watched,
    patterns: pushes.patterns(model, tolerance),
    tolerance,
  }
}

// The directions that take a command or a watched state furthest at some time, with the feedback
// acting or stuck at its limits.
fn directions(model: Loop, tolerance: [F64]) -> Matrix {
  proved require model.is_valid() and tolerance.size == model.a.size
  claim matrix.is_shaped(result, result.size, model.a.size)

  size = model.a.size
  var found = model.gain
  for step in [settling.closed_loop(model), model.a] {
    var power = step
    for _ in 0..max_doublings {
      invariant matrix.is_shaped(power, size, size) and matrix.is_shaped(found, found.size, size)

      found += matrix.product(model.gain, power)
      for i, weights in power {
        if tolerance[i].is_finite() { found.push(weights) }
      }

      power = matrix.product(power, power)
    }
  }

  extremes.distinct(model, found)
}

// Returns how many slots of its coast the loop can use, where `unlimited_sleep` is the answer if
// its limits never come into it.
pub fn Probes.sleep(self, situation: Situation, unlimited_sleep: Int) -> Int {
  proved require situation.is_sound() and @fits(situation.model)
  claim 0 <= result <= situation.coast

  // The sleeps that are tried get further apart until one fails, and then close in on it.
  var search = Search(self, situation, unlimited_sleep), safe = 0, most = situation.coast
  while safe < most {
    decreases most - safe

    slots = safe + 1 + min(safe, most - safe - 1) / 2
    if search.try_sleep(slots) { safe = slots } else { most = slots - 1 }
  }

  safe
}

fn Search.new(probes: Probes, situation: Situation, unlimited_sleep: Int) -> Search {
  proved require situation.is_sound() and probes.fits(situation.model)

  to_hold = ranges.to_hold(situation, probes.limits, probes.tolerance)
  steady_pushes = probes.patterns.filter_map(pattern => {
    pushes.to_ride_out(situation, probes.limits, to_hold, pattern)
  })

  unmoved = List.filled(steady_pushes.size, List.filled(situation.bound.size, 0.0))
  Search {
    situation,
    corners: probes.corners,
    unlimited_sleep,
    scenarios: Scenarios(situation, probes.limits, to_hold, steady_pushes),
    steady_pushes,
    safe: Wakeup { slots: 0, forecast: situation.now, steady_moves: unmoved },
    extremes: Extremes(probes.directions, situation.bound),
  }
}

// Returns whether the loop could be held after a longer sleep than the safe one. If so, the search
// goes on from there.
fn Search.try_sleep(edit self, slots: Int) -> Bool {
  proved require slots >= 0

  wakeup = @safe.put_off(@situation.model, @steady_pushes, slots)
  pushed = @scenarios.run_pushed(wakeup.forecast.expected, wakeup.steady_moves)

  // The corners of a box around the state are quicker to try, and are usually enough. But pushes
  // may not be able to reach them, so one that fails isn't the last word.
  box = @box_moves(wakeup.forecast)
  if not @can_hold(wakeup, box, pushed) {
    reachable = @reachable_moves(slots)
    if not @can_hold(wakeup, reachable, pushed) { return false }
  }

  @safe = wakeup
  true
}

// From the forecast to some corners of the box that holds every state that the loop may be in.
fn Search.box_moves(self, forecast: Forecast) -> Matrix {
  proved require forecast.expected.size == @states()
  claim matrix.is_shaped(result, result.size, @states())

  spread = forecast.spread(@situation.bound)
  @corners.map(corner => List.filled_by(spread.size, i => corner[i] * spread[i]))
}

// From the forecast to the furthest states that pushes can really reach in that many slots.
fn Search.reachable_moves(edit self, slots: Int) -> Matrix {
  claim matrix.is_shaped(result, result.size, @states())

  @extremes.advance_to(@situation.model, @safe.slots)
  var later = copy @extremes
  later.advance_to(@situation.model, slots)
  matrix.either_way(later.points)
}

// Whether the loop could be held after each of these moves, and under the steady pushes.
fn Search.can_hold(edit self, wakeup: Wakeup, moves: Matrix, pushed: RunSummary) -> Bool {
  proved require wakeup.forecast.expected.size == @states()
  proved require matrix.is_shaped(moves, moves.size, @states())

  match @scenarios.judge(wakeup.forecast.expected, moves, pushed) {
    :held => true
    :lost => false
    // The answer for no limits applies only then, and it's the better one. It covers every push
    // within the bound, while these moves are only a sample.
    :never_cut => wakeup.slots <= @unlimited_sleep
  }
}

// The wakeup that's `slots` from the measurement, which is later than this one.
fn Wakeup.put_off(self, model: Loop, steady_pushes: Matrix, slots: Int) -> Wakeup {
  proved require model.has_dynamics() and @fits(model.a.size, steady_pushes.size)
  proved require matrix.is_shaped(steady_pushes, steady_pushes.size, model.a.size) and slots >= 0
  claim result.fits(model.a.size, steady_pushes.size)

  var forecast = copy @forecast
  for _ in @slots..slots { forecast.advance(model) }
  steady_moves = pushes.push_on(model, @steady_moves, steady_pushes, slots - @slots)
  Wakeup { slots, forecast, steady_moves }
}

spec fn Wakeup.fits(self, states: Int, count: Int) -> Bool {
  @slots >= 0
    and @forecast.expected.size == states
    and matrix.is_shaped(@steady_moves, count, states)
}

spec fn Search.states(self) -> Int { @situation.model.a.size }

pub spec fn Probes.fits(self, model: Loop) -> Bool {
  size = model.a.size
  @limits.size == model.gain.size
    and @tolerance.size == size
    and matrix.is_shaped(@patterns, @patterns.size, size)
    and matrix.is_shaped(@directions, @directions.size, size)
    and matrix.is_shaped(@corners, @corners.size, size)
}
