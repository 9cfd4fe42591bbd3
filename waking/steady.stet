// The steady pushes that a loop has to ride out, if they start in its sleep and go on after it.
//
// Those are the ones within both its bound and its declared disturbance that its feedback could
// hold from rest. No waking would save it from a stronger one.

import ./limited/saturation { Range, Simulation }
import ../matrix { Matrix }
import ../model { Limit, Loop }
import ../settling { max_doublings }

// The strongest push that can be held leaves no time for any sleep. So if the declared disturbance
// is stronger still, only this share of that push is ridden out.
const short_of_edge = 0.9

// With limits, that push is found to about a thousandth of the bound.
const halvings = 10

// The share of a push that a loop without limits has to ride out. From rest, that push takes a
// state as far as `peak`, the declared one takes it to `declared`, and it has `room` to move.
pub fn share(peak: F64, declared: F64, room: F64) -> F64 {
  if declared <= room or peak <= short_of_edge * room { return 1.0 }
  if room > 0.0 { short_of_edge * room / peak } else { 0.0 }
}

// How far a push may take a state after a sleep, where `at_once` is how far it would with none. If
// it's too late to hold the push already, a sleep only has to make that no worse. The two swings
// are sampled at different times, so they may differ a little.
pub fn allowance(tolerance: F64, at_once: F64) -> F64 {
  if at_once > tolerance { 1.005 * at_once } else { tolerance }
}

// The pushes that take each command or watched state furthest, as 1, 0 or -1 for each state. Only
// these are tried on a loop with limits.
pub fn patterns(model: Loop, tolerance: [F64]) -> Matrix {
  proved require model.is_valid() and tolerance.size == model.a.size
  claim matrix.is_shaped(result, result.size, model.a.size)

  size = model.a.size
  responses = settling.responses(model, max_doublings)
  var found = Matrix()
  for k, output in matrix.identity(size) + model.gain {
    invariant matrix.is_shaped(found, found.size, size)

    if k < size and not tolerance[k].is_finite() { continue }
    var worst = List.filled(size, 0.0)
    for response in responses {
      effects = matrix.product([output], response.to_push)[0]
      if matrix.gross_dot(effects, model.disturbance) > matrix.gross_dot(worst, model.disturbance) {
        worst = effects
      }
    }

    for side in [1.0, -1.0] {
      found.push_unique(List.filled_by(size, j => {
        if model.disturbance[j] > 0.0 { side * worst[j].sign() } else { 0.0 }
      }))
    }
  }

  found
}

// A loop with limits that's at rest, and what it has to stay within.
pub data Rest {
  limits: List<Limit>,
  load: List<F64>,
  offset: List<F64>,
  state: List<F64>,
  ranges: List<Range>,
}

// The push in a pattern that the loop has to ride out, if there is one.
pub fn Rest.push(self, model: Loop, pattern: [F64], bound: [F64]) -> List<F64>? {
  proved require model.is_valid() and @fits(model) and pattern.size == bound.size == model.a.size
  claim if result is some(push) { push.size == bound.size }

  declared = List.filled_by(bound.size, j => pattern[j] * model.disturbance[j])
  push = List.filled_by(bound.size, j => pattern[j] * min(bound[j], model.disturbance[j]))
  if push.all(x => x == 0.0) { return none }
  if @holds(model, push, 1.0 / short_of_edge) { return push }
  if @holds(model, declared, 1.0) and @holds(model, push, 1.0) { return push }

  var held = 0.0, step = 1.0
  for _ in 0..halvings {
    step /= 2.0
    if @holds(model, push, (held + step) / short_of_edge) { held += step }
  }

  if held > 0.0 { push.map(x => x * held) } else { none }
}

// Limited feedback under some times a push, on top of the load.
pub fn Rest.under(self, model: Loop, push: [F64], times: F64) -> Simulation {
  proved require model.is_valid() and @fits(model) and push.size == model.a.size
  claim result.states() == push.size

  Simulation(model, @limits, List.filled_by(push.size, j => @load[j] + times * push[j]), @offset)
}

fn Rest.holds(self, model: Loop, push: [F64], times: F64) -> Bool {
  proved require model.is_valid() and @fits(model) and push.size == model.a.size

  var simulation = @under(model, push, times)
  simulation.run(@state, max_doublings).is_within(@ranges, 1.0)
}

// How far each push has moved the state, some slots after it had made these moves.
pub fn push_on(model: Loop, take moves: Matrix, pushes: Matrix, slots: Int) -> Matrix {
  proved require model.has_dynamics() and matrix.is_shaped(pushes, pushes.size, model.a.size)
  proved require matrix.is_shaped(moves, pushes.size, model.a.size)
  claim matrix.is_shaped(result, pushes.size, model.a.size)

  var scratch = List<F64>()
  for k, edit move in moves {
    for _ in 0..slots {
      matrix.transform(model.a, edit move, edit scratch)
      matrix.add(edit move, pushes[k])
    }
  }

  moves
}

pub spec fn Rest.fits(self, model: Loop) -> Bool {
  @load.size == @state.size == @ranges.size == model.a.size
    and @limits.size == @offset.size == model.gain.size
}
