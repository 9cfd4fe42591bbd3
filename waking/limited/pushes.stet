// Finds the steady pushes that a loop with limits has to ride out, by the rule in steady.stet.

import ./saturation { Path, Range, Simulation }
import ../situation { Situation }
import ../steady { short_of_edge }
import ../../matrix { Matrix }
import ../../model { Limit, Loop }
import ../../settling { max_doublings }

// The strongest push that can be held is found to about a thousandth of the bound.
const halvings = 10

// The pushes that take each command or watched state furthest, as 1, 0 or -1 for each state. Only
// these are tried.
internal fn patterns(model: Loop, tolerance: [F64]) -> Matrix {
  proved require model.is_valid() and tolerance.size == model.a.size
  claim matrix.is_shaped(result, result.size, model.a.size)

  size = model.a.size
  responses = settling.responses(model, max_doublings)
  var found = Matrix()
  for k, output in matrix.identity(size) + model.gain {
    invariant matrix.is_shaped(found, found.size, size)

    if k < size and not tolerance[k].is_finite() { continue }
    var worst = List.filled(size, 0.0)
    for response in responses {
      effects = matrix.product([output], response.to_push)[0]
      if matrix.gross_dot(effects, model.disturbance) > matrix.gross_dot(worst, model.disturbance) {
        worst = effects
      }
    }

    for side in [1.0, -1.0] {
      found.push_unique(List.filled_by(size, j => {
        if model.disturbance[j] > 0.0 { side * worst[j].sign() } else { 0.0 }
      }))
    }
  }

  found
}

// The push in a pattern that the loop has to ride out, if there is one.
internal fn to_ride_out(
  situation: Situation,
  limits: [Limit],
  ranges: [Range],
  pattern: [F64],
) -> List<F64>? {
  proved require situation.is_sound() and limits.size == situation.model.gain.size
  proved require ranges.size == pattern.size == situation.bound.size
  claim if result is some(push) { push.size == pattern.size }

  disturbance = situation.model.disturbance
  declared = List.filled_by(pattern.size, j => pattern[j] * disturbance[j])
  push = List.filled_by(pattern.size, j => pattern[j] * min(situation.bound[j], disturbance[j]))
  if push.all(x => x == 0.0) { return none }
  if holds(situation, limits, ranges, scaled(push, 1.0 / short_of_edge)) { return push }
  if holds(situation, limits, ranges, declared) and holds(situation, limits, ranges, push) {
    return push
  }

  var held = 0.0, step = 1.0
  for _ in 0..halvings {
    step /= 2.0
    if holds(situation, limits, ranges, scaled(push, (held + step) / short_of_edge)) {
      held += step
    }
  }

  if held > 0.0 { scaled(push, held) } else { none }
}

fn scaled(push: [F64], times: F64) -> List<F64> { push.map(x => x * times) }

// Whether limited feedback could hold a push from rest.
fn holds(situation: Situation, limits: [Limit], ranges: [Range], push: [F64]) -> Bool {
  proved require situation.is_sound() and limits.size == situation.model.gain.size
  proved require ranges.size == push.size == situation.bound.size

  from_rest(situation, limits, push).is_within(ranges, 1.0)
}

// Where feedback with these limits takes the loop, if a push starts when it's at rest.
internal fn from_rest(situation: Situation, limits: [Limit], push: [F64]) -> Path {
  proved require situation.is_sound() and limits.size == situation.model.gain.size
  proved require push.size == situation.bound.size
  claim result.spans.size == push.size

  var simulation = feedback_under(situation, limits, push)
  simulation.run(situation.rest.state, max_doublings)
}

// Feedback with these limits, under a steady push on top of the load.
internal fn feedback_under(situation: Situation, limits: [Limit], push: [F64]) -> Simulation {
  proved require situation.is_sound() and limits.size == situation.model.gain.size
  proved require push.size == situation.bound.size
  claim result.states() == push.size

  rest = situation.rest
  Simulation(
    situation.model,
    limits,
    List.filled_by(push.size, j => rest.load[j] + push[j]),
    rest.offset,
  )
}

// How far each push has moved the state, some slots after it had made these moves.
internal fn push_on(model: Loop, take moves: Matrix, pushes: Matrix, slots: Int) -> Matrix {
  proved require model.has_dynamics() and matrix.is_shaped(pushes, pushes.size, model.a.size)
  proved require matrix.is_shaped(moves, pushes.size, model.a.size)
  claim matrix.is_shaped(result, pushes.size, model.a.size)

  var scratch = List<F64>()
  for k, edit move in moves {
    for _ in 0..slots {
      matrix.transform(model.a, edit move, edit scratch)
      matrix.add(edit move, pushes[k])
    }
  }

  moves
}
