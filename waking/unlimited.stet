// Finds when a loop should wake, so that its next command isn't too late to help.
//
// A cart that coasts right up to its tolerance at speed will cross it, whatever it's told there. So
// a loop aims to wake while feedback in every slot could still hold it, both after the worst pushes
// and under a steady one that goes on. This is a rule of thumb, which only ever brings a turn
// forward. No deadline depends on it.

import ./steady
import ../forecast { Forecast }
import ../matrix { Matrix }
import ../model { Loop }
import ../settling

// Some time after feedback takes over at the state x, this state will be `weights` times x, plus
// what a load has shifted it by, plus `pushed` times any steady push since then.
pub data Swing {
  state: Size,
  weights: List<F64>,
  pushed: List<F64>,
  tolerance: F64,
  shift: F64 = 0.0,
}

// The steady pushes that one state has to ride out, toward each side.
data Pushes { sizes: List<F64>, down: Side, up: Side }

// A share of those sizes, and how far from zero it may take the state.
data Side { share: F64, most: F64 }

// Samples each state's swings until it comes to rest. A state that the feedback doesn't settle has
// none, since waking early would use up slots without saving it.
pub fn swings(model: Loop) -> List<Swing> {
  proved require model.is_valid()
  claim fit(result, model)

  lengths = settling.ends(model).map(end => end?.doublings else 0)
  var found = List<Swing>()
  for sample, response in settling.responses(model, lengths.max() else never) {
    invariant fit(found, model)

    for i, weights in response.to_state {
      if sample / settling.samples_per_doubling >= lengths[i] { continue }
      swing = Swing {
        state: i,
        weights,
        pushed: response.to_push[i],
        tolerance: model.tolerance[i],
      }

      // A swing that can't cross its tolerance now may do so under a load.
      if model.learning_time is not none
          or swing.can_cross(model.tolerance, model.disturbance, 1.0) {
        found.push(swing)
      }
    }
  }

  found
}

// The swings that matter under a load, which has them end at `rest` and not at zero.
pub fn under_load(model: Loop, swings: [Swing], rest: [F64]) -> List<Swing> {
  proved require model.is_valid() and fit(swings, model) and rest.size == model.a.size
  claim fit(result, model)

  swings.filter_map(swing => {
    shift = rest[swing.state] - matrix.dot(swing.weights, rest)
    shifted = Swing { ..swing, shift }
    if shifted.can_cross(model.tolerance, model.disturbance, 1.0) { shifted } else { none }
  })
}

// Whether this could cross its tolerance from any state that's no further from zero than `sizes`,
// under a share of any push that's no stronger than `pushes`.
fn Swing.can_cross(self, sizes: [F64], pushes: [F64], share: F64) -> Bool {
  proved require @weights.size == sizes.size and @pushed.size == pushes.size

  @shift.abs() + matrix.gross_dot(@weights, sizes) + share * matrix.gross_dot(@pushed, pushes)
    > @tolerance
}

// Returns how many slots of its coast the loop can use, and still be caught at the end of each.
// `now` is the forecast for the slot of the measurement, `rest` is where feedback would leave the
// state, and `ends` says how a push would move that.
pub fn sleep(
  model: Loop,
  swings: [Swing],
  ends: Matrix,
  rest: [F64],
  now: Forecast,
  bound: [F64],
  coast: Int,
) -> Int {
  spec size = model.a.size

  require coast >= 0
  proved require model.is_valid() and fit(swings, model) and matrix.is_shaped(ends, size, size)
  proved require rest.size == now.expected.size == bound.size == size
  claim 0 <= result <= coast

  if swings.is_empty() { return coast }

  // Most swings can be ruled out at once, by the furthest that each state could get in the coast.
  var ahead = copy now, furthest = List.filled(bound.size, 0.0)
  for _ in 0..coast {
    ahead.advance(model)
    for i, spread in ahead.spread(bound) {
      furthest[i] = max(furthest[i], ahead.expected[i].abs() + spread)
    }
  }

  backward = matrix.transpose(model.a)
  pushes = List.filled_by(
    bound.size,
    i => pushes_on(model, swings, i, ends[i], rest[i], now.expected, bound),
  )
  var slots = coast
  for swing in swings {
    push = pushes[swing.state]
    if swing.can_cross(furthest, push.sizes, max(push.down.share, push.up.share)) {
      slots = swing.sleep(backward, now, bound, push, slots)
    }
  }

  slots
}

fn pushes_on(
  model: Loop,
  swings: [Swing],
  state: Size,
  end: [F64],
  rest: F64,
  start: [F64],
  bound: [F64],
) -> Pushes {
  proved require model.is_valid() and fit(swings, model)
  proved require state < model.a.size and end.size == start.size == bound.size == model.a.size
  claim result.sizes.size == bound.size

  // A push that moves where the state ends up would make it drift for ever.
  declared = List.filled_by(end.size, j => {
    if end[j].abs() < settling.settled { model.disturbance[j] } else { 0.0 }
  })

  sizes = List.filled_by(end.size, j => min(bound[j], declared[j]))
  var peak = 0.0, declared_peak = 0.0
  for swing in swings {
    if swing.state != state { continue }
    peak = max(peak, matrix.gross_dot(swing.pushed, sizes))
    declared_peak = max(declared_peak, matrix.gross_dot(swing.pushed, declared))
  }

  most = model.tolerance[state]
  down = steady.share(peak, declared_peak, most + rest)
  up = steady.share(peak, declared_peak, most - rest)
  var lowest = 0.0, highest = 0.0
  for swing in swings {
    if swing.state != state { continue }
    center = matrix.dot(swing.weights, start) + swing.shift
    lean = matrix.gross_dot(swing.pushed, sizes)
    (lowest, highest) = (min(lowest, center - down * lean), max(highest, center + up * lean))
  }

  Pushes {
    sizes,
    down: Side { share: down, most: steady.allowance(most, -lowest) },
    up: Side { share: up, most: steady.allowance(most, highest) },
  }
}

// How many slots the loop can sleep, up to `longest`, before this swing could cross its tolerance.
// The weights are traced back to each slot's push, so states that move together aren't taken to be
// at their worst in opposite ways. `backward` is the transpose of the model's a.
fn Swing.sleep(
  self,
  backward: Matrix,
  now: Forecast,
  bound: [F64],
  pushes: Pushes,
  longest: Int,
) -> Int {
  proved require longest >= 0 and @weights.size == now.expected.size == bound.size
  proved require @pushed.size == pushes.sizes.size == bound.size
  proved require matrix.is_shaped(backward, bound.size, bound.size)
  claim 0 <= result <= longest

  var weights = @weights, pushed = @pushed, scratch = List<F64>(), driven = @shift, spread = 0.0
  for slots in 0..longest {
    driven += matrix.dot(weights, now.drive)
    spread += matrix.gross_dot(weights, bound)
    matrix.add(edit pushed, weights)
    matrix.transform(backward, edit weights, edit scratch)

    center = matrix.dot(weights, now.expected) + driven
    lean = matrix.gross_dot(pushed, pushes.sizes)
    is_safe = center.abs() + spread <= @tolerance
      and pushes.up.share * lean + center <= pushes.up.most
      and pushes.down.share * lean - center <= pushes.down.most
    if not is_safe { return slots }
    if matrix.has_faded(weights) { break }
  }

  longest
}

// Each swing is of one of the loop's states, and has a weight for each of them.
pub spec fn fit(swings: [Swing], model: Loop) -> Bool {
  every swing in swings {
    swing.state < model.a.size and swing.weights.size == swing.pushed.size == model.a.size
  }
}
