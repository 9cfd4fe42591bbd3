// Finds when a loop should wake, so that its next command isn't too late to help.
//
// A cart that coasts right up to its tolerance at speed will cross it, whatever it's told there. So
// a loop aims to wake while feedback in every slot could still hold it. This is a rule of thumb,
// which only ever brings a turn forward. No deadline depends on it.

import ./forecast { Forecast }
import ./matrix { Matrix }
import ./model { Loop }
import ./settling

// Some time after feedback takes over at the state x, this state will be `weights` times x, plus
// what a load has shifted it by.
pub data Swing { state: Size, weights: List<F64>, tolerance: F64, shift: F64 = 0.0 }

// Samples the swings after 1, 2, 3, 4, 6, 8, 12 and so on slots of feedback. A state that the
// feedback doesn't settle has none, since waking early would use up slots without saving it.
pub fn swings(model: Loop) -> List<Swing> {
  proved require model.is_valid()
  claim fit(result, model)

  lengths = settling.ends(model).map(end => end?.doublings else 0)
  var found = List<Swing>(), power = settling.closed_loop(model)
  for doublings in 0..(lengths.max() else never) {
    invariant matrix.is_shaped(power, model.a.size, model.a.size) and fit(found, model)

    squared = matrix.product(power, power)
    for response in [power, matrix.product(squared, power)] {
      for i, weights in response {
        if doublings >= lengths[i] { continue }
        swing = Swing { state: i, weights, tolerance: model.tolerance[i] }

        // A swing that can't cross its tolerance now may do so under a load.
        if model.learning_time is not none or swing.can_cross(model.tolerance) { found.push(swing) }
      }
    }

    power = squared
  }

  found
}

// The swings that matter under a load, which has them end at `rest` and not at zero.
pub fn under_load(model: Loop, swings: [Swing], rest: [F64]) -> List<Swing> {
  proved require model.is_valid() and fit(swings, model) and rest.size == model.a.size
  claim fit(result, model)

  swings.filter_map(swing => {
    shifted = Swing { ..swing, shift: rest[swing.state] - matrix.dot(swing.weights, rest) }
    if shifted.can_cross(model.tolerance) { shifted } else { none }
  })
}

// Whether this could cross its tolerance from any state that's no further from zero than these.
fn Swing.can_cross(self, sizes: [F64]) -> Bool {
  proved require @weights.size == sizes.size

  @shift.abs() + matrix.gross_dot(@weights, sizes) > @tolerance
}

// Returns how many slots of its coast the loop can use, and still be caught at the end of each.
pub fn sleep(
  model: Loop,
  swings: [Swing],
  state: [F64],
  command: [F64],
  load: [F64],
  bound: [F64],
  coast: Int,
) -> Int {
  require coast >= 0
  proved require model.fits(state, command, load)
    and bound.size == state.size
    and fit(swings, model)
  claim 0 <= result <= coast

  if swings.is_empty() { return coast }
  now = Forecast(model, state, command, load)

  // Most swings can be ruled out at once, by the furthest that each state could get in the coast.
  var ahead = copy now, furthest = List.filled(state.size, 0.0)
  for _ in 0..coast {
    ahead.advance(model)
    for i, spread in ahead.spread(bound) {
      furthest[i] = max(furthest[i], ahead.expected[i].abs() + spread)
    }
  }

  backward = matrix.transpose(model.a)
  var slots = coast
  for swing in swings {
    if swing.can_cross(furthest) { slots = swing.sleep(backward, now, bound, slots) }
  }

  slots
}

// How many slots the loop can sleep, up to `longest`, before this swing could cross its tolerance.
// The weights are traced back to each slot's push, so states that move together aren't taken to be
// at their worst in opposite ways. `backward` is the transpose of the model's a.
fn Swing.sleep(self, backward: Matrix, now: Forecast, bound: [F64], longest: Int) -> Int {
  proved require longest >= 0 and @weights.size == now.expected.size == bound.size
  proved require matrix.is_shaped(backward, bound.size, bound.size)
  claim 0 <= result <= longest

  var weights = @weights, scratch = List<F64>(), driven = @shift, spread = 0.0
  for slots in 0..longest {
    invariant weights.size == bound.size

    driven += matrix.dot(weights, now.drive)
    spread += matrix.gross_dot(weights, bound)
    matrix.transform(backward, edit weights, edit scratch)
    furthest = (matrix.dot(weights, now.expected) + driven).abs() + spread
    if not furthest <= @tolerance { return slots }
  }

  longest
}

// Each swing is of one of the loop's states, and has a weight for each of them.
pub spec fn fit(swings: [Swing], model: Loop) -> Bool {
  every swing in swings { swing.state < swing.weights.size == model.a.size }
}
