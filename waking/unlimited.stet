// Finds when a loop should wake if its feedback has no limits.
//
// That feedback is linear, so each state at each later time is a weighted sum of the states that
// the loop wakes with. Each such sum is a swing, and the loop wakes before any could be too large.

import ./situation { Situation }
import ./steady { short_of_edge }
import ../forecast { Forecast }
import ../matrix { Matrix }
import ../model { Loop }
import ../settling { End }

// Some time after feedback takes over at the state x, this state will be `weights` times x, plus
// what a load has shifted it by, plus `pushed` times any steady push since then.
pub data Swing {
  state: Size,
  weights: List<F64>,
  pushed: List<F64>,
  tolerance: F64,
  shift: F64 = 0.0,
}

// The steady pushes that one state has to ride out, toward each side.
data Pushes { sizes: List<F64>, down: Side, up: Side }

// A share of those sizes, and how far from zero it may take the state.
data Side { share: F64, most: F64 }

// Samples each state's swings until it comes to rest. A state that the feedback doesn't settle has
// none, since waking early would use up slots without saving it.
pub fn swings(model: Loop, ends: [End?]) -> List<Swing> {
  proved require model.is_valid() and ends.size == model.a.size
  claim fit(result, model)

  lengths = ends.map(end => end?.doublings else 0)
  var found = List<Swing>()
  for sample, response in settling.responses(model, lengths.max() else never) {
    invariant fit(found, model)

    for i, weights in response.to_state {
      if sample / settling.samples_per_doubling >= lengths[i] { continue }
      swing = Swing {
        state: i,
        weights,
        pushed: response.to_push[i],
        tolerance: model.tolerance[i],
      }

      // A swing that can't cross its tolerance now may do so under a load.
      if model.learning_time is not none
          or swing.can_cross(model.tolerance, model.disturbance, 1.0) {
        found.push(swing)
      }
    }
  }

  found
}

// The swings that matter under a load, which has them end at `rest` and not at zero.
pub fn under_load(model: Loop, swings: [Swing], rest: [F64]) -> List<Swing> {
  proved require model.is_valid() and fit(swings, model) and rest.size == model.a.size
  claim fit(result, model)

  swings.filter_map(swing => {
    shift = rest[swing.state] - matrix.dot(swing.weights, rest)
    shifted = Swing { ..swing, shift }
    if shifted.can_cross(model.tolerance, model.disturbance, 1.0) { shifted } else { none }
  })
}

// Whether this could cross its tolerance from any state that's no further from zero than `sizes`,
// under a share of any push that's no stronger than `pushes`.
fn Swing.can_cross(self, sizes: [F64], pushes: [F64], share: F64) -> Bool {
  proved require @weights.size == sizes.size and @pushed.size == pushes.size

  @shift.abs() + matrix.gross_dot(@weights, sizes) + share * matrix.gross_dot(@pushed, pushes)
    > @tolerance
}

// Returns how many slots of its coast the loop can use, and still be caught at the end of each.
pub fn sleep(situation: Situation, swings: [Swing], ends: [End?]) -> Int {
  proved require situation.is_sound()
  proved require fit(swings, situation.model) and settling.fit(ends, situation.model)
  claim 0 <= result <= situation.coast

  if swings.is_empty() { return situation.coast }
  furthest = furthest_states(situation)
  backward = matrix.transpose(situation.model.a)
  pushes = List.filled_by(ends.size, i => pushes_on(situation, swings, i, ends[i]))
  var slots = situation.coast
  for swing in swings {
    push = pushes[swing.state]
    if swing.can_cross(furthest, push.sizes, max(push.down.share, push.up.share)) {
      slots = swing.sleep(backward, situation.now, situation.bound, push, slots)
    }
  }

  slots
}

// How far from zero each state could get in the whole coast. That rules out most swings at once.
fn furthest_states(situation: Situation) -> List<F64> {
  proved require situation.is_sound()
  claim result.size == situation.bound.size

  var ahead = copy situation.now, furthest = situation.bound.map(_ => 0.0)
  for _ in 0..situation.coast {
    ahead.advance(situation.model)
    for i, spread in ahead.spread(situation.bound) {
      furthest[i] = max(furthest[i], ahead.expected[i].abs() + spread)
    }
  }

  furthest
}

fn pushes_on(situation: Situation, swings: [Swing], state: Size, end: End?) -> Pushes {
  proved require situation.is_sound() and fit(swings, situation.model)
  proved require state < situation.bound.size
  proved require if end is some(known) { known.weights.size == situation.bound.size }
  claim result.sizes.size == situation.bound.size

  Situation { model, now, bound, rest, coast: _ } = situation

  // A push that moves where the state ends up would make it drift for ever.
  declared = List.filled_by(bound.size, j => {
    stays = end is some(known) and known.weights[j].abs() < settling.settled
    if stays { model.disturbance[j] } else { 0.0 }
  })

  sizes = List.filled_by(bound.size, j => min(bound[j], declared[j]))
  var peak = 0.0, declared_peak = 0.0
  for swing in swings {
    if swing.state != state { continue }
    peak = max(peak, matrix.gross_dot(swing.pushed, sizes))
    declared_peak = max(declared_peak, matrix.gross_dot(swing.pushed, declared))
  }

  most = model.tolerance[state]
  down = share_to_ride_out(peak, declared_peak, most + rest.state[state])
  up = share_to_ride_out(peak, declared_peak, most - rest.state[state])
  var lowest = 0.0, highest = 0.0
  for swing in swings {
    if swing.state != state { continue }
    center = matrix.dot(swing.weights, now.expected) + swing.shift
    lean = matrix.gross_dot(swing.pushed, sizes)
    (lowest, highest) = (min(lowest, center - down * lean), max(highest, center + up * lean))
  }

  Pushes {
    sizes,
    down: Side { share: down, most: steady.allowance(most, -lowest) },
    up: Side { share: up, most: steady.allowance(most, highest) },
  }
}

// The share of a push that has to be ridden out. From rest, that push takes a state as far as
// `peak`, the declared one takes it to `declared`, and it has `room` to move.
fn share_to_ride_out(peak: F64, declared: F64, room: F64) -> F64 {
  if declared <= room or peak <= short_of_edge * room { return 1.0 }
  if room > 0.0 { short_of_edge * room / peak } else { 0.0 }
}

// How many slots the loop can sleep, up to `longest`, before this swing could cross its tolerance.
// The weights are traced back to each slot's push, so states that move together aren't taken to be
// at their worst in opposite ways. `backward` is the transpose of the model's a.
fn Swing.sleep(
  self,
  backward: Matrix,
  now: Forecast,
  bound: [F64],
  pushes: Pushes,
  longest: Int,
) -> Int {
  proved require longest >= 0 and @weights.size == now.expected.size == bound.size
  proved require @pushed.size == pushes.sizes.size == bound.size
  proved require matrix.is_shaped(backward, bound.size, bound.size)
  claim 0 <= result <= longest

  var weights = @weights, pushed = @pushed, scratch = List<F64>(), driven = @shift, spread = 0.0
  for slots in 0..longest {
    driven += matrix.dot(weights, now.drive)
    spread += matrix.gross_dot(weights, bound)
    matrix.add(edit pushed, weights)
    matrix.transform(backward, edit weights, edit scratch)

    center = matrix.dot(weights, now.expected) + driven
    lean = matrix.gross_dot(pushed, pushes.sizes)
    is_safe = center.abs() + spread <= @tolerance
      and pushes.up.share * lean + center <= pushes.up.most
      and pushes.down.share * lean - center <= pushes.down.most
    if not is_safe { return slots }
    if matrix.has_faded(weights) { break }
  }

  longest
}

// Each swing is of one of the loop's states, and has a weight for each of them.
pub spec fn fit(swings: [Swing], model: Loop) -> Bool {
  every swing in swings {
    swing.state < model.a.size and swing.weights.size == swing.pushed.size == model.a.size
  }
}
