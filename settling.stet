// What unlimited feedback in every slot does to a loop in the long run.

import ./matrix { Matrix }
import ./model { Loop }

// Feedback is taken not to settle a state if it hasn't done so in 2^40 slots.
pub const max_doublings = 40
pub const settled = 1e-9

// Rounding makes a state that rests away from zero seem to creep, and twice as far at each
// doubling. So it's taken to be at rest as soon as a long wait moves it by only a small share.
const min_doublings = 20
const creep = 1e-4

// After 2^doublings slots of feedback from the state x, a state is at rest at `weights` times x.
pub data End { doublings: Int, weights: List<F64> }

// Where the state comes to rest, if feedback takes over at `start`.
pub fn End.place(self, start: [F64]) -> F64 {
  proved require start.size == @weights.size

  matrix.dot(@weights, start)
}

// What one slot does to the state if the command is fresh.
pub fn closed_loop(model: Loop) -> Matrix {
  proved require model.has_dynamics()
  claim matrix.is_shaped(result, model.a.size, model.a.size)

  feedback = matrix.product(model.b, model.gain)
  List.filled_by(
    model.a.size,
    i => List.filled_by(model.a.size, j => model.a[i][j] - feedback[i][j]),
  )
}

// What some slots of feedback make of a state, and of a push that goes on through all of them.
pub data Response { to_state: Matrix, to_push: Matrix }

// A steady push can take a loop right to its tolerance, so the samples have to come near the top of
// a swing.
pub const samples_per_doubling = 4

// Samples the response after each slot up to 8, then after 10, 12, 14, 16, 20, 24 and so on.
pub fn responses(model: Loop, doublings: Int) -> List<Response> {
  proved require model.has_dynamics()
  claim every response in result { response.fits(model.a.size) }

  size = model.a.size
  var stride = Response { to_state: closed_loop(model), to_push: matrix.identity(size) }
  var last = Response { to_state: matrix.identity(size), to_push: matrix.zeros(size) }
  var found = List<Response>()
  for doubling in 0..doublings {
    invariant stride.fits(size) and last.fits(size)
    invariant every response in found { response.fits(size) }

    if has_died_away(last.to_state) { break }
    if doubling >= 2 { stride = stride.then(stride) }
    for _ in 0..samples_per_doubling {
      last = last.then(stride)
      found.push(last)
    }
  }

  found
}

fn Response.then(self, next: Response) -> Response {
  spec size = @to_state.size

  proved require size > 0 and @fits(size) and next.fits(size)
  claim result.fits(size)

  Response {
    to_state: matrix.product(next.to_state, @to_state),
    to_push: matrix.sum(matrix.product(next.to_state, @to_push), next.to_push),
  }
}

// Whether a power of the closed loop leaves nothing of any state.
fn has_died_away(power: Matrix) -> Bool { power.all(row => row.all(x => x.abs() < settled)) }

// Returns where each state ends up with no load, or none for one that never comes to rest. That
// may be away from zero, as for carts that stop wherever they meet.
pub fn ends(model: Loop) -> List<End?> {
  proved require model.has_dynamics()
  claim fit(result, model)

  size = model.a.size
  step = closed_loop(model)
  var power = step, found: List<End?> = List.filled(size, none)
  for doublings in 0..=max_doublings {
    invariant matrix.is_shaped(power, size, size) and found.size == size
    invariant every end in found {
      if end is some(known) { known.weights.size == size }
    }

    if has_died_away(power) {
      return List.filled(size, End { doublings, weights: List.filled(size, 0.0) })
    }

    // Waiting as long again shows a state that drifts, and one slot more shows one that flips.
    squared = matrix.product(power, power)
    if doublings >= min_doublings {
      next = matrix.product(power, step)
      for i, weights in power {
        if found[i] is none and is_still(weights, squared[i]) and is_still(weights, next[i]) {
          found[i] = End { doublings, weights }
        }
      }
    }

    power = squared
  }

  found
}

fn is_still(weights: [F64], later: [F64]) -> Bool {
  proved require later.size == weights.size

  every j, weight in weights { (later[j] - weight).abs() < settled + creep * weight.abs() }
}

// Item [i][j] is where state i comes to rest under a load of 1 on state j. That's the sum of the
// closed loop's powers. Returns none unless feedback settles every state at zero without a load.
pub fn rests(model: Loop) -> Matrix? {
  proved require model.has_dynamics()
  claim if result is some(found) { matrix.is_shaped(found, model.a.size, model.a.size) }

  step = closed_loop(model)
  var power = step, total = matrix.identity(model.a.size)
  for _ in 0..max_doublings {
    invariant matrix.is_shaped(power, model.a.size, model.a.size)
    invariant matrix.is_shaped(total, model.a.size, model.a.size)

    total = matrix.sum(total, matrix.product(power, total))
    if has_died_away(power) {
      return if are_rests(step, total) { total } else { none }
    }

    power = matrix.product(power, power)
  }

  none
}

// Rounding can make the powers of a loop that drifts die away. Their sum then isn't a rest, where
// each slot would take away just what the load adds.
fn are_rests(step: Matrix, rests: Matrix) -> Bool {
  proved require step.size > 0 and matrix.is_shaped(step, step.size, step.size)
  proved require matrix.is_shaped(rests, step.size, step.size)

  every i, row in matrix.product(step, rests) { (rests[i][i] - row[i]).is_near(1.0, 1e-3) }
}

// There's an item for each of the loop's states, and each end has a weight for each of them.
pub spec fn fit(ends: [End?], model: Loop) -> Bool {
  ends.size == model.a.size and every end in ends {
    if end is some(found) { found.weights.size == model.a.size }
  }
}

pub spec fn Response.fits(self, size: Int) -> Bool {
  matrix.is_shaped(@to_state, size, size) and matrix.is_shaped(@to_push, size, size)
}
