// What unlimited feedback in every slot does to a loop in the long run.

import ./matrix { Matrix }
import ./model { Loop }

// Feedback is taken not to settle a state if it hasn't done so in 2^40 slots.
pub const max_doublings = 40
const settled = 1e-9

// What one slot does to the state if the command is fresh.
pub fn closed_loop(model: Loop) -> Matrix {
  proved require model.has_dynamics()
  claim matrix.is_shaped(result, model.a.size, model.a.size)

  feedback = matrix.product(model.b, model.gain)
  List.filled_by(
    model.a.size,
    i => List.filled_by(model.a.size, j => model.a[i][j] - feedback[i][j]),
  )
}

// Whether a power of the closed loop leaves nothing of any state.
pub fn has_died_away(power: Matrix) -> Bool { power.all(row => row.all(x => x.abs() < settled)) }

// Whether each state is at rest after the last of the closed loop's powers.
pub fn are_at_rest(model: Loop, power: Matrix) -> List<Bool> {
  proved require model.has_dynamics() and matrix.is_shaped(power, model.a.size, model.a.size)
  claim result.size == model.a.size

  // A steady load can leave a state at rest away from zero. Waiting as long again shows a state
  // that drifts, and one slot more shows one that flips.
  later = matrix.product(matrix.product(power, power), closed_loop(model))
  List.filled_by(power.size, i => every j, weight in power[i] {
    (later[i][j] - weight).abs() < settled
  })
}

// Item [i][j] is where state i comes to rest under a load of 1 on state j. That's the sum of the
// closed loop's powers. Returns none unless feedback settles every state at zero without a load.
pub fn rests(model: Loop) -> Matrix? {
  proved require model.has_dynamics()
  claim if result is some(found) { matrix.is_shaped(found, model.a.size, model.a.size) }

  step = closed_loop(model)
  var power = step, total = matrix.identity(model.a.size)
  for _ in 0..max_doublings {
    invariant matrix.is_shaped(power, model.a.size, model.a.size)
    invariant matrix.is_shaped(total, model.a.size, model.a.size)

    total = matrix.sum(total, matrix.product(power, total))
    if has_died_away(power) {
      return if are_rests(step, total) { total } else { none }
    }

    power = matrix.product(power, power)
  }

  none
}

// Rounding can make the powers of a loop that drifts die away. Their sum then isn't a rest, where
// each slot would take away just what the load adds.
fn are_rests(step: Matrix, rests: Matrix) -> Bool {
  proved require step.size > 0 and matrix.is_shaped(step, step.size, step.size)
  proved require matrix.is_shaped(rests, step.size, step.size)

  every i, row in matrix.product(step, rests) { (rests[i][i] - row[i]).is_near(1.0, 1e-3) }
}
