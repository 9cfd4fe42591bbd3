// Finds the offset to a loop's command that best cancels a steady load.
//
// Under feedback in every slot, a load and an offset each move the state's resting place in
// proportion. So the best offset is a matrix times the load, and that's worked out only once.

import ./least_squares
import ./matrix { Matrix }
import ./model { Loop }
import ./settling

// A few hundred times what one float can be off by, as a share of its size.
const rounding = 1e-13

pub data Balance {
  offsets: Matrix,  // offsets[k][j] is what a load of 1 on state j adds to command k.
  rests: Matrix,    // rests[i][j] is where that load and its offset leave state i.
}

// Returns none for a loop that doesn't learn its load.
pub fn Balance.new(model: Loop) -> Balance? {
  proved require model.is_valid()
  claim (result is none) == (model.learning_time is none)
  claim if result is some(made) { made.fits(model) }

  if model.learning_time is none { return none }
  by_load = settling.rests(model) else never
  by_offset = matrix.product(by_load, model.b)
  noise = noise_of(model, by_load, by_offset)
  best = least_squares.pseudo_inverse(weighted(model, by_offset), weighted(model, noise))
  offsets = matrix.map(matrix.product(best, weighted(model, by_load)), x => -x)
  Balance { offsets, rests: matrix.sum(by_load, matrix.product(by_offset, offsets)) }
}

// A load of zero gets an offset of zero, even if any other would get one that overflows.
pub fn Balance.offset(self, load: [F64]) -> List<F64> {
  proved require matrix.is_shaped(@offsets, @offsets.size, load.size)

  @offsets.map(row => matrix.dot(load, row))
}

// Where unlimited feedback would come to rest under a load, with its offset.
pub fn Balance.rest(self, load: [F64]) -> List<F64> {
  proved require matrix.is_shaped(@rests, load.size, load.size)

  @rests.map(row => matrix.dot(load, row))
}

// Divides each state's row by its tolerance. Only the ratios matter, so the tightest counts as 1,
// and nothing can overflow.
fn weighted(model: Loop, rows: Matrix) -> Matrix {
  proved require rows.size == model.tolerance.size > 0
  proved require matrix.is_shaped(rows, rows.size, rows[0].size)
  claim matrix.is_shaped(result, rows.size, rows[0].size)

  tightest = model.tolerance.min_by(limit => limit) else never
  List.filled_by(rows.size, i => List.filled_by(rows[0].size, j => {
    if model.tolerance[i].is_finite() { rows[i][j] * (tightest / model.tolerance[i]) } else { 0.0 }
  }))
}

// How far off each offset's effect may be. A cart's speed rests at zero under any offset, but
// rounding can say 1e-17, and cancelling a load by that would take an enormous command.
//
// An error in a slot's sums acts as a load. There's what the sums fail to balance by, and what
// they'd change by if the model's own numbers were rounded another way.
fn noise_of(model: Loop, by_load: Matrix, by_offset: Matrix) -> Matrix {
  proved require model.has_dynamics() and matrix.is_shaped(by_load, model.a.size, model.a.size)
  proved require matrix.is_shaped(by_offset, model.a.size, model.gain.size)
  claim matrix.is_shaped(result, model.a.size, model.gain.size)

  next = matrix.sum(matrix.product(settling.closed_loop(model), by_offset), model.b)
  imbalances = matrix.sum(next, matrix.map(by_offset, x => -x))
  pulls = gross_product(model.b, gross_product(model.gain, by_offset))
  terms = matrix.sum(
    matrix.sum(gross_product(model.a, by_offset), pulls),
    matrix.map(model.b, x => x.abs()),
  )
  errors =
    matrix.sum(matrix.map(imbalances, x => 4.0 * x.abs()), matrix.map(terms, x => rounding * x))
  gross_product(by_load, errors)
}

// What a product would be if none of its terms cancelled.
fn gross_product(left: Matrix, right: Matrix) -> Matrix {
  proved require right.size > 0 and matrix.is_shaped(right, right.size, right[0].size)
  proved require matrix.is_shaped(left, left.size, right.size)
  claim matrix.is_shaped(result, left.size, right[0].size)

  matrix.product(matrix.map(left, x => x.abs()), matrix.map(right, x => x.abs()))
}

pub spec fn Balance.fits(self, model: Loop) -> Bool {
  matrix.is_shaped(@offsets, model.gain.size, model.a.size)
    and matrix.is_shaped(@rests, model.a.size, model.a.size)
}
