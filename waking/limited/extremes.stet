// Finds the furthest that a disturbance can take a loop's state in each of some directions.
//
// A forecast has the worst case for each state by itself, and so a box. But states that move
// together, as past readings do, never get near most of its corners. These points can be reached.

import ../../matrix { Matrix }
import ../../model { Loop }

pub type Extremes {
  // Each point is how far the worst pushes for that direction have moved each state.
  pub readonly points: Matrix,
  directions: Matrix,
  echoes: Matrix,  // What has become of a push of its bound on each state, in the first slot.
  slots: Int = 0,
}

pub fn Extremes.new(directions: Matrix, bound: [F64]) -> Extremes {
  proved require matrix.is_shaped(directions, directions.size, bound.size)
  claim result.fits(bound.size)

  size = bound.size
  var echoes = Matrix()
  for j, most in bound {
    if most > 0.0 {
      echoes.push(List.filled_by(size, i => if i == j { most } else { 0.0 }))
    }
  }

  Extremes { points: List.filled(directions.size, List.filled(size, 0.0)), directions, echoes }
}

// Looks ahead to that many slots from the start.
pub fn Extremes.advance_to(edit self, model: Loop, slots: Int) {
  proved require model.has_dynamics() and @fits(model.a.size)
  claim @fits(model.a.size)

  var scratch = List<F64>()
  for _ in @slots..slots {
    if @echoes.all(echo => matrix.has_faded(echo)) { break }
    for k, edit point in @points {
      for echo in @echoes {
        side = if matrix.dot(@directions[k], echo) < 0.0 { -1.0 } else { 1.0 }
        for i, x in echo { point[i] += side * x }
      }
    }

    matrix.transform_each(model.a, edit @echoes, edit scratch)
  }

  @slots = slots
}

// Leaves out each direction that has the same signs as an earlier one, both now and when it's
// traced back by 1, 2, 4 and so on slots. Much the same pushes are the worst for the two.
pub fn distinct(model: Loop, directions: Matrix) -> Matrix {
  proved require model.is_valid() and matrix.is_shaped(directions, directions.size, model.a.size)
  claim matrix.is_shaped(result, result.size, model.a.size)

  var signs = directions.map(weights => weights.map(x => (x < 0.0, x > 0.0)))
  var power = model.a, left = min(model.max_sleep, model.horizon)
  while left > 0 {
    for k, weights in matrix.product(directions, power) {
      for x in weights { signs[k].push((x < 0.0, x > 0.0)) }
    }

    (power, left) = (matrix.product(power, power), left / 2)
  }

  var seen = Set<List<(Bool, Bool)>>(), kept = Matrix()
  for k, weights in directions {
    if seen.has(signs[k]) { continue }
    seen.add(signs[k])
    kept.push(weights)
  }

  kept
}

pub spec fn Extremes.fits(self, size: Int) -> Bool {
  matrix.is_shaped(@points, @directions.size, size)
    and matrix.is_shaped(@directions, @directions.size, size)
    and matrix.is_shaped(@echoes, @echoes.size, size)
}
