// A plain model of the offset that cancels a load. It shares no code with the package.

import ./physics { step }
import ../../model { Loop }

// Where unlimited feedback in every slot comes to rest under a load, with an offset to its command.
// It solves x = a x + b (offset - gain x) + load by elimination.
pub fn rest(model: Loop, load: [F64], offset: [F64]) -> List<F64> {
  size = load.size
  var rows = List.filled_by(size, i => {
    unknowns = List.filled_by(size, j => {
      pull = List.filled_by(offset.size, k => model.b[i][k] * model.gain[k][j]).sum()
      pull - model.a[i][j] + if i == j { 1.0 } else { 0.0 }
    })

    unknowns + [step(model, load.map(_ => 0.0), offset, load)[i]]
  })

  for j in 0..size {
    rows.swap(j, j + (rows[j..].find_max_by(row => row[j].abs()) else 0))
    pivot = rows[j].map(x => x / rows[j][j])
    rows = rows.map(row => List.filled_by(size + 1, k => row[k] - row[j] * pivot[k]))
    rows[j] = pivot
  }

  rows.map(row => row[size])
}

// The offset that rests nearest the set point, for a loop from random_loop. Those have one or two
// commands, and a tie only if there's one state.
pub fn best_offset(model: Loop, load: [F64]) -> List<F64> {
  no_offset = model.gain.map(_ => 0.0)
  if load.all(x => x == 0.0) { return no_offset }
  if load.size == 1 {
    return model.b[0].map(x => -load[0] * x / model.b[0].sum(y => y * y))
  }

  error = rest(model, load, no_offset)
  effects = List.filled_by(no_offset.size, k => {
    rest(
      model,
      load.map(_ => 0.0),
      List.filled_by(no_offset.size, j => if j == k { 1.0 } else { 0.0 }),
    )
  })

  (cancelled, left) = split(model, error, effects[0])
  if effects.size == 1 { return [-cancelled] }

  // The second command works on what's left, by the part of its effect that the first can't have.
  (shared, own) = split(model, effects[1], effects[0])
  (second, _) = split(model, left, own)
  [shared * second - cancelled, -second]
}

// The multiple of a direction that's nearest to an error, and what's left of the error.
fn split(model: Loop, error: [F64], direction: [F64]) -> (F64, List<F64>) {
  times = overlap(model, direction, error) / overlap(model, direction, direction)
  (times, List.filled_by(error.size, i => error[i] - times * direction[i]))
}

fn overlap(model: Loop, left: [F64], right: [F64]) -> F64 {
  List.filled_by(left.size, i => left[i] * right[i] / model.tolerance[i].powi(2)).sum()
}
