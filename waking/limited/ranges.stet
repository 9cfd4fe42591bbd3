// Finds the range that limited feedback has to keep each state in.
//
// That's its tolerance, but open on a side that the limits would carry it across even from rest, as
// under too great a load. Waking for that would take every slot, and save nothing.

import ./pushes
import ./saturation { Range }
import ../situation { Situation }
import ../../matrix { Matrix }
import ../../model { Limit }

// Feedback that can't hold this share of a disturbance can't hold any.
const faint = 1e-9

// The limits are to blame for a drift that's over this many times as far as it is without them.
const excess_drift = 10.0

internal fn to_hold(situation: Situation, limits: [Limit], tolerance: [F64]) -> List<Range> {
  proved require situation.is_sound() and limits.size == situation.model.gain.size
  proved require tolerance.size == situation.bound.size
  claim result.size == tolerance.size

  var ranges = tolerance.map(most => Range { low: -most, high: most })
  for push in faintest_pushes(situation.model.disturbance, situation.bound) {
    limited = pushes.from_rest(situation, limits, push).spans
    if every i, most in tolerance { limited[i].last.abs() <= most } { continue }

    unlimited = pushes.from_rest(situation, limits.map(_ => Limit {}), push).spans
    for i, most in tolerance {
      (rest, end) = (situation.rest.state[i], limited[i].last)
      if not (rest.abs() <= most and is_due_to_limits(rest, end, unlimited[i].last)) { continue }
      if end < -most { ranges[i].low = -F64.infinity() }
      if end > most { ranges[i].high = F64.infinity() }
    }
  }

  ranges
}

// No push at all, and a faint one each way on each state that's ever pushed. If a command rests
// right on its limit, it takes one of those to show what can't be held.
fn faintest_pushes(declared: [F64], bound: [F64]) -> Matrix {
  proved require declared.size == bound.size
  claim matrix.is_shaped(result, result.size, bound.size)

  var found: Matrix = [bound.map(_ => 0.0)]
  for j in 0..bound.size {
    size = faint * max(declared[j], bound[j])
    if size > 0.0 {
      for push in [-size, size] {
        found.push(List.filled_by(bound.size, i => if i == j { push } else { 0.0 }))
      }
    }
  }

  found
}

// Whether a state's drift from `rest` to `end` is the limits' doing. It isn't if the state would
// drift about as far without them, as a gliding cart does.
fn is_due_to_limits(rest: F64, end: F64, unlimited_end: F64) -> Bool {
  (end - rest).abs() > excess_drift * (unlimited_end - rest).abs()
}
