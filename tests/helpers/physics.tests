// The real systems that loops describe, with no link.

import ../../model { Loop }

// The real system that a Loop describes, moved on by one slot. It shares no code with the package.
pub fn step(model: Loop, state: [F64], command: [F64], disturbance: [F64]) -> List<F64> {
  var next = copy disturbance
  for i in 0..state.size {
    for j, x in state { next[i] += model.a[i][j] * x }
    for j, u in command { next[i] += model.b[i][j] * u }
  }

  next
}

// What becomes of a push of 1 on one state. Item k is the state k slots after the push.
pub fn response(model: Loop, pushed: Int, slots: Int) -> List<List<F64>> {
  no_command = model.gain.map(_ => 0.0)
  no_push = model.a.map(_ => 0.0)
  var states = List<List<F64>>()
  states.push(List.filled_by(model.a.size, i => if i == pushed { 1.0 } else { 0.0 }))
  for k in 0..slots { states.push(step(model, states[k], no_command, no_push)) }
  states
}

// Where a system is after a sleep, under the pushes within its disturbance that make a weighted sum
// of its states greatest.
pub fn furthest(model: Loop, start: [F64], sleep: Int, weights: [F64]) -> List<F64> {
  responses = List.filled_by(start.size, j => response(model, j, sleep))
  var state = copy start
  for left in reverse 0..sleep {
    push = List.filled_by(start.size, j => {
      effect = List.filled_by(start.size, i => weights[i] * responses[j][left][i]).sum()
      if effect < 0.0 { -model.disturbance[j] } else { model.disturbance[j] }
    })

    state = step(model, state, model.command(start), push)
  }

  state
}

// The largest error, as a share of its tolerance, if a loop sleeps under one steady push and then
// has some slots of feedback under another.
pub fn worst_error(
  model: Loop,
  start: [F64],
  sleep: Int,
  push: [F64],
  later_push: [F64],
  later_slots: Int = 1000,
) -> F64 {
  var state = copy start, worst = 0.0
  for i, x in state { worst = max(worst, x.abs() / model.tolerance[i]) }
  for slot in 0..sleep + later_slots {
    state = if slot < sleep {
      step(model, state, model.command(start), push)
    } else {
      step(model, state, model.command(state), later_push)
    }

    for i, x in state { worst = max(worst, x.abs() / model.tolerance[i]) }
  }

  worst
}
