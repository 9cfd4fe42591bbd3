// Loops for the tests, and a simulation of the systems that they describe. The numbers in tank,
// cart and mixer are exact in binary, so answers can be worked out by hand.

import random { Rng }
import ./coast { Booking, Link }
import ./matrix { product }
import ./model { Limit, Loop }

// A level that moves by the command in each slot.
pub fn tank(max_sleep: Int = 100) -> Loop {
  Loop { a: [[1.0]], b: [[1.0]], gain: [[0.125]], tolerance: [8.0], disturbance: [0.5], max_sleep }
}

// A position and a speed, where the command is an acceleration and only the position matters.
pub fn cart() -> Loop {
  Loop {
    a: [[1.0, 1.0], [0.0, 1.0]],
    b: [[0.5], [1.0]],
    gain: [[0.0625, 0.25]],
    tolerance: [10.0, F64.infinity()],
    disturbance: [0.0, 1.0],
    max_sleep: 100,
  }
}

// Three levels and two pumps, which both draw from the third. No two states or commands are alike.
pub fn mixer() -> Loop {
  Loop {
    a: [[1.0, 0.0, 0.0], [0.0, 1.0, 0.0], [0.0, 0.0, 1.0]],
    b: [[1.0, 0.0], [0.0, 2.0], [-1.0, -1.0]],
    gain: [[0.125, 0.0, -0.0625], [0.0, 0.25, 0.03125]],
    tolerance: [64.0, 128.0, 256.0],
    disturbance: [0.5, 1.0, 2.0],
    max_sleep: 100,
  }
}

// README.md's tank.
pub fn slow_tank() -> Loop {
  Loop {
    a: [[1.0]],
    b: [[0.01]],
    gain: [[1.0]],
    tolerance: [1.0],
    disturbance: [0.004],
    max_sleep: 200,
  }
}

// The demo's cart.
pub fn slow_cart() -> Loop {
  Loop {
    a: [[1.0, 0.01], [0.0, 1.0]],
    b: [[0.00005], [0.01]],
    gain: [[2.0, 2.5]],
    tolerance: [0.2, F64.infinity()],
    disturbance: [0.0, 0.002],
    max_sleep: 300,
  }
}

// An angle, and its speed, which is free.
pub fn pendulum() -> Loop {
  Loop {
    a: [[1.0005, 0.01], [0.1, 1.0005]],
    b: [[0.00005], [0.01]],
    gain: [[20.0, 6.0]],
    tolerance: [0.1, F64.infinity()],
    disturbance: [0.0, 0.003],
    max_sleep: 1000,
  }
}

// Gives each of a loop's commands the same limits.
pub fn limited(model: Loop, least: F64, greatest: F64) -> Loop {
  Loop { ..model, limits: model.gain.map(_ => Limit { least, greatest }) }
}

// The booking that a lone loop gets for a measurement in slot 1.
pub fn first_booking(model: Loop, state: [F64]) -> Booking {
  var link = Link([model])
  link.update(0, 1, state).next
}

// The real system that a Loop describes, moved on by one slot. It shares no code with the package.
pub fn step(model: Loop, state: [F64], command: [F64], disturbance: [F64]) -> List<F64> {
  var next = copy disturbance
  for i in 0..state.size {
    for j, x in state { next[i] += model.a[i][j] * x }
    for j, u in command { next[i] += model.b[i][j] * u }
  }

  next
}

// The largest error, as a share of its tolerance, if a loop sleeps under one steady push and then
// has feedback in every slot under another.
pub fn worst_error(model: Loop, start: [F64], sleep: Int, push: [F64], later_push: [F64]) -> F64 {
  var state = copy start, worst = 0.0
  for slot in 0..sleep + 1000 {
    state = if slot < sleep {
      step(model, state, model.command(start), push)
    } else {
      step(model, state, model.command(state), later_push)
    }

    for i, x in state { worst = max(worst, x.abs() / model.tolerance[i]) }
  }

  worst
}

// What becomes of a push of 1 on one state. Item k is the state k slots after the push.
pub fn response(model: Loop, pushed: Int, slots: Int) -> List<List<F64>> {
  no_command = model.gain.map(_ => 0.0)
  no_push = model.a.map(_ => 0.0)
  var states = List<List<F64>>()
  states.push(List.filled_by(model.a.size, i => if i == pushed { 1.0 } else { 0.0 }))
  for k in 0..slots { states.push(step(model, states[k], no_command, no_push)) }
  states
}

// Where a system is after a sleep, under the pushes within its disturbance that make a weighted sum
// of its states greatest.
pub fn furthest(model: Loop, start: [F64], sleep: Int, weights: [F64]) -> List<F64> {
  responses = List.filled_by(start.size, j => response(model, j, sleep))
  var state = copy start
  for left in reverse 0..sleep {
    push = List.filled_by(start.size, j => {
      effect = List.filled_by(start.size, i => weights[i] * responses[j][left][i]).sum()
      if effect < 0.0 { -model.disturbance[j] } else { model.disturbance[j] }
    })

    state = step(model, state, model.command(start), push)
  }

  state
}

pub fn numbers(edit rng: Rng, count: Size, low: F64, high: F64) -> List<F64> {
  var drawn = List<F64>()
  for _ in 0..count { drawn.push(low + (high - low) * rng.float()) }
  drawn
}

// Any loop with up to the given number of states. It may be unstable, with or without its gain.
pub fn random_loop(edit rng: Rng, max_states: Int, max_sleep: Int) -> Loop {
  states = 1 + rng.below(max_states)
  commands = 1 + rng.below(2)
  var a = List<List<F64>>(), b = List<List<F64>>(), gain = List<List<F64>>()
  for i in 0..states {
    a.push(numbers(edit rng, states, -0.4, 0.4))
    a[i][i] += if rng.chance(0.8) { 0.8 } else { -0.8 }
    b.push(numbers(edit rng, commands, -0.5, 0.5))
  }

  for _ in 0..commands { gain.push(numbers(edit rng, states, -0.5, 0.5)) }
  tolerance = numbers(edit rng, states, 0.8, 2.0)
  disturbance = numbers(edit rng, states, 0.0, 0.3)
  Loop { a, b, gain, tolerance, disturbance, max_sleep }
}

// Gives a loop any settings for learning, with a floor for each state about half the time.
pub fn with_random_learning(edit rng: Rng, model: Loop) -> Loop {
  var floors = List<F64>()
  for guess in model.disturbance { floors.push(guess * rng.float()) }
  Loop {
    ..model,
    least_disturbance: if rng.chance(0.5) { floors } else { none },
    headroom: 1.0 + rng.float(),
    memory: rng.float(),
  }
}

// Gives a loop limits about half the time. A range may be open on one side, or leave out zero.
pub fn with_random_limits(edit rng: Rng, model: Loop) -> Loop {
  if rng.chance(0.5) { return model }
  var limits = List<Limit>()
  for _ in model.gain {
    ends = numbers(edit rng, 2, -0.4, 0.4).sorted_by(end => end)
    least = if rng.chance(0.2) { -F64.infinity() } else { ends[0] }
    limits.push(Limit { least, greatest: if rng.chance(0.2) { F64.infinity() } else { ends[1] } })
  }

  Loop { ..model, limits }
}

// For numbers that are the same but for rounding.
pub fn expect_close(found: [F64], wanted: [F64]) {
  expect found.size == wanted.size
  for i, x in wanted { expect (found[i] - x).abs() <= 1e-9 * (1.0 + x.abs()) }
}

pub fn learning(model: Loop, learning_time: Int = 200) -> Loop { Loop { ..model, learning_time } }

// Gives a loop a learning time, more often than not if it can have one.
pub fn with_random_learning_time(edit rng: Rng, model: Loop) -> Loop {
  learner = learning(model, 1 + rng.below(30))
  if rng.chance(0.8) and learner.flaw() is none { learner } else { model }
}

// Where unlimited feedback in every slot comes to rest under a load, with an offset to its command.
// It solves x = a x + b (offset - gain x) + load by elimination.
pub fn rest(model: Loop, load: [F64], offset: [F64]) -> List<F64> {
  size = load.size
  var rows = List.filled_by(size, i => {
    unknowns = List.filled_by(size, j => {
      pull = List.filled_by(offset.size, k => model.b[i][k] * model.gain[k][j]).sum()
      pull - model.a[i][j] + if i == j { 1.0 } else { 0.0 }
    })

    unknowns + [step(model, load.map(_ => 0.0), offset, load)[i]]
  })

  for j in 0..size {
    rows.swap(j, j + (rows[j..].find_max_by(row => row[j].abs()) else 0))
    pivot = rows[j].map(x => x / rows[j][j])
    rows = rows.map(row => List.filled_by(size + 1, k => row[k] - row[j] * pivot[k]))
    rows[j] = pivot
  }

  rows.map(row => row[size])
}

// The offset that rests nearest the set point, for a loop from random_loop. Those have one or two
// commands, and a tie only if there's one state.
pub fn best_offset(model: Loop, load: [F64]) -> List<F64> {
  no_offset = model.gain.map(_ => 0.0)
  if load.all(x => x == 0.0) { return no_offset }
  if load.size == 1 {
    return model.b[0].map(x => -load[0] * x / model.b[0].sum(y => y * y))
  }

  error = rest(model, load, no_offset)
  effects = List.filled_by(no_offset.size, k => {
    rest(
      model,
      load.map(_ => 0.0),
      List.filled_by(no_offset.size, j => if j == k { 1.0 } else { 0.0 }),
    )
  })

  (cancelled, left) = split(model, error, effects[0])
  if effects.size == 1 { return [-cancelled] }

  // The second command works on what's left, by the part of its effect that the first can't have.
  (shared, own) = split(model, effects[1], effects[0])
  (second, _) = split(model, left, own)
  [shared * second - cancelled, -second]
}

// The multiple of a direction that's nearest to an error, and what's left of the error.
fn split(model: Loop, error: [F64], direction: [F64]) -> (F64, List<F64>) {
  times = overlap(model, direction, error) / overlap(model, direction, direction)
  (times, List.filled_by(error.size, i => error[i] - times * direction[i]))
}

fn overlap(model: Loop, left: [F64], right: [F64]) -> F64 {
  List.filled_by(left.size, i => left[i] * right[i] / model.tolerance[i].powi(2)).sum()
}

pub fn grid(rows: Size, columns: Size, item: fn(Int, Int) -> F64) -> List<List<F64>> {
  List.filled_by(rows, i => List.filled_by(columns, j => item(i, j)))
}

// The same loop, but with some multiple of its first state added to each of the others.
pub fn mixed(model: Loop, mix: [F64]) -> Loop {
  size = mix.size
  into = grid(size, size, (i, j) => if i == j { 1.0 } else if j == 0 { mix[i] } else { 0.0 })
  back = grid(size, size, (i, j) => if i == j { 1.0 } else { -into[i][j] })
  Loop {
    ..model,
    a: product(into, product(model.a, back)),
    b: product(into, model.b),
    gain: product(model.gain, back),
  }
}
