// These judge a loop's first booking by a simulation of every slot, after the worst pushes.

import random
import ../../coast { Link }
import ../../forecast { Forecast }
import ../../tests/helpers/draws
import ../../tests/helpers/floats
import ../../tests/helpers/physics
import ../../tests/helpers/samples { cart, limited, slow_cart, slow_tank, tank }
import ../../tests/helpers/turns { first_booking }

// The corners of the box around where a loop can be after a sleep.
fn corners(model: Loop, start: [F64], sleep: Int) -> Matrix {
  var ahead = Forecast(model, start, model.command(start), start.map(_ => 0.0))
  for _ in 0..sleep { ahead.advance(model) }
  spread = ahead.spread(model.disturbance)
  floats.grid(1 << start.size, start.size, (signs, i) => {
    ahead.expected[i] + if (signs >> i) & 1 == 1 { spread[i] } else { -spread[i] }
  })
}

// The furthest states that pushes can really take it to, in some directions toward each corner.
fn reached(model: Loop, start: [F64], sleep: Int) -> Matrix {
  var rng = random.new(0)
  List.filled_by(16, signs => {
    weights = List.filled_by(start.size, i => {
      100.0.pow(rng.float()) * if (signs >> i) & 1 == 1 { 1.0 } else { -1.0 }
    })

    physics.furthest(model, start, sleep, weights)
  })
}

// The largest error that limited feedback allows from some states, as a share of its tolerance.
fn worst_from_any(model: Loop, starts: Matrix) -> F64 {
  calm = model.a.map(_ => 0.0)
  var worst = 0.0
  for start in starts {
    worst = max(worst, physics.worst_error(model, start, 0, calm, calm, 300))
  }

  worst
}

// The same after a sleep, under a steady push of the whole disturbance that goes on.
fn worst_under_steady_pushes(model: Loop, start: [F64], sleep: Int) -> F64 {
  var worst = 0.0
  for signs in 0..1 << start.size {
    push = List.filled_by(start.size, i => {
      model.disturbance[i] * if (signs >> i) & 1 == 1 { 1.0 } else { -1.0 }
    })

    worst = max(worst, physics.worst_error(model, start, sleep, push, push))
  }

  worst
}

test "a cart with weak brakes wakes at the last slot from which they can stop it" (seed: u32) {
  var rng = random.new(seed)
  model = Loop {
    ..limited(cart(), -0.002 - 0.01 * rng.float(), 0.002 + 0.01 * rng.float()),
    disturbance: [0.01 * rng.float(), 0.002 * rng.float()],
  }

  start = [10.0 * (rng.float() - 0.5), 0.4 * (rng.float() - 0.5)]
  sleep = first_booking(model, start).slot - 1

  // Only these two corners can be reached. Between them, a slot's difference in when the brakes
  // come on can add a little to a later swing.
  box = corners(model, start, sleep)
  expect sleep == 1 or worst_from_any(model, [box[0], box[3]]) <= 1.01
  expect sleep == 1 or worst_from_any(model, reached(model, start, sleep)) <= 1.1
  expect sleep == 100
    or worst_from_any(model, corners(model, start, sleep + 1)) > 1.0
    or worst_under_steady_pushes(model, start, sleep + 1) > 1.0
}

test "any loop that feedback settles can still be held in the slot that it's booked for" (
  seed: u32,
) {
  var rng = random.new(seed), model = draws.loop_that_can_learn(edit rng, 3, 10)
  model = limited(model, -0.3 * rng.float(), 0.3 * rng.float())
  model = draws.with_loose_tolerance(edit rng, model)
  start = draws.state_within_tolerance(edit rng, model)
  sleep = first_booking(model, start).slot - 1

  // The times that are sampled can miss the top of a swing.
  expect sleep == 1 or worst_from_any(model, reached(model, start, sleep)) <= 1.1
}

test "a loop with even limits wakes as soon for one side as for the other" (seed: u32) {
  var rng = random.new(seed)
  most = 0.002 + 0.01 * rng.float()
  model = Loop {
    ..limited(cart(), -most, most),
    gain: [[each(0.0, 0.0625), 0.25]],
    disturbance: draws.numbers(edit rng, 2, 0.0, 0.005),
  }

  start = [10.0 * (rng.float() - 0.5), 0.2 * (rng.float() - 0.5)]
  expect first_booking(model, start) == first_booking(model, start.map(x => -x))
}

test "an unstable level wakes well before its point of no return, however quick its feedback" {
  // The pump can't bring it back from 4. A push of 0.25 a slot takes it to 1.8 in 5 slots, to 2.3
  // in 6, and to 7.5 in 13.
  model = Loop { ..tank(), a: [[1.125]], gain: [[each(0.25, 1.125)]], disturbance: [0.25] }
  expect first_booking(model, [0.0]).slot == 1 + 13
  expect first_booking(limited(model, -0.5, 0.5), [0.0]).slot == 1 + 5
}

test "a level that its pump can only hold, or can't even hold, uses its whole coast" {
  (least, greatest) = each((-0.1, 0.1), (0.0, 2.0), (0.5, 0.5), (0.1, 2.0), (-2.0, -1e-9))
  booking = first_booking(limited(slow_tank(), least, greatest), [each(-0.51, 0.0, 0.51)])
  expect booking.slot == booking.deadline
}

test "a drift that's almost too slow to see doesn't wake a level much earlier" {
  booking = first_booking(limited(slow_tank(), 0.5.powi(each(20..60)), 2.0), [0.9])
  expect booking.slot >= booking.deadline - 1
}

test "a level isn't woken for a load in its model that's too great for the pump" {
  model = Loop {
    ..slow_tank(),
    a: [[1.0, 1.0], [0.0, 1.0]],
    b: [[0.01], [0.0]],
    gain: [[1.0, 100.0]],
    tolerance: [1.0, F64.infinity()],
    disturbance: [0.004, 0.0],
  }

  booking = first_booking(limited(model, -1.0, 1.0), [0.0, 0.012])
  expect booking.slot == booking.deadline > 100
}

test "a gliding cart with a one-way thruster at each end wakes as it would with one that's two-way" {
  glider = Loop { ..cart(), gain: [[0.0, 0.25]], disturbance: [0.0, 0.125] }
  thrusters = Loop { ..glider, b: [[0.5, -0.25], [1.0, -0.5]], gain: [[0.0, 0.25], [0.0, -0.5]] }
  wanted = first_booking(glider, [0.0, 0.0])
  expect wanted.slot < wanted.deadline
  expect first_booking(limited(thrusters, 0.0, 10.0), [0.0, 0.0]) == wanted
}

test "a cart whose limits are both zero isn't woken for either side" {
  booking = first_booking(limited(cart(), 0.0, 0.0), [0.0, 0.0])
  expect booking.slot == booking.deadline
}

test "a limit of zero wakes a loop no sooner than one that's just past zero" (seed: u32) {
  var rng = random.new(seed)
  (topple, pull) = each((0.0, 0.0), (0.0, 2.0), (0.1, 20.0))
  friction = if rng.chance(0.5) { 0.0 } else { 0.5.powi(9 + rng.below(10)) }
  model = Loop {
    ..slow_cart(),
    a: [[1.0, 0.01], [topple, 1.0 - friction]],
    gain: [[pull * (1.0 + rng.float()), 3.0 + 10.0 * rng.float()]],
    disturbance: [0.0, 0.002 * 0.5.powi(rng.below(8))],
  }

  most = 1.0 + rng.float()
  (zero, past) = each(
    (limited(model, 0.0, most), limited(model, 1e-9, most)),
    (limited(model, -most, 0.0), limited(model, -most, -1e-9)),
  )

  expect first_booking(zero, [0.0, 0.0]).slot >= first_booking(past, [0.0, 0.0]).slot - 1
}

test "a level that's lost doesn't stop a cart in the same loop from waking early" {
  alone = limited(cart(), -0.25, 0.25)
  both = Loop {
    ..cart(),
    a: [[1.0, 1.0, 0.0], [0.0, 1.0, 0.0], [0.0, 0.0, each(1.0, 2.0)]],
    b: [[0.5, 0.0], [1.0, 0.0], [0.0, 1.0]],
    gain: [[0.0625, 0.25, 0.0], [0.0, 0.0, 1.5]],
    tolerance: cart().tolerance + [8.0],
    disturbance: cart().disturbance + [0.0],
    limits: (alone.limits else []) + [Limit { least: 0.01 }],
  }

  wanted = first_booking(alone, [0.0, 0.0])
  expect wanted.slot < first_booking(cart(), [0.0, 0.0]).slot
  expect first_booking(both, [0.0, 0.0, 0.0]) == wanted
}

test "limits that are never reached change no reply" (seed: u32) {
  var rng = random.new(seed), model = draws.random_loop(edit rng, 3, 10)
  model = draws.with_loose_tolerance(edit rng, model)
  model = draws.with_random_learning_time(edit rng, model)
  most = if model.learning_time is none { F64.infinity() } else { 1e12 }
  var plain = Link([model]), wide = Link([limited(model, -most, most)])
  for _ in 0..3 {
    state = draws.state_within_tolerance(edit rng, model)
    slot = plain.next_turn().slot
    expect wide.update(0, slot, state) == plain.update(0, slot, state)
  }
}
