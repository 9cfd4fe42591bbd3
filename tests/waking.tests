// Loops that have to wake before their deadlines, or mustn't, judged by what happens to them.

import coast { Link, Loop }
import random { Rng }
import ./helpers/draws
import ./helpers/floats { grid }
import ./helpers/physics { worst_error }
import ./helpers/plant { Plant }
import ./helpers/samples { limited, pendulum, slow_cart }
import ./helpers/turns { first_booking }

const infinity = F64.infinity()

// Two carts, whose feedback pulls them together. With `own` at 2, nothing pulls them toward zero.
fn two_carts(own: F64) -> Loop {
  Loop {
    a: [[1.0, 0.01, 0.0, 0.0], [0.0, 1.0, 0.0, 0.0], [0.0, 0.0, 1.0, 0.01], [0.0, 0.0, 0.0, 1.0]],
    b: [[0.0, 0.0], [0.01, 0.0], [0.0, 0.0], [0.0, 0.01]],
    gain: [[own, 2.5, -2.0, 0.0], [-2.0, 0.0, own, 2.5]],
    tolerance: [0.2, infinity, 0.2, infinity],
    disturbance: [0.0, 0.002, 0.0, 0.002],
    max_sleep: 300,
  }
}

test "two carts whose feedback brings them together are woken in time to stop" {
  carts = two_carts(each(2.0, 2.000001))
  var plant = Plant([each(carts, limited(carts, -0.5, 0.5))])
  push = [0.0, 0.002, 0.0, -0.002]
  _ = plant.run_until(1, push, [])
  expect plant.link.booking(0).deadline == 142

  pushed = plant.run_until(141, push, [])
  calm = plant.run_until(3000, [0.0; 4], [])
  expect pushed.outside + calm.outside == 0 and 1 + pushed.turns + calm.turns <= 100
}

// Two or three carts, each with its own motor and friction. Feedback stops them all in one place,
// which depends on how they were pushed.
fn convoy(edit rng: Rng) -> Loop {
  count = 2 + rng.below(2)
  motors = draws.numbers(edit rng, count, 0.007, 0.015)
  frictions = draws.numbers(edit rng, count, 0.0, 0.005)
  pulls = draws.numbers(edit rng, count, 0.5, 3.0)
  brakes = draws.numbers(edit rng, count, 2.0, 4.0)
  Loop {
    a: grid(2 * count, 2 * count, (i, j) => {
      if i % 2 == 1 {
        return if j == i { 1.0 - frictions[i / 2] } else { 0.0 }
      }

      if j == i { 1.0 } else if j == i + 1 { 0.01 } else { 0.0 }
    }),
    b: grid(2 * count, count, (i, k) => if i == 2 * k + 1 { motors[k] } else { 0.0 }),
    gain: grid(count, 2 * count, (k, j) => {
      if j == 2 * ((k + 1) % count) { return -pulls[k] }
      if j == 2 * k { pulls[k] } else if j == 2 * k + 1 { brakes[k] } else { 0.0 }
    }),
    tolerance: List.filled_by(2 * count, i => if i % 2 == 0 { 0.2 } else { infinity }),
    disturbance: List.filled_by(2 * count, i => if i % 2 == 0 { 0.0 } else { 0.002 }),
    max_sleep: 300,
  }
}

test "any carts that come to rest together can still be stopped when they wake" (seed: u32) {
  var rng = random.new(seed)
  carts = convoy(edit rng)
  model = each(carts, limited(carts, -0.5, 0.5))
  zero = model.a.map(_ => 0.0)
  sleep = first_booking(model, zero).slot - 1
  expect sleep > 30
  for _ in 0..4 {
    push = model.disturbance.map(most => if rng.chance(0.5) { most } else { -most })

    // The times that are sampled can miss the top of a swing.
    expect worst_error(model, zero, sleep, push, zero) <= 1.02
  }
}

// How many of 2,000 slots a loop takes if it's always measured in one state.
fn turns_while_still(model: Loop, state: [F64]) -> Int {
  var link = Link([model]), turns = 0
  while link.next_turn().slot <= 2000 {
    expect link.update(0, link.next_turn().slot, state).next.status == :on_time
    turns += 1
  }

  turns
}

test "a cart that can only be pushed one way sleeps while it stands still" {
  (least, greatest) = each((0.0, 1.0), (-1.0, 0.0), (1e-9, 1.0))
  model = Loop { ..limited(slow_cart(), least, greatest), least_disturbance: [0.0, 0.002] }
  expect turns_while_still(model, [0.0, 0.0]) <= 30
}

test "a limit of zero wakes a loop no sooner than one that's just past zero" (seed: u32) {
  var rng = random.new(seed)
  (topple, pull) = each((0.0, 0.0), (0.0, 2.0), (0.1, 20.0))
  friction = if rng.chance(0.5) { 0.0 } else { 0.5.powi(9 + rng.below(10)) }
  model = Loop {
    ..slow_cart(),
    a: [[1.0, 0.01], [topple, 1.0 - friction]],
    gain: [[pull * (1.0 + rng.float()), 3.0 + 10.0 * rng.float()]],
    disturbance: [0.0, 0.002 * 0.5.powi(rng.below(8))],
  }

  most = 1.0 + rng.float()
  (zero, past) = each(
    (limited(model, 0.0, most), limited(model, 1e-9, most)),
    (limited(model, -most, 0.0), limited(model, -most, -1e-9)),
  )

  expect first_booking(zero, [0.0, 0.0]).slot >= first_booking(past, [0.0, 0.0]).slot - 1
}

test "a model of past readings sleeps as long as it can" {
  readings = Loop {
    a: [[2.97, -2.9403, 0.970299], [1.0, 0.0, 0.0], [0.0, 1.0, 0.0]],
    b: [[1e-6], [0.0], [0.0]],
    gain: [[1.0, 0.0, 0.0]],
    tolerance: [1.0, infinity, infinity],
    disturbance: [1e-6, 0.0, 0.0],
    max_sleep: 200,
  }

  model = each(readings, limited(readings, -0.4, 0.4))
  booking = first_booking(model, [0.0; 3])
  expect booking.slot == booking.deadline == 201

  var plant = Plant([model], each(0..3))
  tally = plant.run_until(20_000, [0.0; 3], model.disturbance)
  expect tally.outside == 0 and tally.turns <= 200
}

// A random loop that feedback settles. Its first state has a tolerance, and only the others are
// pushed.
fn loop_with_free_states(edit rng: Rng) -> Loop {
  var model = draws.loop_that_can_learn(edit rng, 4, 20)
  while model.a.size < 2 { model = draws.loop_that_can_learn(edit rng, 4, 20) }
  model.disturbance[0] = 0.0
  for edit most in model.tolerance[1..] { most = infinity }
  model
}

// How much a loop's first booking moves if its free states are written another way.
fn change_when_mixed(edit rng: Rng, model: Loop) -> Int {
  zero = model.a.map(_ => 0.0)
  other = samples.mixed(model, draws.numbers(edit rng, zero.size, -30.0, 30.0))
  (one, another) = (first_booking(model, zero), first_booking(other, zero))
  expect one.deadline == another.deadline
  (one.slot - another.slot).abs()
}

test "a loop sleeps as long whichever way its free states are written" (seed: u32) {
  var rng = random.new(seed), moved = 0
  for _ in 0..6 {
    model = loop_with_free_states(edit rng)
    expect change_when_mixed(edit rng, model) == 0
    with_limits = limited(model, -rng.float(), rng.float())
    if change_when_mixed(edit rng, with_limits) > 1 { moved += 1 }
  }

  // With limits, each form tries its own sample of states. In about one loop in 2,000, just one of
  // the samples finds a runaway.
  expect moved <= 1
}

// Runs a loop for 6,000 slots, expects it to stay within tolerance, and returns its turns.
fn turns_to_hold(model: Loop, push: [F64], shake: [F64], seed: Int = 0) -> Int {
  var plant = Plant([model], seed)
  tally = plant.run_until(6000, push, shake)
  expect tally.outside == 0
  tally.turns
}

test "a pendulum with limits stands under its declared push, whether that's steady or not" {
  model = limited(Loop { ..pendulum(), gain: [[40.0, 10.0]], max_sleep: 100 }, -0.5, 0.5)
  booking = first_booking(model, [0.0, 0.0])
  expect booking.slot <= 17 and booking.deadline == 69

  _ = turns_to_hold(model, [0.0, each(0.003, -0.003)], [])
  expect turns_to_hold(model, [0.0, 0.0], model.disturbance, each(0..2)) <= 400
}

test "a cart stays within tolerance under its declared push, and still sleeps" {
  model = each(slow_cart(), limited(slow_cart(), -0.3, 0.3))
  expect first_booking(model, [0.0, 0.0]).deadline == 142
  expect turns_to_hold(model, [0.0, each(0.002, -0.002)], []) <= 600
  expect turns_to_hold(model, [0.0, 0.0], model.disturbance, each(0..2)) <= 120
}

// A cart or a pendulum with any gain, and more often than not with limits.
fn cart_or_pendulum(edit rng: Rng) -> Loop {
  usual = if rng.chance(0.5) { slow_cart() } else { Loop { ..pendulum(), max_sleep: 100 } }
  model = Loop {
    ..usual,
    gain: [usual.gain[0].map(x => x * (0.7 + 1.5 * rng.float()))],
    disturbance: [if rng.chance(0.3) { 0.0005 * rng.float() } else { 0.0 }, 0.004 * rng.float()],
  }

  if rng.chance(0.3) { model } else { limited(model, -0.1 - rng.float(), 0.1 + rng.float()) }
}

test "any steady push that feedback could hold from rest is held" (seed: u32) {
  var rng = random.new(seed)
  model = cart_or_pendulum(edit rng)
  zero = [0.0, 0.0]
  share = (rng.float() - 0.5).sign() * min(1.0, 2.0 * rng.float())
  push = model.disturbance.map(most => share * most)

  // NOTES.md leaves out a push that's on the very edge of what can be held.
  if worst_error(model, zero, 0, zero, push.map(x => x / 0.85)) > 1.0 { return }
  var plant = Plant([model])
  levels = plant.run_until(600, push, []).levels

  // The times that are sampled can miss the very top of a swing.
  expect levels.all(x => x.abs() <= 1.005 * model.tolerance[0])
}

test "so is one that keeps two carts apart" {
  carts = two_carts(each(2.0, 2.000001))
  model = each(carts, limited(carts, -0.3, 0.3))
  var plant = Plant([model])
  expect plant.run_until(1000, [0.0, 0.002, 0.0, -0.002], []).outside == 0
}

test "a loop that can't hold all of its declared push still sleeps while it's only shaken" {
  glider = Loop { ..slow_cart(), gain: [[0.0, 2.5]] }
  (model, most) = each(
    (limited(slow_cart(), -0.1, 0.1), 120),
    (Loop { ..slow_cart(), disturbance: [0.0, 0.008] }, 120),
    (glider, 120),
    (limited(glider, -0.3, 0.3), 120),
    (limited(Loop { ..pendulum(), gain: [[40.0, 10.0]], max_sleep: 100 }, -0.25, 0.25), 500),
  )

  expect turns_to_hold(model, [0.0, 0.0], model.disturbance) <= most
}

test "and it's held under a weaker push that goes on" {
  expect turns_to_hold(limited(slow_cart(), -0.15, 0.15), [0.0, 0.0012], []) <= 600
}

test "a cart that's too fast to hold a push already isn't woken in every slot for that" {
  (model, speed) = each((slow_cart(), 0.65), (limited(slow_cart(), -0.3, 0.3), 0.25))
  push = model.disturbance
  start = [0.0, speed]
  at_once = worst_error(model, start, 0, push, push)
  expect at_once > 1.0

  sleep = first_booking(model, start).slot - 1
  expect sleep >= 10 and worst_error(model, start, sleep, push, push) <= 1.005 * at_once
}
