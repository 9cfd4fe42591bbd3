// Loops that have to wake before their deadlines, or mustn't, judged by what happens to them over
// many turns. The tests of a single booking are beside the code, in waking/.

import coast { Link, Loop }
import random { Rng }
import ./helpers/physics { worst_error }
import ./helpers/plant { Plant }
import ./helpers/samples { learning, limited, pendulum, slow_cart, slow_tank }
import ./helpers/turns { first_booking }

const infinity = F64.infinity()

// Pushes on the second state, and expects the loop to be on time and within tolerance throughout.
fn expect_held_upright(model: Loop, seed: Int) {
  var rng = random.new(seed), plant = Plant([model])
  var push = model.a.map(_ => 0.0)
  for slot in 1..=5000 {
    plant.take_turn(slot)
    edit machine = plant.machines[0]
    push[1] = 0.002 * rng.float()
    machine.step(push)
    expect machine.is_within_tolerance() and machine.booking.status is :on_time
  }
}

// Coasting right up to the deadline took this pendulum to nearly twice its tolerance.
test "a pendulum whose speed is free isn't left to reach its tolerance too fast to stop" {
  expect_held_upright(pendulum(), each(0..4))
}

test "a pendulum is held upright if its model has the free speed of a wheel that it turns" {
  with_wheel = Loop {
    ..pendulum(),
    a: [[1.0005, 0.01, 0.0], [0.1, 1.0005, 0.0], [0.0, 0.0, 1.0]],
    b: [[0.00005], [0.01], [-0.01]],
    gain: [[20.0, 6.0, 0.0]],
    tolerance: [0.1, infinity, infinity],
    disturbance: [0.0, 0.003, 0.0],
  }

  expect_held_upright(with_wheel, each(0..4))
}

test "a pendulum is held upright if its model has a load that its feedback doesn't quite cancel" {
  with_load = Loop {
    ..pendulum(),
    a: [[1.0005, 0.01, 0.0], [0.1, 1.0005, 0.01], [0.0, 0.0, 1.0]],
    b: [[0.00005], [0.01], [0.0]],
    gain: [[20.0, 6.0, 0.99]],
    tolerance: [0.1, infinity, infinity],
    disturbance: [0.0, 0.003, 0.0],
  }

  expect_held_upright(with_load, each(0..4))
}

// Two carts, whose feedback pulls them together. With `own` at 2, nothing pulls them toward zero.
fn two_carts(own: F64) -> Loop {
  Loop {
    a: [[1.0, 0.01, 0.0, 0.0], [0.0, 1.0, 0.0, 0.0], [0.0, 0.0, 1.0, 0.01], [0.0, 0.0, 0.0, 1.0]],
    b: [[0.0, 0.0], [0.01, 0.0], [0.0, 0.0], [0.0, 0.01]],
    gain: [[own, 2.5, -2.0, 0.0], [-2.0, 0.0, own, 2.5]],
    tolerance: [0.2, infinity, 0.2, infinity],
    disturbance: [0.0, 0.002, 0.0, 0.002],
    max_sleep: 300,
  }
}

test "two carts whose feedback brings them together are woken in time to stop" {
  carts = two_carts(each(2.0, 2.000001))
  var plant = Plant([each(carts, limited(carts, -0.5, 0.5))])
  push = [0.0, 0.002, 0.0, -0.002]
  _ = plant.run_until(1, push, [])
  expect plant.link.booking(0).deadline == 142

  pushed = plant.run_until(141, push, [])
  calm = plant.run_until(3000, [0.0; 4], [])
  expect pushed.outside + calm.outside == 0 and 1 + pushed.turns + calm.turns <= 100
}

test "two carts are held under a steady push that keeps them apart" {
  carts = two_carts(each(2.0, 2.000001))
  model = each(carts, limited(carts, -0.3, 0.3))
  var plant = Plant([model])
  expect plant.run_until(1000, [0.0, 0.002, 0.0, -0.002], []).outside == 0
}

// How many of 2,000 slots a loop takes if it's always measured in one state.
fn turns_while_still(model: Loop, state: [F64]) -> Int {
  var link = Link([model]), turns = 0
  while link.next_turn().slot <= 2000 {
    expect link.update(0, link.next_turn().slot, state).next.status == :on_time
    turns += 1
  }

  turns
}

test "a cart that can only be pushed one way sleeps while it stands still" {
  (least, greatest) = each((0.0, 1.0), (-1.0, 0.0), (1e-9, 1.0))
  model = Loop { ..limited(slow_cart(), least, greatest), least_disturbance: [0.0, 0.002] }
  expect turns_while_still(model, [0.0, 0.0]) <= 30
}

test "a model of past readings sleeps as long as it can" {
  readings = Loop {
    a: [[2.97, -2.9403, 0.970299], [1.0, 0.0, 0.0], [0.0, 1.0, 0.0]],
    b: [[1e-6], [0.0], [0.0]],
    gain: [[1.0, 0.0, 0.0]],
    tolerance: [1.0, infinity, infinity],
    disturbance: [1e-6, 0.0, 0.0],
    max_sleep: 200,
  }

  model = each(readings, limited(readings, -0.4, 0.4))
  booking = first_booking(model, [0.0; 3])
  expect booking.slot == booking.deadline == 201

  var plant = Plant([model], each(0..3))
  tally = plant.run_until(20_000, [0.0; 3], model.disturbance)
  expect tally.outside == 0 and tally.turns <= 200
}

// Runs a loop for 6,000 slots, expects it to stay within tolerance, and returns its turns.
fn turns_to_hold(model: Loop, push: [F64], shake: [F64], seed: Int = 0) -> Int {
  var plant = Plant([model], seed)
  tally = plant.run_until(6000, push, shake)
  expect tally.outside == 0
  tally.turns
}

test "a pendulum with limits stands under its declared push, whether that's steady or not" {
  model = limited(Loop { ..pendulum(), gain: [[40.0, 10.0]], max_sleep: 100 }, -0.5, 0.5)
  booking = first_booking(model, [0.0, 0.0])
  expect booking.slot <= 17 and booking.deadline == 69

  _ = turns_to_hold(model, [0.0, each(0.003, -0.003)], [])
  expect turns_to_hold(model, [0.0, 0.0], model.disturbance, each(0..2)) <= 400
}

test "a cart stays within tolerance under its declared push, and still sleeps" {
  model = each(slow_cart(), limited(slow_cart(), -0.3, 0.3))
  expect first_booking(model, [0.0, 0.0]).deadline == 142
  expect turns_to_hold(model, [0.0, each(0.002, -0.002)], []) <= 600
  expect turns_to_hold(model, [0.0, 0.0], model.disturbance, each(0..2)) <= 120
}

// A cart or a pendulum with any gain, and more often than not with limits.
fn cart_or_pendulum(edit rng: Rng) -> Loop {
  usual = if rng.chance(0.5) { slow_cart() } else { Loop { ..pendulum(), max_sleep: 100 } }
  model = Loop {
    ..usual,
    gain: [usual.gain[0].map(x => x * (0.7 + 1.5 * rng.float()))],
    disturbance: [if rng.chance(0.3) { 0.0005 * rng.float() } else { 0.0 }, 0.004 * rng.float()],
  }

  if rng.chance(0.3) { model } else { limited(model, -0.1 - rng.float(), 0.1 + rng.float()) }
}

test "any steady push that feedback could hold from rest is held" (seed: u32) {
  var rng = random.new(seed)
  model = cart_or_pendulum(edit rng)
  zero = [0.0, 0.0]
  share = (rng.float() - 0.5).sign() * min(1.0, 2.0 * rng.float())
  push = model.disturbance.map(most => share * most)

  // README.md leaves out a push that's on the very edge of what can be held.
  if worst_error(model, zero, 0, zero, push.map(x => x / 0.85)) > 1.0 { return }
  var plant = Plant([model])
  levels = plant.run_until(600, push, []).levels

  // The times that are sampled can miss the very top of a swing.
  expect levels.all(x => x.abs() <= 1.005 * model.tolerance[0])
}

test "a loop that can't hold all of its declared push still sleeps while it's only shaken" {
  glider = Loop { ..slow_cart(), gain: [[0.0, 2.5]] }
  (model, most) = each(
    (limited(slow_cart(), -0.1, 0.1), 120),
    (Loop { ..slow_cart(), disturbance: [0.0, 0.008] }, 120),
    (glider, 120),
    (limited(glider, -0.3, 0.3), 120),
    (limited(Loop { ..pendulum(), gain: [[40.0, 10.0]], max_sleep: 100 }, -0.25, 0.25), 500),
  )

  expect turns_to_hold(model, [0.0, 0.0], model.disturbance) <= most
}

test "a cart that can't hold all of its declared push is held under a weaker one that goes on" {
  expect turns_to_hold(limited(slow_cart(), -0.15, 0.15), [0.0, 0.0012], []) <= 600
}

test "a tank that sits at its limit isn't woken for that" {
  var plant = Plant([limited(slow_tank(), -0.1, 0.1)], each(0..5))
  plant.machines[0].state = [0.5]
  tally = plant.run_until(20_000, [0.0], [0.004])
  expect tally.outside == 0 and tally.turns <= 150
}

test "a pendulum with a weak motor is woken while it can still be caught" {
  model = limited(Loop { ..pendulum(), max_sleep: 100 }, -0.6, 0.6)
  var plant = Plant([each(model, learning(model))], each(0..2))
  tally = plant.run_until(20_000, [0.0, 0.0], [0.0, 0.003])
  expect tally.outside == 0 and tally.turns <= 1000
}

// Waking right at the point of no return lost this pendulum in two runs out of five.
test "a pendulum with a weak motor is caught under a load that it has yet to learn" {
  model = learning(limited(Loop { ..pendulum(), max_sleep: 100 }, -0.6, 0.6))
  var plant = Plant([model], each(0..8))
  expect plant.run_until(1000, [0.0, 0.002], [0.0, 0.001]).outside == 0
}

test "a tank that's losing to its load isn't woken in every slot while it's within tolerance" {
  var plant = Plant([learning(limited(slow_tank(), -1.0, 1.0), 10)])
  _ = plant.run_until(1000, [0.004], [])
  _ = plant.run_until(1400, [0.0102], [])
  tally = plant.run_until(2000, [0.0102], [])
  expect tally.outside == 0 and tally.turns <= 60
}
