// These judge one booking at a time, most of them both with limits and without.

import random { Rng }
import ../coast { Link }
import ../tests/helpers/draws
import ../tests/helpers/floats { expect_close, grid }
import ../tests/helpers/physics { worst_error }
import ../tests/helpers/samples { cart, learning, limited, slow_cart }
import ../tests/helpers/turns { first_booking }

const infinity = F64.infinity()

// Two or three carts, each with its own motor and friction. Feedback stops them all in one place,
// which depends on how they were pushed.
fn convoy(edit rng: Rng) -> Loop {
  count = 2 + rng.below(2)
  motors = draws.numbers(edit rng, count, 0.007, 0.015)
  frictions = draws.numbers(edit rng, count, 0.0, 0.005)
  pulls = draws.numbers(edit rng, count, 0.5, 3.0)
  brakes = draws.numbers(edit rng, count, 2.0, 4.0)
  Loop {
    a: grid(2 * count, 2 * count, (i, j) => {
      if i % 2 == 1 {
        return if j == i { 1.0 - frictions[i / 2] } else { 0.0 }
      }

      if j == i { 1.0 } else if j == i + 1 { 0.01 } else { 0.0 }
    }),
    b: grid(2 * count, count, (i, k) => if i == 2 * k + 1 { motors[k] } else { 0.0 }),
    gain: grid(count, 2 * count, (k, j) => {
      if j == 2 * ((k + 1) % count) { return -pulls[k] }
      if j == 2 * k { pulls[k] } else if j == 2 * k + 1 { brakes[k] } else { 0.0 }
    }),
    tolerance: List.filled_by(2 * count, i => if i % 2 == 0 { 0.2 } else { infinity }),
    disturbance: List.filled_by(2 * count, i => if i % 2 == 0 { 0.0 } else { 0.002 }),
    max_sleep: 300,
  }
}

test "any carts that come to rest together can still be stopped when they wake" (seed: u32) {
  var rng = random.new(seed)
  carts = convoy(edit rng)
  model = each(carts, limited(carts, -0.5, 0.5))
  zero = model.a.map(_ => 0.0)
  sleep = first_booking(model, zero).slot - 1
  expect sleep > 30
  for _ in 0..4 {
    push = model.disturbance.map(most => if rng.chance(0.5) { most } else { -most })

    // The times that are sampled can miss the top of a swing.
    expect worst_error(model, zero, sleep, push, zero) <= 1.02
  }
}

// A random loop that feedback settles. Its first state has a tolerance, and only the others are
// pushed.
fn loop_with_free_states(edit rng: Rng) -> Loop {
  var model = draws.loop_that_can_learn(edit rng, 4, 20)
  while model.a.size < 2 { model = draws.loop_that_can_learn(edit rng, 4, 20) }
  model.disturbance[0] = 0.0
  for edit most in model.tolerance[1..] { most = infinity }
  model
}

// How much a loop's first booking moves if its free states are written another way.
fn change_when_mixed(edit rng: Rng, model: Loop) -> Int {
  zero = model.a.map(_ => 0.0)
  other = samples.mixed(model, draws.numbers(edit rng, zero.size, -30.0, 30.0))
  (one, another) = (first_booking(model, zero), first_booking(other, zero))
  expect one.deadline == another.deadline
  (one.slot - another.slot).abs()
}

test "a loop sleeps as long whichever way its free states are written" (seed: u32) {
  var rng = random.new(seed), moved = 0
  for _ in 0..6 {
    model = loop_with_free_states(edit rng)
    expect change_when_mixed(edit rng, model) == 0
    with_limits = limited(model, -rng.float(), rng.float())
    if change_when_mixed(edit rng, with_limits) > 1 { moved += 1 }
  }

  // With limits, each form tries its own sample of states. In about one loop in 2,000, just one of
  // the samples finds a runaway.
  expect moved <= 1
}

test "a cart that's too fast to hold a push already isn't woken in every slot for that" {
  (model, speed) = each((slow_cart(), 0.65), (limited(slow_cart(), -0.3, 0.3), 0.25))
  push = model.disturbance
  start = [0.0, speed]
  at_once = worst_error(model, start, 0, push, push)
  expect at_once > 1.0

  sleep = first_booking(model, start).slot - 1
  expect sleep >= 10 and worst_error(model, start, sleep, push, push) <= 1.005 * at_once
}

test "waking early goes by the new load, as it would if the load were a state of the model" {
  // This load is on the position, so the cart rests with a speed that makes up for it.
  var link = Link([learning(cart(), 3)])
  expect link.update(0, 1, [0.0, 0.0]).next.slot == 4
  reply = link.update(0, 4, [3.0, 0.0])
  expect link.load(0) == [0.5, 0.0]

  var modelled = Link([
    Loop {
      ..cart(),
      a: [[1.0, 1.0, 1.0], [0.0, 1.0, 0.0], [0.0, 0.0, 1.0]],
      b: [[0.5], [1.0], [0.0]],
      gain: [[0.0625, 0.25, 0.25]],
      tolerance: cart().tolerance + [infinity],
      disturbance: link.disturbance_bound(0) + [0.0],
    },
  ])

  wanted = modelled.update(0, 1, [3.0, 0.0, 0.5])
  expect_close(reply.command, wanted.command)
  expect reply.next.slot - 4 == wanted.next.slot - 1 and reply.next.slot < reply.next.deadline
}
