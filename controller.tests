import random
import ./tests/helpers/draws
import ./tests/helpers/physics
import ./tests/helpers/samples { cart, mixer, tank }

test "the first measurement is planned with the user's guess" {
  var controller = Controller(tank())
  expect controller.measure(1, [4.0]) == Plan { command: [-0.5], coast: 12, surprise: none }
  expect controller.bound == [0.5]
}

test "a surprise larger than the bound raises it, and shortens the very next coast" {
  var controller = Controller(tank())
  _ = controller.measure(1, [4.0])

  // The level should be 3 by now. It's 3 lower after two slots, which is 1.5 a slot.
  expect controller.measure(3, [0.0]) == Plan { command: [0.0], coast: 2, surprise: [1.5] }
  expect controller.bound == [3.0]
}

test "each state has a bound of its own" {
  var controller = Controller(Loop { ..cart(), headroom: 1.0, memory: 1.0 })
  _ = controller.measure(1, [0.0, 0.0])
  expect controller.measure(5, [2.0, -1.0]).surprise == [0.5, 0.25]
  expect controller.bound == [0.5, 1.0]
}

test "a bound fades while nothing is surprising, but not below its floor" {
  var controller = Controller(Loop { ..tank(), memory: 0.5, least_disturbance: [0.1] })
  for slot, bound in [0.5, 0.25, 0.125, 0.1, 0.1] {
    _ = controller.measure(slot, [0.0])
    expect controller.bound == [bound]
  }
}

test "each state's bound fades to a floor of its own" {
  floors: List<F64> = [0.25, 0.0, 1.5]
  var controller = Controller(Loop { ..mixer(), memory: 0.5, least_disturbance: floors })
  for slot in 0..4 { _ = controller.measure(slot, [0.0, 0.0, 0.0]) }
  expect controller.bound == [0.25, 0.125, 1.5]
}

test "a steady disturbance is learned from a guess of zero" {
  model = Loop { ..tank(), a: [[0.5]], disturbance: [0.0], headroom: 1.0 }
  var controller = Controller(model), state: List<F64> = [4.0]
  command = controller.measure(0, state).command
  for _ in 0..6 { state = physics.step(model, state, command, [0.25]) }
  _ = controller.measure(6, state)
  expect controller.bound == [0.25]
}

test "a bad measurement is refused, and leaves nothing behind" {
  var controller = Controller(Loop { ..tank(), gain: [[4.0]] })
  expect controller.measure(1, []) fails :wrong_size
  expect controller.measure(1, [1.0, 1.0]) fails :wrong_size
  expect controller.measure(1, [each(F64.nan(), F64.infinity())]) fails :not_finite
  expect controller.measure(1, [F64.max_value()]) fails :too_large
  expect controller.measure(1, [0.0]) == Plan { command: [0.0], coast: 16, surprise: none }
}

test "one bad number among good ones is enough to refuse a measurement" {
  var controller = Controller(Loop { ..mixer(), gain: [[0.0, 0.0, 0.0], [0.0, 0.0, 4.0]] })
  expect controller.measure(1, [0.0, F64.nan(), 0.0]) fails :not_finite
  expect controller.measure(1, [0.0, 0.0, F64.max_value()]) fails :too_large
}

test "a bound recovers from the wildest glitch" {
  var controller = Controller(Loop { ..tank(), memory: 0.25 })
  _ = controller.measure(1, [-F64.max_value()])
  expect controller.measure(2, [F64.max_value()]).coast is none
  expect controller.bound == [F64.max_value()]
  for slot in 3..600 { _ = controller.measure(slot, [0.0]) }
  expect controller.measure(600, [0.0]).coast == 100
}

test "an unstable loop that's heard from after a very long time keeps its bound" {
  var controller = Controller(Loop { ..tank(), a: [[2.0]] })

  // From zero, the expected state stays at zero, and only the disturbance's reach overflows.
  _ = controller.measure(1, [each(1.0, 0.0)])
  for slot in 2..5000 { _ = controller.miss(slot, deadline: 5000) }
  expect controller.measure(5000, [0.0]) == Plan { command: [0.0], coast: 4, surprise: none }
  expect controller.bound == [0.5]
}

// This is the harm that learning has to prevent. It doesn't depend on how a surprise is sized.
test "a sleep that ended outside the tolerance isn't allowed again" (seed: u32) {
  var rng = random.new(seed)
  model = Loop { ..draws.random_loop(edit rng, 4, 20), headroom: 1.0, memory: 0.0 }
  start = draws.numbers(edit rng, model.a.size, -0.5, 0.5)
  var controller = Controller(model), state = start
  command = controller.measure(0, start).command
  slept = 1 + rng.below(20)
  for _ in 0..slept {
    state = physics.step(model, state, command, draws.numbers(edit rng, start.size, -1.0, 1.0))
  }

  _ = controller.measure(slept, state)
  for i, x in state {
    if x.abs() > model.tolerance[i] {
      expect forecast.coast(model, start, command, controller.load, controller.bound) is some(coast)
        and coast < slept
    }
  }
}
