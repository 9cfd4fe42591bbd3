import math { tau }
import random
import ./balance { Balance }
import ./samples { cart, tank }

test "a level can always be caught, so it uses its whole coast" {
  expect swings(tank()).is_empty()
  expect sleep(tank(), [], [0.0], [0.0], [0.0], [0.5], 16) == 16
}

test "a cart wakes while it can still stop" {
  // It passes 2, 4, 6, 8 and 10. Feedback would stop it at 8.4 from 6, but only at 10.1 from 8.
  expect sleep(cart(), swings(cart()), [0.0, 2.0], [0.0], [0.0, 0.0], [0.0, 0.0], 5) == 3
  expect sleep(cart(), swings(cart()), [0.0, -2.0], [0.0], [0.0, 0.0], [0.0, 0.0], 5) == 3
}

test "a cart that can't stop any more wakes as soon as it can" {
  expect sleep(cart(), swings(cart()), [0.0, 5.0], [0.0], [0.0, 0.0], [0.0, 0.0], 2) == 0
}

test "a loop whose feedback doesn't settle isn't woken early" {
  expect swings(Loop { ..cart(), gain: [each([0.0, 0.0], [-1.0, 0.0], [1e300, 1e300])] }).is_empty()
}

test "nor is one that goes round for ever, whatever its period" {
  turn = tau / F64(each(2..=20))
  a: Matrix = [[turn.cos(), turn.sin()], [-turn.sin(), turn.cos()]]
  expect swings(Loop { ..cart(), a, gain: [[0.0, 0.0]] }).is_empty()
}

test "a cart that feedback only slows down wakes while it can still glide to a stop" {
  // It passes 1, 2, 3 and so on, and would glide 3.5 further.
  damped = Loop { ..cart(), gain: [[0.0, 0.25]] }
  expect sleep(damped, swings(damped), [0.0, 1.0], [0.0], [0.0, 0.0], [0.0, 0.0], 10) == 6
}

// The states that feedback in every slot takes a system through. Item k is the one after k slots.
fn under_feedback(model: Loop, start: [F64], load: [F64]) -> List<List<F64>> {
  offset = samples.best_offset(model, load)
  var states: List<List<F64>> = [copy start]
  for k in 0..256 {
    var command = model.command(states[k])
    for i, more in offset { command[i] += more }
    states.push(samples.step(model, states[k], command, load))
  }

  states
}

// Whether feedback would hold the system after any pushes in a sleep, at the times that are
// sampled. `center` is where it would be with none, and each push adds its own effect to that.
fn can_be_caught(model: Loop, center: [F64], sleep: Int, load: [F64]) -> Bool {
  calm = center.map(_ => 0.0)
  states = under_feedback(model, center, load)
  var effects = List<List<List<F64>>>()
  for j, most in model.disturbance {
    for moved in samples.response(model, j, sleep - 1) {
      effects.push(under_feedback(model, moved.map(x => x * most), calm))
    }
  }

  for later in [1, 2, 3, 4, 6, 8, 12, 16, 24, 32, 48, 64, 96, 128, 192] {
    for i, x in states[later] {
      if x.abs() + effects.sum(effect => effect[later][i].abs()) > model.tolerance[i] {
        return false
      }
    }
  }

  true
}

test "a loop sleeps for as long as simulated feedback could still catch it" (seed: u32) {
  var rng = random.new(seed)
  is_loaded = each(false, true)
  for _ in 0..10 {
    var model = samples.random_loop(edit rng, 3, 10)
    model.tolerance[rng.below(model.a.size)] *= 10.0
    start = model.tolerance.map(limit => limit * (rng.float() - 0.5))

    // The simulation is too short to judge feedback that settles slowly, or not at all.
    var load = start.map(_ => 0.0)
    if under_feedback(model, start, load)[256].any(x => x.abs() > 1e-12) { continue }

    var found = swings(model)
    if is_loaded {
      model = samples.learning(model)
      load = samples.numbers(edit rng, start.size, -0.3, 0.3)
      found = under_load(model, swings(model), Balance(model)?.rest(load) else [])
    }

    command = model.command(start)
    coast = forecast.coast(model, start, command, load, model.disturbance) else 0
    var ahead = Forecast(model, start, command, load), safe = 0
    while safe < coast {
      ahead.advance(model)
      if not can_be_caught(model, ahead.expected, safe + 1, load) { break }
      safe += 1
    }

    expect sleep(model, found, start, command, load, model.disturbance, coast) == safe
  }
}
