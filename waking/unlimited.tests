import math { tau }
import random
import ./alarm { Alarm }
import ../balance { Balance }
import ../tests/helpers/draws
import ../tests/helpers/floats
import ../tests/helpers/physics
import ../tests/helpers/plain_offset
import ../tests/helpers/samples { cart, tank }
import ../tests/helpers/turns

// The sleep that's used of a coast, with no command, load or disturbance.
fn calm_sleep(model: Loop, state: [F64], coast: Int) -> Int {
  zero = state.map(_ => 0.0)
  now = Forecast(model, state, [0.0], zero)
  Alarm(model).sleep(model, none, zero, zero, now, coast)
}

fn has_swings(model: Loop) -> Bool { not swings(model, settling.ends(model)).is_empty() }

test "a level can always be caught, so it uses its whole coast" {
  expect not has_swings(tank())
  expect turns.first_booking(tank(), [0.0]).slot == 1 + 16
}

test "a cart wakes while it can still stop" {
  // It passes 2, 4, 6, 8 and 10. Feedback would stop it at 8.4 from 6, but only at 10.1 from 8.
  expect calm_sleep(cart(), [0.0, 2.0], 5) == 3
  expect calm_sleep(cart(), [0.0, -2.0], 5) == 3
}

test "a cart that can't stop any more wakes as soon as it can" {
  expect calm_sleep(cart(), [0.0, 5.0], 2) == 0
}

test "a loop whose feedback doesn't settle isn't woken early" {
  expect not has_swings(Loop { ..cart(), gain: [each([0.0, 0.0], [-1.0, 0.0], [1e300, 1e300])] })
}

test "a loop that goes round for ever isn't woken early, whatever its period" {
  turn = tau / F64(each(2..=20))
  a: Matrix = [[turn.cos(), turn.sin()], [-turn.sin(), turn.cos()]]
  expect not has_swings(Loop { ..cart(), a, gain: [[0.0, 0.0]] })
}

test "a cart that feedback only slows down wakes while it can still glide to a stop" {
  // It passes 1, 2, 3 and so on, and would glide 3.5 further.
  damped = Loop { ..cart(), gain: [[0.0, 0.25]] }
  expect calm_sleep(damped, [0.0, 1.0], 10) == 6
}

// The states that feedback in every slot takes a system through. Item k is the one after k slots.
fn under_feedback(model: Loop, start: [F64], load: [F64]) -> List<List<F64>> {
  offset = plain_offset.best_offset(model, load)
  var states: List<List<F64>> = [copy start]
  for k in 0..256 {
    var command = model.command(states[k])
    for i, more in offset { command[i] += more }
    states.push(physics.step(model, states[k], command, load))
  }

  states
}

const sampled = [
  1, 2, 3, 4, 5, 6, 7, 8, 10, 12, 14, 16, 20, 24, 28, 32, 40, 48, 56, 64, 80, 96, 112, 128,
]

// Item [k][i] is the most that some runs add to state i after k slots, if each may go either way.
fn gross(runs: [Matrix], states: Size) -> Matrix {
  floats.grid(129, states, (k, i) => runs.sum(run => run[k][i].abs()))
}

// The runs under feedback after a sleep, for a steady push of the disturbance on each state.
fn steady_runs(model: Loop, sleep: Int) -> List<Matrix> {
  List.filled_by(model.a.size, j => {
    push = List.filled_by(model.a.size, i => if i == j { model.disturbance[j] } else { 0.0 })
    calm = push.map(_ => 0.0)
    var states: Matrix = [calm]
    for k in 0..sleep + 128 {
      command = model.command(if k < sleep { calm } else { states[k] })
      states.push(physics.step(model, states[k], command, push))
    }

    copy states[sleep..]
  })
}

// Whether feedback would hold the system after any pushes in a sleep, and under any steady one that
// README.md asks for, at the times that are sampled. `center` is where it would be with none.
fn can_be_caught(model: Loop, start: [F64], center: [F64], sleep: Int, load: [F64]) -> Bool {
  calm = center.map(_ => 0.0)
  var runs = List<Matrix>()
  for j, most in model.disturbance {
    for moved in physics.response(model, j, sleep - 1) {
      runs.push(under_feedback(model, moved.map(x => x * most), calm))
    }
  }

  states = under_feedback(model, center, load)
  at_once = under_feedback(model, start, load)
  spread = gross(runs, center.size)
  pushed = gross(steady_runs(model, sleep), center.size)
  from_rest = gross(steady_runs(model, 0), center.size)
  for i, most in model.tolerance {
    peak = sampled.map(later => from_rest[later][i]).max_by(x => x) else 0.0
    for side in [-1.0, 1.0] {
      room = max(0.0, most - side * states[256][i])
      share = if peak <= room { 1.0 } else { 0.9 * room / peak }
      furthest = sampled.map(later => side * at_once[later][i] + share * from_rest[later][i])
      top = furthest.max_by(x => x) else 0.0
      allowed = if top > most { 1.005 * top } else { most }
      for later in sampled {
        if side * states[later][i] + spread[later][i] > most { return false }
        if side * states[later][i] + share * pushed[later][i] > allowed { return false }
      }
    }
  }

  true
}

test "a loop sleeps for as long as simulated feedback could still catch it" (seed: u32) {
  var rng = random.new(seed)
  is_loaded = each(false, true)
  for _ in 0..10 {
    (drawn, start) = draws.swinging_loop(edit rng)

    // The simulation is too short to judge feedback that settles slowly, or not at all.
    var model = drawn, load = start.map(_ => 0.0)
    if under_feedback(model, start, load)[256].any(x => x.abs() > 1e-12) { continue }

    if is_loaded {
      model = samples.learning(model)
      load = draws.numbers(edit rng, start.size, -0.3, 0.3)
    }

    command = model.command(start)
    coast = forecast.coast(model, start, command, load, model.disturbance) else 0
    now = Forecast(model, start, command, load)
    var ahead = copy now, safe = 0
    while safe < coast {
      ahead.advance(model)
      if not can_be_caught(model, start, ahead.expected, safe + 1, load) { break }
      safe += 1
    }

    expect Alarm(model).sleep(model, Balance(model), load, model.disturbance, now, coast) == safe
  }
}
