// Random numbers and loops for the generated tests.

import random { Rng }
import ./samples { learning }
import ../../model { Limit, Loop }

pub fn numbers(edit rng: Rng, count: Size, low: F64, high: F64) -> List<F64> {
  var drawn = List<F64>()
  for _ in 0..count { drawn.push(low + (high - low) * rng.float()) }
  drawn
}

// Any loop with up to the given number of states. It may be unstable, with or without its gain.
pub fn random_loop(edit rng: Rng, max_states: Int, max_sleep: Int) -> Loop {
  states = 1 + rng.below(max_states)
  commands = 1 + rng.below(2)
  var a = List<List<F64>>(), b = List<List<F64>>(), gain = List<List<F64>>()
  for i in 0..states {
    a.push(numbers(edit rng, states, -0.4, 0.4))
    a[i][i] += if rng.chance(0.8) { 0.8 } else { -0.8 }
    b.push(numbers(edit rng, commands, -0.5, 0.5))
  }

  for _ in 0..commands { gain.push(numbers(edit rng, states, -0.5, 0.5)) }
  tolerance = numbers(edit rng, states, 0.8, 2.0)
  disturbance = numbers(edit rng, states, 0.0, 0.3)
  Loop { a, b, gain, tolerance, disturbance, max_sleep }
}

// A random loop whose feedback settles, so that it could be given a learning time.
pub fn loop_that_can_learn(edit rng: Rng, max_states: Int, max_sleep: Int) -> Loop {
  loop {
    model = random_loop(edit rng, max_states, max_sleep)
    if learning(model).flaw() is none { return model }
  }
}

// A random loop that may have to wake early, and a state to measure it in.
pub fn swinging_loop(edit rng: Rng) -> (Loop, List<F64>) {
  model = with_loose_tolerance(edit rng, random_loop(edit rng, 3, 10))
  (model, state_within_tolerance(edit rng, model))
}

// Loosens one tolerance, so that the other states can swing and have to wake early.
pub fn with_loose_tolerance(edit rng: Rng, take model: Loop) -> Loop {
  model.tolerance[rng.below(model.a.size)] *= 10.0
  model
}

// Each state is up to half of its tolerance from zero.
pub fn state_within_tolerance(edit rng: Rng, model: Loop) -> List<F64> {
  model.tolerance.map(limit => limit * (rng.float() - 0.5))
}

// Gives a loop any headroom and memory for its bound, and a floor for each state about half the
// time.
pub fn with_random_bound_settings(edit rng: Rng, model: Loop) -> Loop {
  var floors = List<F64>()
  for guess in model.disturbance { floors.push(guess * rng.float()) }
  Loop {
    ..model,
    least_disturbance: if rng.chance(0.5) { floors } else { none },
    headroom: 1.0 + rng.float(),
    memory: rng.float(),
  }
}

// Gives a loop limits about half the time. A range may be open on one side, or leave out zero.
pub fn with_random_limits(edit rng: Rng, model: Loop) -> Loop {
  if rng.chance(0.5) { return model }
  var limits = List<Limit>()
  for _ in model.gain {
    ends = numbers(edit rng, 2, -0.4, 0.4).sorted_by(end => end)
    least = if rng.chance(0.2) { -F64.infinity() } else { ends[0] }
    limits.push(Limit { least, greatest: if rng.chance(0.2) { F64.infinity() } else { ends[1] } })
  }

  Loop { ..model, limits }
}

// Gives a loop a learning time, more often than not if it can have one.
pub fn with_random_learning_time(edit rng: Rng, model: Loop) -> Loop {
  learner = learning(model, 1 + rng.below(30))
  if rng.chance(0.8) and learner.flaw() is none { learner } else { model }
}
