// A free state that feeds into nothing, such as a wheel's angle, makes no difference to the real
// system's other states. Nor does a load that's zero. So adding either to a model mustn't weaken
// what's done for them.

import coast { Link, Loop }
import random { Rng }
import ./helpers/draws
import ./helpers/samples
import ./helpers/turns { stay_silent }

// Adds such a state, which the others and the commands drive, and which grows by a factor each
// slot.
fn with_free_state(edit rng: Rng, model: Loop, growth: F64) -> Loop {
  var more = Loop {
    ..model,
    a: model.a.map(row => row + [0.0]),
    gain: model.gain.map(row => row + [0.0]),
    tolerance: model.tolerance + [F64.infinity()],
    disturbance: model.disturbance + [rng.float()],
  }

  more.a.push(draws.numbers(edit rng, model.a.size, -1.0, 1.0) + [growth])
  more.b.push(draws.numbers(edit rng, model.gain.size, -1.0, 1.0))
  more
}

test "a free state changes no other state's surprise or bound, after any silence" (seed: u32) {
  var rng = random.new(seed)
  model = draws.random_loop(edit rng, 3, 10)
  size = model.a.size
  growth = each(0.5, 1.0, -2.0, 1e10, -1e100, 1e300)

  // The plain loop has a turn in every slot, so it can be measured whenever the other is.
  var plain = Link([Loop { ..model, max_sleep: 1 }])
  var extended = Link([with_free_state(edit rng, model, growth)])
  for _ in 0..10 {
    until = extended.next_turn().slot + rng.below(50)
    slot = stay_silent(edit extended, until)
    expect stay_silent(edit plain, slot) == slot
    state = draws.numbers(edit rng, size, -2.0, 2.0)
    wanted = plain.update(0, slot, state).surprise else []
    found = extended.update(0, slot, state + [rng.float()]).surprise else []
    expect found.first_items(size) == wanted
    expect extended.disturbance_bound(0)[..size] == plain.disturbance_bound(0)
  }
}

test "a free state changes no booking, whether or not it settles" (seed: u32) {
  var rng = random.new(seed)
  growth = each(0.5, 1.0, -1.0, 1.01, 1e10)  // None of these overflows within the maximum.
  for _ in 0..10 {
    (model, state) = draws.swinging_loop(edit rng)
    var plain = Link([model]), extended = Link([with_free_state(edit rng, model, growth)])
    expect extended.update(0, 1, state + [rng.float()]).next == plain.update(0, 1, state).next
  }
}

test "a free state changes no booking of a loop with limits" (seed: u32) {
  var rng = random.new(seed)
  growth = each(0.5, 1.0, 1e10)
  (unlimited, state) = draws.swinging_loop(edit rng)
  model = samples.limited(unlimited, 0.1 - 0.4 * rng.float(), 0.1 + 0.2 * rng.float())
  var plain = Link([model]), extended = Link([with_free_state(edit rng, model, growth)])
  expect extended.update(0, 1, state + [rng.float()]).next == plain.update(0, 1, state).next
}

// Adds a free state that never changes, and that pushes on the others.
fn with_load(edit rng: Rng, model: Loop) -> Loop {
  var more = Loop {
    ..model,
    tolerance: model.tolerance + [F64.infinity()],
    disturbance: model.disturbance + [0.0],
  }

  for edit row in more.a { row.push(rng.float() - 0.5) }
  for edit row in more.gain { row.push(rng.float() - 0.5) }
  more.a.push(model.a.map(_ => 0.0) + [1.0])
  more.b.push(model.gain.map(_ => 0.0))
  more
}

test "a steady load changes no booking while it's zero" (seed: u32) {
  var rng = random.new(seed)
  for _ in 0..10 {
    (model, state) = draws.swinging_loop(edit rng)
    var plain = Link([model]), loaded = Link([with_load(edit rng, model)])
    expect loaded.update(0, 1, state + [0.0]).next == plain.update(0, 1, state).next
  }
}
