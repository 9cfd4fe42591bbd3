// Runs simulated systems under a Link, and judges it by what happens to them. Those that test
// waking early are in closed_loop_waking.tests.

import coast { Link, Loop }
import random { Rng }
import ./helpers/draws
import ./helpers/physics
import ./helpers/plant { Machine, Plant }
import ./helpers/samples { pendulum }

// Pushes at a bound can take a state right to its tolerance, and the package rounds differently.
const rounding = 1e-12

// Random loops, some with short maximums, and often more than the link has time for.
fn crowd(edit rng: Rng) -> List<Loop> {
  var loops = List<Loop>()
  for _ in 0..1 + rng.below(12) {
    max_sleep = 2 + rng.below(if rng.chance(0.2) { 4 } else { 40 })
    more = loops + [Loop { ..draws.random_loop(edit rng, 3, max_sleep), memory: 1.0 }]
    _ = Link(more) catch :too_crowded { continue }
    loops = more
  }

  loops
}

test "no error leaves its tolerance without warning, under load and with lost turns" (seed: u32) {
  var rng = random.new(seed)
  loops = crowd(edit rng)
  var plant = Plant(loops)
  for slot in 1..=120 {
    for machine in plant.machines {
      is_promised = machine.booking.status is :on_time or slot <= machine.booking.deadline
      expect machine.is_within_tolerance(rounding) or not is_promised
    }

    plant.take_turn(slot, is_lost: rng.chance(0.1))
    for edit machine in plant.machines {
      sign = if rng.chance(0.9) { 1.0 } else { -1.0 }
      push = machine.model.disturbance.map(bound => sign * bound)
      machine.step(push)
    }
  }
}

test "loops that die and come back are flagged, and keep every maximum on a busy link" (seed: u32) {
  var rng = random.new(seed)
  loops = crowd(edit rng)
  var plant = Plant(loops), dead_until = loops.map(_ => 0)
  for slot in 1..=400 {
    turn = plant.link.next_turn()
    if rng.chance(0.02) { dead_until[turn.id] = slot + rng.below(300) }
    is_lost = slot < dead_until[turn.id]
    plant.take_turn(slot, is_lost)
    if is_lost and turn.slot == slot >= turn.deadline {
      expect plant.machines[turn.id].booking.status == :at_risk(:missed)
    }
  }
}

test "one dead pendulum among ten leaves the radio to rest, and the others upright" {
  loops = List.filled(10, pendulum())
  var rng = random.new(each(0..4)), plant = Plant(loops), misses = 0
  for slot in 1..=5000 {
    is_lost = plant.machines[0].booking.slot == slot
    if is_lost { misses += 1 }
    plant.take_turn(slot, is_lost)
    for edit machine in plant.machines[1..] {
      machine.step([0.0, 0.002 * rng.float()])
      expect machine.is_within_tolerance()
    }
  }

  // It takes 13 misses to reach the longest wait, which is 1,000 slots.
  expect misses == 16
}

// The pushes within the bound that take one state furthest from zero by the machine's deadline. The
// last in the list comes first.
fn worst_pushes(machine: Machine, target: Int, load: [F64], bound: [F64]) -> List<List<F64>> {
  slots = machine.booking.deadline - machine.last_turn
  var calm = machine.state
  for _ in 0..slots {
    calm = physics.step(machine.model, calm, machine.command, load)
  }

  side = if calm[target] < 0.0 { -1.0 } else { 1.0 }
  responses = List.filled_by(bound.size, j => physics.response(machine.model, j, slots))
  List.filled_by(slots, early => List.filled_by(bound.size, j => {
    if side * responses[j][early][target] < 0.0 { -bound[j] } else { bound[j] }
  }))
}

// The largest errors under the worst pushes, as shares of their tolerances.
data Closest { risen: F64 = 0.0, faded: F64 = 0.0 }

// After each measurement, a machine meets a calm that lets its bound fade, a storm that raises it,
// or the worst that its bound now allows. Only a storm may take it outside before its deadline. All
// of those are on top of the load that the link has learned.
fn push_at_learned_bounds(seed: Int, has_settings: Bool = false) -> Closest {
  var rng = random.new(seed), loops = List<Loop>(), closest = Closest {}
  for model in crowd(edit rng) {
    loops.push(draws.with_random_bound_settings(edit rng, model))
  }

  if has_settings {
    for edit model in loops {
      model = draws.with_random_limits(edit rng, model)
      model = draws.with_random_learning_time(edit rng, model)
    }
  }

  var plant = Plant(loops)
  var pushes = loops.map(_ => List<List<F64>>()), is_stormy = loops.map(_ => false)
  for slot in 1..=300 {
    turn = plant.link.next_turn()
    is_lost = rng.chance(0.1)

    // A system that has run away is put back, which is as much of a surprise as a storm.
    edit due = plant.machines[turn.id]
    if turn.slot == slot and not due.is_within_tolerance(rounding) {
      due.state = due.state.map(_ => 0.0)
    }

    plant.take_turn(slot, is_lost)
    if turn.slot == slot and not is_lost {
      machine = plant.machines[turn.id]
      is_stormy[turn.id] = rng.chance(0.1)
      pushes[turn.id] = if is_stormy[turn.id] {
        List.filled(3, machine.model.disturbance.map(guess => 3.0 * guess))
      } else if rng.chance(0.5) {
        worst_pushes(
          machine,
          rng.below(machine.state.size),
          plant.link.load(turn.id),
          plant.link.disturbance_bound(turn.id),
        )
      } else {
        []
      }
    }

    for id, edit machine in plant.machines {
      push = pushes[id].pop()
      machine.step(push else machine.state.map(_ => 0.0))
      for i, load in plant.link.load(id) { machine.state[i] += load }
      if is_stormy[id] or slot >= machine.booking.deadline { continue }
      expect machine.is_within_tolerance(rounding)
      if push is not none { closest.note(machine, plant.link.disturbance_bound(id)) }
    }
  }

  closest
}

fn Closest.note(edit self, machine: Machine, bound: [F64]) {
  for i, x in machine.state {
    share = x.abs() / machine.model.tolerance[i]
    if bound[i] > machine.model.disturbance[i] { @risen = max(@risen, share) }
    if bound[i] < machine.model.disturbance[i] { @faded = max(@faded, share) }
  }
}

test "the worst pushes at a bound that has risen or faded stay within tolerance" (seed: u32) {
  _ = push_at_learned_bounds(seed)
}

test "the worst pushes around a learned load stay within tolerance, with commands cut or not" (
  seed: u32,
) {
  _ = push_at_learned_bounds(seed, has_settings: true)
}

test "the worst pushes come within a hundredth of the tolerance, at risen and faded bounds" {
  runs = List.filled_by(20, seed => push_at_learned_bounds(seed))
  expect runs.any(run => run.risen > 0.99) and runs.any(run => run.faded > 0.99)
}

test "a bound that's learned from a poor guess keeps nearly every slot within tolerance" {
  var rng = random.new(each(0..4))
  cart = Loop {
    a: [[1.0, 0.01], [0.0, 1.0]],
    b: [[0.00005], [0.01]],
    gain: [[2.0, 2.5]],
    tolerance: [0.2, 0.3],
    disturbance: each([0.0, 0.0], [0.1, 0.1]),
    max_sleep: 100,
  }

  loops = List.filled(5, cart)
  var plant = Plant(loops), outside = 0, turns = 0
  for slot in 1..=10_000 {
    if plant.link.next_turn().slot == slot { turns += 1 }
    plant.take_turn(slot)
    for edit machine in plant.machines {
      machine.step([0.0, 0.007 * rng.normal()])
      if not machine.is_within_tolerance() { outside += 1 }
    }
  }

  expect outside <= 5 * 10_000 / 100
  expect turns <= 10_000 / 4
}
