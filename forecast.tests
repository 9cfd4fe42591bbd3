import random
import ./tests/helpers/draws
import ./tests/helpers/physics
import ./tests/helpers/samples { cart, tank }

test "a level coasts until the worst drift would take it past its tolerance" {
  expect coast(tank(), [0.0], [0.0], [0.0], [0.5]) == 16   // Touching the tolerance is allowed.
  expect coast(tank(), [4.0], [-0.5], [0.0], [0.5]) == 12  // It overshoots to -2, give or take 6.
  expect coast(tank(), [8.0], [0.0], [0.0], [0.5]) == 0
}

test "a load is added in every slot, and a command can cancel it" {
  expect coast(tank(), [0.0], [0.0], [0.5], [0.5]) == 8
  expect coast(tank(), [0.0], [-0.5], [0.5], [0.5]) == 16
}

test "a disturbance on the speed builds up in the position" {
  // The position can be off by 0, 1, 3, 6, 10 and then 15.
  expect coast(cart(), [0.0, 0.0], [0.0], [0.0, 0.0], [0.0, 1.0]) == 5
}

test "a long coast still ends at the tolerance" {
  expect coast(tank(max_sleep: 10_000), [0.0], [0.0], [0.0], [1.0 / 1024.0]) == 8192
}

test "a calm loop coasts for its maximum" {
  expect coast(tank(max_sleep: 7), [0.0], [0.0], [0.0], [0.0]) == 7
}

test "an error that's outside its tolerance can't coast, even if it's on its way back" {
  expect coast(tank(), [each(8.5, -8.5)], [-4.0], [0.0], [0.0]) is none
}

test "an error that leaves its tolerance and comes back has still left it" {
  // The position goes 8, 10.5, 11, 9.5.
  expect coast(cart(), [8.0, 3.5], [-2.0], [0.0, 0.0], [0.0, 0.0]) == 0
}

test "a forecast that overflows ends the coast" {
  explosive = Loop { ..tank(), a: [[1e200]] }
  expect coast(explosive, [0.0], [0.0], [0.0], [0.0]) == 2
}

// The plain version tries every sequence of extreme disturbances, which is where a linear system's
// worst cases are.
fn coast_by_search(model: Loop, start: [F64], command: [F64], load: [F64]) -> Int? {
  var states: List<List<F64>> = [copy start]
  for slot in 0..=model.max_sleep {
    if slot > 0 {
      states = states.flat_map(state => extremes_after(model, state, command, load))
    }

    for state in states {
      for i, x in state {
        if x.abs() > model.tolerance[i] {
          return if slot == 0 { none } else { slot - 1 }
        }
      }
    }
  }

  model.max_sleep
}

fn extremes_after(model: Loop, state: [F64], command: [F64], load: [F64]) -> List<List<F64>> {
  List.filled_by(1 << state.size, signs => {
    push = List.filled_by(state.size, i => {
      load[i] + if (signs >> i) & 1 == 1 { model.disturbance[i] } else { -model.disturbance[i] }
    })

    physics.step(model, state, command, push)
  })
}

test "the coast is exactly as long as the worst disturbance allows" (seed: u32) {
  var rng = random.new(seed)
  (max_states, max_sleep) = if rng.chance(0.5) { (2, 5) } else { (3, 3) }
  model = draws.random_loop(edit rng, max_states, max_sleep)
  state = draws.numbers(edit rng, model.a.size, -1.0, 1.0)
  command = model.command(state)
  load = each(state.map(_ => 0.0), draws.numbers(edit rng, state.size, -0.2, 0.2))
  expect coast(model, state, command, load, model.disturbance)
    == coast_by_search(model, state, command, load)
}
