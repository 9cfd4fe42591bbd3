import random
import ./tests/helpers/draws
import ./tests/helpers/floats { expect_close }
import ./tests/helpers/plain_offset
import ./tests/helpers/samples { cart, learning, tank }

const free = F64.infinity()

fn offset_for(model: Loop, load: [F64]) -> List<F64> {
  (Balance(learning(model)) else panic("it learns")).offset(load)
}

// Two levels that one pump fills alike.
fn twins(tolerance: [F64]) -> Loop {
  Loop { ..cart(), a: [[0.5, 0.0], [0.0, 0.5]], b: [[1.0], [1.0]], gain: [[0.125, 0.0]], tolerance }
}

test "a load that can't be cancelled is shared out by the tolerances" {
  // The second level rests 10 above the first, whatever the offset.
  (tolerance, levels) = each(
    ([1.0, 1.0], [-5.0, 5.0]),
    ([1.0, 2.0], [-2.0, 8.0]),
    ([1e-310, 2e-310], [-2.0, 8.0]),
    ([1e300, 2e300], [-2.0, 8.0]),
    ([1.0, free], [0.0, 10.0]),
    ([free, 1.0], [-10.0, 0.0]),
  )

  model = twins(tolerance)
  expect_close(plain_offset.rest(model, [0.0, 5.0], offset_for(model, [0.0, 5.0])), levels)
}

test "a loop whose states are all free has no offset" {
  expect offset_for(twins([free, free]), [1.0, 5.0]) == [0.0]
}

test "a stronger pump takes more of the load, whatever its gain" {
  model = Loop { ..tank(), b: [[1.0, 2.0]], gain: [[0.125], [0.0]] }
  expect_close(offset_for(model, [5.0]), [-1.0, -2.0])
}

test "a loose tolerance still counts beside a very tight one" {
  model = Loop {
    ..twins([1e-12, 1e12]),
    b: [[1.0, 1.0], [0.0, 1.0]],
    gain: [[0.125, 0.0], [0.0, 0.125]],
  }

  expect_close(offset_for(model, [1.0, 5.0]), [4.0, -5.0])
}

test "a speed that no offset can change gets none" (seed: u32) {
  var rng = random.new(seed)
  slot = 10.0.pow(-1.0 - 5.0 * rng.float())
  lean = 10.0 * rng.float()
  half = slot * slot / 2.0
  model = Loop {
    ..cart(),
    a: [[1.0 + lean * half, slot], [lean * slot, 1.0 + lean * half]],
    b: [[half], [slot]],
    gain: [[15.0 + rng.float(), 5.0 + rng.float()]],
    tolerance: [free, 1.0],
  }

  expect offset_for(model, [0.001, 0.001]) == [0.0]
}

test "the offset is the best one, in any units and however a pump is split" (seed: u32) {
  var rng = random.new(seed)
  model = draws.loop_that_can_learn(edit rng, 4, 10)
  (states, commands) = (model.a.size, model.gain.size)
  load = draws.numbers(edit rng, states, -1.0, 1.0)
  units = draws.numbers(edit rng, states, -8.0, 8.0).map(digits => 10.0.pow(digits))

  // Each pump becomes two, with 0.6 and 0.8 of its strength. The least effort is in that ratio too.
  shares = [0.6, 0.8]
  changed = Loop {
    ..model,
    a: floats.grid(states, states, (i, j) => model.a[i][j] * units[i] / units[j]),
    b: floats.grid(states, 2 * commands, (i, k) => model.b[i][k / 2] * units[i] * shares[k % 2]),
    gain: floats.grid(
      2 * commands,
      states,
      (k, j) => model.gain[k / 2][j] / units[j] * shares[k % 2],
    ),
    tolerance: List.filled_by(states, i => model.tolerance[i] * units[i]),
  }

  best = plain_offset.best_offset(model, load)
  expect_close(
    offset_for(changed, List.filled_by(states, i => load[i] * units[i])),
    List.filled_by(2 * commands, k => best[k / 2] * shares[k % 2]),
  )
}
