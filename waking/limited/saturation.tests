import random
import ../../tests/helpers/draws
import ../../tests/helpers/floats { expect_close }
import ../../tests/helpers/physics
import ../../tests/helpers/samples { cart, tank }

fn run_from(model: Loop, limit: Limit, start: [F64], load: [F64]) -> Path {
  var simulation = Simulation(model, [limit], load, [0.0])
  simulation.run(start, 30)
}

test "a level returns to zero, and its command is cut only if it starts far enough away" {
  level = each(4.0, 6.0)
  path = run_from(tank(), Limit { least: -0.5 }, [level], [0.0])
  expect path.spans == [Span { lowest: 0.0, highest: level, last: 0.0 }]
  expect path.is_cut == (level == 6.0)
}

test "a cart's stopping distance is found, even if stopping takes a million slots" {
  brake = each(1e-2, 1e-6)
  path = run_from(cart(), Limit { least: -brake, greatest: brake }, [0.0, 1.0], [0.0, 0.0])
  expect 0.995 < path.spans[0].highest / (0.5 / brake) < 1.000001
}

test "a state that runs away is last seen on the side that it went to" {
  side = each(1.0, -1.0)
  unstable = Loop { ..tank(), a: [[2.0]], gain: [[1.5]] }
  path = run_from(unstable, Limit { least: -1.0, greatest: 1.0 }, [0.0], [side * 1.5])
  expect side * path.spans[0].last > 1e100
}

test "a run goes as far as a simulation of every slot, and ends where that does" (seed: u32) {
  var rng = random.new(seed)
  slot = 0.1 + 0.2 * rng.float()
  model = Loop {
    ..cart(),
    a: [[1.0, slot], [-0.5 * slot * rng.float(), 1.0 - 0.3 * slot]],
    b: [[0.0, 0.1 * slot], [slot, 0.5 * slot]],
    gain: [[1.0, 1.0], draws.numbers(edit rng, 2, 0.0, 1.0)],
  }

  limits = [Limit { least: -0.2, greatest: 0.3 }, Limit { least: 0.1 - 0.3 * rng.float() }]
  load = draws.numbers(edit rng, 2, -0.001, 0.001)
  offset = draws.numbers(edit rng, 2, -0.2, 0.2)
  var state = draws.numbers(edit rng, 2, -2.0, 2.0), levels = List<F64>()
  var simulation = Simulation(model, limits, load, offset)
  path = simulation.run(state, 30)
  for _ in 0..10_000 {
    levels.push(state[0])
    command = model.command(state)
    sent =
      List.filled_by(2, k => (command[k] + offset[k]).clamp(limits[k].least, limits[k].greatest))
    state = physics.step(model, state, sent, load)
  }

  (lowest, highest) = (levels.min_by(x => x) else 0.0, levels.max_by(x => x) else 0.0)

  // A leap can pass over a slot or two in which a command is off its limit.
  slip = 1e-4 * (highest - lowest)
  expect lowest - slip <= path.spans[0].lowest <= lowest + 0.02 * (highest - lowest)
  expect highest + slip >= path.spans[0].highest >= highest - 0.02 * (highest - lowest)
  expect_close(path.spans.map(span => span.last), state)
}
