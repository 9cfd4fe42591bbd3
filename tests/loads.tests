// Loops that learn a steady load.

import coast { BadMeasurement, Link, Loop }
import ./helpers/floats { expect_close }
import ./helpers/plant { Plant }
import ./helpers/samples { learning, limited, slow_tank, tank }

// Measures zero in slot 1, which books the tanks here for slot 201.
fn started(model: Loop) -> Link {
  var link = Link([model])
  expect link.update(0, 1, [0.0]).next.slot == 201
  link
}

test "a load moves toward the measurement, and the bound covers the whole surprise" {
  var link = started(learning(slow_tank()))
  side = each(1.0, -1.0)
  expect_close(link.update(0, 201, [side * 0.6]).surprise else [], [0.003])
  expect_close(link.disturbance_bound(0), [0.006])
  expect_close(link.load(0), [side * 0.0015])
}

test "the command and the deadline use the new load, and two pumps share the work" {
  two_pumps = Loop { ..slow_tank(), b: [[0.01, 0.01]], gain: [[0.5], [0.5]] }
  var link = started(learning(each(slow_tank(), two_pumps)))
  reply = link.update(0, 201, [0.6])
  expect_close(reply.command, if reply.command.size == 1 { [-0.75] } else { [-0.375, -0.375] })
  expect not reply.is_cut and reply.next.deadline == 334
  expect_close((reply.surprise else []) + link.disturbance_bound(0) + link.load(0), [
    0.003, 0.006, 0.0015,
  ])
}

test "the offset is added before the cut, and the cut isn't mistaken for a load" {
  var link = started(learning(limited(slow_tank(), -0.3, 0.3)))
  reply = link.update(0, 201, [0.6])
  expect reply.command == [-0.3] and reply.is_cut and reply.next.deadline == 289

  level = 0.6 - 0.0015 * F64(reply.next.slot - 201)
  expect_close(link.update(0, reply.next.slot, [level]).surprise else [], [0.0])
  expect_close(link.load(0), [0.0015])
}

test "a measurement whose offset overflows is refused, and leaves nothing behind" {
  var link = started(learning(limited(Loop { ..slow_tank(), b: [[1e-6]] }, -1.0, 1.0)))
  var untouched = copy link
  expect link.update(0, 201, [1e306]) fails BadMeasurement.too_large
  expect link.load(0) == [0.0] and link.disturbance_bound(0) == [0.004]
  expect link.update(0, 201, [0.6]) == untouched.update(0, 201, [0.6])
}

test "a missed turn leaves the load alone, and counts toward the time that it's learned over" {
  var link = started(learning(slow_tank()))
  _ = link.miss(0, 201)
  expect link.load(0) == [0.0]
  expect_close(link.update(0, 202, [0.603]).surprise else [], [0.003])
  expect_close(link.load(0), [0.003 * 201.0 / 401.0])
}

test "a first measurement leaves the load alone" {
  var link = Link([learning(slow_tank())])
  _ = link.update(0, 1, [0.6])
  expect link.load(0) == [0.0]
}

test "a loop with no learning time has no load" {
  var link = started(slow_tank())
  _ = link.update(0, 201, [0.6])
  expect link.load(0) == [0.0]
}

test "the longest learning time still moves the load a little" {
  var link = started(learning(slow_tank(), Int.max_value()))
  _ = link.update(0, 201, [0.6])
  expect 0.0 < link.load(0)[0] < 1e-19
}

test "a load that would overflow stays as it was" {
  var link = Link([learning(tank(), 1)])
  _ = link.update(0, 1, [-F64.max_value()])
  expect link.update(0, 2, [F64.max_value()]).surprise == [F64.infinity()]
  expect link.load(0) == [0.0] and link.disturbance_bound(0) == [F64.max_value()]
}

test "a state whose surprise is unknown keeps its load, while the others learn" {
  model = Loop {
    a: [[1.0, 0.0], [0.0, 1e200]],
    b: [[1.0, 0.0], [0.0, 1.0]],
    gain: [[0.125, 0.0], [0.0, 1e200]],
    tolerance: [8.0, 8.0],
    disturbance: [0.5, 0.5],
    max_sleep: 1,
    learning_time: 1,
  }

  var link = Link([model])
  _ = link.update(0, 1, [0.0, 0.0])
  _ = link.update(0, 2, [0.0, 1.0])
  expect link.load(0) == [0.0, 0.5]
  for slot in 3..5 { _ = link.miss(0, slot) }
  expect link.update(0, 5, [3.0, 0.0]).surprise is some(sizes) and sizes[1].is_nan()
  expect link.load(0) == [3.0 / 4.0, 0.5]
}

test "a loaded tank is held at its set point on few turns" {
  var plant = Plant([learning(slow_tank())], each(0..5))
  _ = plant.run_until(2000, [0.012], [0.004])
  tally = plant.run_until(20_000, [0.012], [0.004])
  expect tally.outside == 0 and tally.turns <= 120
  expect (tally.levels.sum() / 18_000.0).abs() <= 0.02
}

test "a free tank is filled to make up for a leak in the one that it drains into" {
  var plant = Plant([
    Loop {
      a: [[0.98, 0.0], [0.02, 0.99]],
      b: [[0.02], [0.0]],
      gain: [[0.2, 0.2]],
      tolerance: [F64.infinity(), 1.0],
      disturbance: [0.002, 0.004],
      max_sleep: 200,
      learning_time: 200,
    },
  ])

  _ = plant.run_until(20_000, [0.0, -0.02], [])
  for i, wanted in [0.0, -0.02] { expect plant.link.load(0)[i].is_near(wanted, 0.001) }
  for i, wanted in [1.0, 0.0] { expect plant.machines[0].state[i].is_near(wanted, 0.001) }
}

test "a load that's too great for the pump is learned at its true size, and nothing builds up" {
  var plant = Plant([learning(limited(slow_tank(), -1.0, 1.0))])
  _ = plant.run_until(3000, [0.012], [])
  expect plant.link.load(0)[0].is_near(0.012, 0.0001)
  expect plant.machines[0].command == [-1.0] and plant.machines[0].is_cut
  expect plant.link.booking(0).status == :at_risk(:out_of_tolerance)

  _ = plant.run_until(3749, [0.0], [])
  expect plant.run_until(6000, [0.0], []).outside == 0
}
