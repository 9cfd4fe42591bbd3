// Times a link's setup and its updates.

import coast { Limit, Link, Loop }

// Four states, which can coast for the whole maximum if they start at zero.
fn calm(max_sleep: Int) -> Loop {
  Loop {
    a: [[0.9, 0.1, 0.0, 0.0], [0.0, 0.9, 0.1, 0.0], [0.0, 0.0, 0.9, 0.1], [0.0, 0.0, 0.0, 0.999]],
    b: [[0.0], [0.0], [0.0], [0.1]],
    gain: [[0.1, 0.1, 0.1, 0.1]],
    tolerance: [1.0, 1.0, 1.0, 1.0],
    disturbance: [0.0001, 0.0001, 0.0001, 0.0001],
    max_sleep,
  }
}

fn time(name: Str, loops: [Loop], error: F64, updates: Int) {
  start = Clock.monotonic()
  var link = Link(loops)
  ready = Clock.monotonic()
  state = List.filled_by(loops[0].a.size, i => if i == 0 { error } else { 0.0 })
  for _ in 0..updates {
    turn = link.next_turn()
    _ = link.update(turn.id, turn.slot, state)
  }

  each_update = (Clock.monotonic() - ready) / updates
  Console.print("{name}: {ready - start} to set up, {each_update} an update")
}

fn main() {
  time("20 loops that sleep for 100 slots", List.filled(20, calm(100)), 0.0, 100_000)
  time("1 loop that sleeps for a million slots", [calm(1_000_000)], 0.0, 5)
  learner = Loop { ..calm(100), learning_time: 200 }
  time("20 loops that learn", List.filled(20, learner), 0.0, 100_000)
  limited = Loop { ..learner, limits: [Limit { least: -0.001, greatest: 0.001 }] }
  time("20 loops that learn, with limits", List.filled(20, limited), 0.0, 1000)
  time(
    "1 such loop that sleeps for a million slots",
    [Loop { ..limited, max_sleep: 1_000_000 }],
    0.0,
    5,
  )
  readings = Loop {
    a: [[2.97, -2.9403, 0.970299], [1.0, 0.0, 0.0], [0.0, 1.0, 0.0]],
    b: [[1e-6], [0.0], [0.0]],
    gain: [[1.0, 0.0, 0.0]],
    tolerance: [1.0, F64.infinity(), F64.infinity()],
    disturbance: [5e-7, 0.0, 0.0],
    max_sleep: 1_000_000,
    limits: [Limit { least: -0.4, greatest: 0.4 }],
  }

  time("1 model of past readings, with limits, that sleeps for a million slots", [readings], 0.0, 1)
  for count in [100, 1000] {
    crowd = List.filled(count, calm(count * 2))
    time("{count} calm loops", crowd, 0.0, 2 * count)
    time("{count} loops, all at risk", crowd, 2.0, 2 * count)
    time("{count} calm loops and a fast one", crowd + [calm(4)], 0.0, 2 * count)
    time("{count} loops and a fast one, all at risk", crowd + [calm(4)], 2.0, 2 * count)
  }
}
