// Loops for the tests. The numbers in tank, cart and mixer are exact in binary, so answers can be
// worked out by hand.

import ./floats { grid }
import ../../matrix { product }
import ../../model { Limit, Loop }

// A level that moves by the command in each slot.
pub fn tank(max_sleep: Int = 100) -> Loop {
  Loop { a: [[1.0]], b: [[1.0]], gain: [[0.125]], tolerance: [8.0], disturbance: [0.5], max_sleep }
}

// A position and a speed, where the command is an acceleration and only the position matters.
pub fn cart() -> Loop {
  Loop {
    a: [[1.0, 1.0], [0.0, 1.0]],
    b: [[0.5], [1.0]],
    gain: [[0.0625, 0.25]],
    tolerance: [10.0, F64.infinity()],
    disturbance: [0.0, 1.0],
    max_sleep: 100,
  }
}

// Three levels and two pumps, which both draw from the third. No two states or commands are alike.
pub fn mixer() -> Loop {
  Loop {
    a: [[1.0, 0.0, 0.0], [0.0, 1.0, 0.0], [0.0, 0.0, 1.0]],
    b: [[1.0, 0.0], [0.0, 2.0], [-1.0, -1.0]],
    gain: [[0.125, 0.0, -0.0625], [0.0, 0.25, 0.03125]],
    tolerance: [64.0, 128.0, 256.0],
    disturbance: [0.5, 1.0, 2.0],
    max_sleep: 100,
  }
}

// README.md's tank.
pub fn slow_tank() -> Loop {
  Loop {
    a: [[1.0]],
    b: [[0.01]],
    gain: [[1.0]],
    tolerance: [1.0],
    disturbance: [0.004],
    max_sleep: 200,
  }
}

// The demo's cart.
pub fn slow_cart() -> Loop {
  Loop {
    a: [[1.0, 0.01], [0.0, 1.0]],
    b: [[0.00005], [0.01]],
    gain: [[2.0, 2.5]],
    tolerance: [0.2, F64.infinity()],
    disturbance: [0.0, 0.002],
    max_sleep: 300,
  }
}

// An angle, and its speed, which is free.
pub fn pendulum() -> Loop {
  Loop {
    a: [[1.0005, 0.01], [0.1, 1.0005]],
    b: [[0.00005], [0.01]],
    gain: [[20.0, 6.0]],
    tolerance: [0.1, F64.infinity()],
    disturbance: [0.0, 0.003],
    max_sleep: 1000,
  }
}

// Gives each of a loop's commands the same limits.
pub fn limited(model: Loop, least: F64, greatest: F64) -> Loop {
  Loop { ..model, limits: model.gain.map(_ => Limit { least, greatest }) }
}

// Has a loop learn its load.
pub fn learning(model: Loop, learning_time: Int = 200) -> Loop { Loop { ..model, learning_time } }

// The same loop, but with some multiple of its first state added to each of the others.
pub fn mixed(model: Loop, mix: [F64]) -> Loop {
  size = mix.size
  into = grid(size, size, (i, j) => if i == j { 1.0 } else if j == 0 { mix[i] } else { 0.0 })
  back = grid(size, size, (i, j) => if i == j { 1.0 } else { -into[i][j] })
  Loop {
    ..model,
    a: product(into, product(model.a, back)),
    b: product(into, model.b),
    gain: product(model.gain, back),
  }
}
