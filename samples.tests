// Loops that several files' tests use. Their numbers are exact in binary, so answers can be worked
// out by hand.

import ./model { Loop }

// A level that moves by the command in each slot.
pub fn tank(max_sleep: Int = 100) -> Loop {
  Loop { a: [[1.0]], b: [[1.0]], gain: [[0.125]], tolerance: [8.0], disturbance: [0.5], max_sleep }
}

// A position and a speed, where the command is an acceleration and only the position matters.
pub fn cart() -> Loop {
  Loop {
    a: [[1.0, 1.0], [0.0, 1.0]],
    b: [[0.5], [1.0]],
    gain: [[0.0625, 0.25]],
    tolerance: [10.0, F64.infinity()],
    disturbance: [0.0, 1.0],
    max_sleep: 100,
  }
}
