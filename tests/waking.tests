// Loops that have to wake before their deadlines, or mustn't, judged by what happens to them.

import coast { Link, Loop }
import ./machine { Machine }
import ../samples { limited }

const infinity = F64.infinity()

// Two carts, whose feedback pulls them together. With `own` at 2, nothing pulls them toward zero.
fn two_carts(own: F64) -> Loop {
  Loop {
    a: [[1.0, 0.01, 0.0, 0.0], [0.0, 1.0, 0.0, 0.0], [0.0, 0.0, 1.0, 0.01], [0.0, 0.0, 0.0, 1.0]],
    b: [[0.0, 0.0], [0.01, 0.0], [0.0, 0.0], [0.0, 0.01]],
    gain: [[own, 2.5, -2.0, 0.0], [-2.0, 0.0, own, 2.5]],
    tolerance: [0.2, infinity, 0.2, infinity],
    disturbance: [0.0, 0.002, 0.0, 0.002],
    max_sleep: 300,
  }
}

test "two carts whose feedback brings them together are woken in time to stop" {
  carts = two_carts(each(2.0, 2.000001))
  var machine = Machine(each(carts, limited(carts, -0.5, 0.5)))
  push = [0.0, 0.002, 0.0, -0.002]
  _ = machine.run_until(1, push, [])
  expect machine.link.booking(0).deadline == 142

  pushed = machine.run_until(141, push, [])
  calm = machine.run_until(3000, [0.0; 4], [])
  expect pushed.outside + calm.outside == 0 and 1 + pushed.turns + calm.turns <= 100
}
