// The update that ends a long silence has to be quick, since the other loops' turns wait for it.
// This is a script because a test's clock is simulated.

import coast { Link, Loop }

fn main() -> u8 {
  cart = Loop {
    a: [[1.0, 0.01], [0.0, 1.0]],
    b: [[0.00005], [0.01]],
    gain: [[2.0, 2.5]],
    tolerance: [0.2, 0.3],
    disturbance: [0.0, 0.002],
    max_sleep: 100,
  }

  var link = Link([cart])
  _ = link.update(0, 1, [0.1, 0.0])
  start = Clock.monotonic()
  while link.next_turn().slot < 1_000_000 { _ = link.miss(0, link.next_turn().slot) }
  misses = Clock.monotonic() - start

  // The best of three leaves out any time that the machine gave to something else.
  update = min(time_update(link), min(time_update(link), time_update(link)))
  Console.print("A million silent slots took {misses}, and the update after them took {update}.")

  if not stops_at_the_horizon(cart) { return 1 }

  // It should cost about as much as a few of the 10,000 misses, on a machine of any speed.
  if update < misses / 10 { 0 } else { 1 }
}

// With the largest maximum, only the horizon keeps a miss from costing twice as much as the last.
fn stops_at_the_horizon(model: Loop) -> Bool {
  var link = Link([Loop { ..model, max_sleep: Int.max_value() }]), wait = 0
  _ = link.update(0, 1, [0.1, 0.0])
  while link.next_turn().slot < 5_000_000 {
    slot = link.next_turn().slot
    wait = link.miss(0, slot).slot - slot
  }

  Console.print("With the largest maximum, the last wait was {wait} slots.")
  wait == 1_000_000
}

fn time_update(take link: Link) -> Duration {
  start = Clock.monotonic()
  _ = link.update(0, link.next_turn().slot, [0.0, 0.0])
  Clock.monotonic() - start
}
