// Short ways to take a link's turns.

import ../../coast { Booking, Link, Loop }

// The booking that a lone loop gets for a measurement in slot 1.
pub fn first_booking(model: Loop, state: [F64]) -> Booking {
  var link = Link([model])
  link.update(0, 1, state).next
}

// Misses a lone loop's turns before a slot, and returns the slot of its next.
pub fn stay_silent(edit link: Link, until: Int) -> Int {
  while link.next_turn().slot < until { _ = link.miss(0, link.next_turn().slot) }
  link.next_turn().slot
}
