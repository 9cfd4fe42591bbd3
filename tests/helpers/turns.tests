// Short ways to take a link's turns.

import ../../coast { Booking, Link, Loop }

// The booking that a lone loop gets for a measurement in slot 1.
pub fn first_booking(model: Loop, state: [F64]) -> Booking {
  var link = Link([model])
  link.update(0, 1, state).next
}
