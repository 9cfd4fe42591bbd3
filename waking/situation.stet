// What waking early knows of a loop that has just been measured.

import ../forecast { Forecast }
import ../model { Loop }

pub data Situation {
  model: read Loop,
  now: read Forecast,  // For the slot of the measurement.
  bound: [F64],
  coast: Int,  // The slots from now to the deadline.
  rest: Rest,
}

// A load, the offset that answers it, and where unlimited feedback would then leave the state.
pub data Rest { load: [F64], offset: List<F64>, state: List<F64> }

// Each list has a number for each of the model's states, or for each of its commands.
pub spec fn Situation.is_sound(self) -> Bool {
  @model.fits(@rest.state, @rest.offset, @rest.load)
    and @now.expected.size == @bound.size == @model.a.size
    and @coast >= 0
}
