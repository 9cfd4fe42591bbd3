// Predicts where a loop's state can be while one command is held.
//
// After k slots, the state is where the model alone would put it, plus the sum of a^i w over the k
// disturbances. Each of those is chosen freely within the bound, so the worst case for a state adds
// up their effects' absolute values. Some disturbance reaches it, so no safe forecast is tighter.

import ./matrix { Matrix }
import ./model { Loop }

pub type Forecast {
  // The state, if there has been no disturbance.
  pub readonly expected: List<F64>,
  // reach[i][j] is how far state i can have been moved by a disturbance of 1 a slot on state j.
  reach: Matrix,
  // echoes[j] is what has become of a push of 1 on state j in the first slot. It's a column of a^k.
  echoes: Matrix,
  drive: List<F64>,  // What the command adds to the state in each slot.
  scratch: List<F64> = [],
}

pub fn Forecast.new(model: Loop, state: [F64], command: [F64]) -> Forecast {
  Forecast {
    expected: copy state,
    reach: matrix.zeros(state.size),
    echoes: matrix.identity(state.size),
    drive: model.b.map(row => matrix.dot(row, command)),
  }
}

// Looks one slot further ahead.
pub fn Forecast.advance(edit self, model: Loop) {
  matrix.transform(model.a, edit @expected, edit @scratch)
  for i, push in @drive { @expected[i] += push }

  for j in 0..@echoes.size {
    for i, echo in @echoes[j] { @reach[i][j] += echo.abs() }
    matrix.transform(model.a, edit @echoes[j], edit @scratch)
  }
}

// How far each state can be from where it's expected.
pub fn Forecast.spread(self, bound: [F64]) -> List<F64> {
  @reach.map(row => matrix.dot(row, bound))
}

// A forecast that has overflowed to NaN fails the comparison, and so counts as outside.
fn Forecast.is_within(self, tolerance: [F64], bound: [F64]) -> Bool {
  for i, limit in tolerance {
    worst = @expected[i].abs() + matrix.dot(@reach[i], bound)
    if not worst <= limit { return false }
  }

  true
}

// Returns how many slots the command can be held, up to the loop's maximum, with the error within
// tolerance in every one of them. Returns none if the error is outside its tolerance already.
pub fn coast(model: Loop, state: [F64], command: [F64], bound: [F64]) -> Int? {
  require model.max_sleep >= 0
  claim if result is some(slots) { 0 <= slots <= model.max_sleep }

  var forecast = Forecast(model, state, command)
  if not forecast.is_within(model.tolerance, bound) { return none }

  for slots in 0..model.max_sleep {
    forecast.advance(model)
    if not forecast.is_within(model.tolerance, bound) { return slots }
  }

  model.max_sleep
}

// Returns, for each state, the steady disturbance per slot that would explain how far a measurement
// is from the forecast. Returns none if the forecast has overflowed, and so says nothing.
//
// Each state's miss is put down wholly to the disturbance on that state. Sharing the blame would
// give smaller bounds, but one state's loose bound could then hide a real push on another.
pub fn Forecast.surprise(self, measured: [F64]) -> List<F64>? {
  if not (@expected.all(x => x.is_finite()) and matrix.is_finite(@reach)) { return none }

  // After one slot or more, a state's reach on itself is at least 1.
  List.filled_by(measured.size, i => { (measured[i] - @expected[i]).abs() / @reach[i][i] })
}
