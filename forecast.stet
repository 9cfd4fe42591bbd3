// Predicts where a loop's state can be while one command is held.
//
// After k slots, the state is where the model alone would put it, plus the sum of a^i w over the k
// disturbances. Each of those is chosen freely within the bound, so the worst case for a state adds
// up their effects' absolute values. Some disturbance reaches it, so no safe forecast is tighter.

import ./formulas { Hold }
import ./matrix { Matrix }
import ./model { Loop }

pub type Forecast {
  // The state, if there has been no disturbance.
  pub readonly expected: List<F64>,
  // reach[i][j] is how far state i can have been moved by a disturbance of 1 a slot on state j.
  reach: Matrix,
  // echoes[j] is what has become of a push of 1 on state j in the first slot. It's a column of a^k.
  echoes: Matrix,
  // What the command and the load add to the state in each slot.
  pub readonly drive: List<F64>,
  scratch: List<F64> = [],
}
  claim @drive.size == @expected.size
  claim matrix.is_shaped(@reach, @expected.size, @expected.size)
  claim matrix.is_shaped(@echoes, @expected.size, @expected.size)

pub fn Forecast.new(model: Loop, state: [F64], command: [F64], load: [F64]) -> Forecast {
  proved require model.fits(state, command, load)
  claim result.is_after(Hold { model, state, command, load }, 0)

  Forecast {
    expected: copy state,
    reach: matrix.zeros(state.size),
    echoes: matrix.identity(state.size),
    drive: List.filled_by(state.size, i => matrix.dot(model.b[i], command) + load[i]),
  }
}

// Looks one slot further ahead.
pub fn Forecast.advance(edit self, model: Loop) {
  proved require matrix.is_shaped(model.a, @expected.size, @expected.size)
  claim @follows(old self, model)

  matrix.transform(model.a, edit @expected, edit @scratch)
  matrix.add(edit @expected, @drive)
  add_echoes(edit @reach, @echoes)
  matrix.transform_each(model.a, edit @echoes, edit @scratch)
}

fn add_echoes(edit reach: Matrix, echoes: Matrix) {
  spec size = echoes.size

  proved require matrix.is_shaped(reach, size, size) and matrix.is_shaped(echoes, size, size)
  claim matrix.is_shaped(reach, size, size)
  claim every i in 0..size { has_echoes(reach[i], (old reach)[i], echoes, i) }

  for i, edit row in reach {
    for j, edit x in row { x += echoes[j][i].abs() }
  }
}

// How far each state can be from where it's expected.
pub fn Forecast.spread(self, bound: [F64]) -> List<F64> {
  proved require bound.size == @expected.size

  @reach.map(row => matrix.dot(row, bound))
}

// A forecast that has overflowed counts as outside, even for a state that's free, since a
// measurement of it in that slot couldn't be compared with anything.
fn Forecast.is_within(self, tolerance: [F64], bound: [F64]) -> Bool {
  proved require tolerance.size == bound.size == @expected.size
  claim result == @stays_within(tolerance, bound)

  for i, limit in tolerance {
    worst = @expected[i].abs() + matrix.dot(@reach[i], bound)
    if not (worst <= limit and worst.is_finite()) { return false }
  }

  true
}

// Returns how many slots the command can be held, up to the loop's maximum and its horizon, with
// the error within tolerance in every one of them. Returns none if it's outside already.
pub fn coast(model: Loop, state: [F64], command: [F64], load: [F64], bound: [F64]) -> Int? {
  require model.max_sleep >= 0
  proved require model.fits(state, command, load) and bound.size == state.size
  spec hold = Hold { model, state, command, load }

  claim if result is some(slots) { 0 <= slots <= model.max_sleep }
  claim if result is some(slots) {
    hold.is_longest_coast(bound, slots)
  } else {
    not hold.is_safe(bound, 0)
  }

  var forecast = Forecast(model, state, command, load)
  proof judges_safety(forecast, hold, bound, 0)
  if not forecast.is_within(model.tolerance, bound) { return none }

  longest = min(model.max_sleep, model.horizon)
  for slots in 0..longest {
    invariant forecast.is_after(hold, slots)

    forecast.advance(model)
    proof judges_safety(forecast, hold, bound, slots + 1)
    if not forecast.is_within(model.tolerance, bound) { return slots }
  }

  longest
}

// Returns, for each state, the steady disturbance per slot that would explain how far a measurement
// is from the forecast. That's NaN for a state whose own forecast has overflowed, and so says
// nothing. Returns none if every state's has.
//
// Each state's miss is put down wholly to the disturbance on that state. Sharing the blame would
// give smaller bounds, but one state's loose bound could then hide a real push on another.
pub fn Forecast.surprise(self, measured: [F64]) -> List<F64>? {
  proved require measured.size == @expected.size

  sizes = List.filled_by(measured.size, i => {
    expected = @expected[i]
    reach = @reach[i][i]  // After one slot or more, this is at least 1.
    if expected.is_finite() and reach.is_finite() {
      (measured[i] - expected).abs() / reach
    } else {
      F64.nan()
    }
  })

  if sizes.all(size => size.is_nan()) { none } else { sizes }
}

// Whether this is the forecast for that many slots into a hold.
pub spec fn Forecast.is_after(self, hold: Hold, slots: Int) -> Bool {
  size = hold.model.a.size
  @expected.size == size
    and identical(@expected, hold.expected(slots))
    and identical(@drive, hold.drive())
    and (every j in 0..size { identical(@echoes[j], formulas.echo(hold.model, j, slots)) })
    and every i in 0..size { identical(@reach[i], formulas.reaches(hold.model, i, slots)) }
}

// Whether this is one slot on from another forecast.
pub spec fn Forecast.follows(self, before: Forecast, model: Loop) -> Bool {
  size = before.expected.size
  @expected.size == size
    and identical(@expected, formulas.plus(formulas.times(model.a, before.expected), @drive))
    and identical(@drive, before.drive)
    and (every j in 0..size {
      identical(@echoes[j], formulas.times(model.a, before.echoes[j]))
    })
    and every i in 0..size { has_echoes(@reach[i], before.reach[i], before.echoes, i) }
}

spec fn has_echoes(row: [F64], before: [F64], echoes: Matrix, i: Int) -> Bool {
  every j, echo in echoes { identical(row[j], before[j] + echo[i].abs()) }
}

pub proof fn stays_in_step(before: Forecast, after: Forecast, hold: Hold, slots: Int) {
  require slots >= 0, before.is_after(hold, slots), after.follows(before, hold.model)
  claim after.is_after(hold, slots + 1)
}

spec fn Forecast.stays_within(self, tolerance: [F64], bound: [F64]) -> Bool {
  opaque

  every i in 0..min(tolerance.size, @expected.size) {
    worst = @expected[i].abs() + formulas.weigh(@reach[i], bound)
    worst.is_finite() and worst <= tolerance[i]
  }
}

proof fn judges_safety(forecast: Forecast, hold: Hold, bound: [F64], slots: Int) {
  require hold.model.is_valid(), forecast.is_after(hold, slots)
  claim forecast.stays_within(hold.model.tolerance, bound) == hold.is_safe(bound, slots)
}
