// What the user says about a feedback loop, and the command that follows from it.

import ./formulas
import ./matrix { Matrix }
import ./settling

// A feedback loop with n states and m commands. Time is counted in slots, and each state is
// measured from its set point, so the state is also the error. In one slot, the state x becomes
//
//     a x + b u + load + w
//
// where u is the command that's being held, and w is an unknown disturbance. The load is steady,
// and is taken to be zero unless the loop has a learning time.
pub data Loop {
  a: Matrix,               // n rows of n
  b: Matrix,               // n rows of m
  gain: Matrix,            // m rows of n. The command is minus the gain times the measured state.
  tolerance: List<F64>,    // How far each state may be from zero. Infinity leaves a state free.
  disturbance: List<F64>,  // A first guess at how far w can move each state in one slot.
  max_sleep: Int,          // The most slots from one of the loop's turns to the next.

  // The bound never fades below this. Set it if you know of a disturbance that's rare but sudden.
  least_disturbance: List<F64>? = none,
  headroom: F64 = 2.0,  // After a surprise, the bound is at least this many times the surprise.
  memory: F64 = 0.95,   // The share of the bound that's kept at each measurement. 1 never forgets.

  // The most slots that an update predicts, which limits its work. No deadline is further off,
  // even if the max_sleep is longer.
  horizon: Int = 1_000_000,

  limits: List<Limit>? = none,  // What the actuator can do, with a range for each command.

  // Set this to learn a steady load on each state, and cancel it. It's about how many slots the
  // load is averaged over.
  learning_time: Int? = none,
}

// The range that a command is cut to. A side that's left out is unlimited.
pub data Limit { least: F64 = -F64.infinity(), greatest: F64 = F64.infinity() }

// The field of a Loop that's wrong.
pub table Flaw      | needs: Str {
  a                 | "must be a square matrix of finite numbers, with at least one row"
  b                 | "must have a row of finite numbers for each state, with a column for each command"
  gain              | "must have a row of finite numbers for each command, with a column for each state"
  tolerance         | "must have a positive number for each state"
  disturbance       | "must have a finite number, zero or more, for each state"
  max_sleep         | "must be at least 1"
  least_disturbance | "must have a number for each state, from zero up to its disturbance"
  headroom          | "must be a finite number, 1 or more"
  memory            | "must be from 0 to 1"
  horizon           | "must be at least 1"
  limits            | "must have a range of numbers for each command, with a finite one in it"
  learning_time     | "must be at least 1, and needs feedback that settles every state at zero"
}

pub fn Loop.flaw(self) -> Flaw? {
  claim (result is none) == @is_valid()
  claim if result is some(field) { not @is_right(field) }

  states = @a.size
  if states == 0 or not is_matrix(@a, states, states) { return :a }
  commands = @b.first()?.size else 0
  if commands == 0 or not is_matrix(@b, states, commands) { return :b }
  if not is_matrix(@gain, commands, states) { return :gain }
  if @tolerance.size != states or not @tolerance.all(x => x > 0.0) { return :tolerance }
  if not is_bound(@disturbance, states) { return :disturbance }
  if @max_sleep < 1 { return :max_sleep }
  if @least_disturbance is some(least) and not is_floor(least, @disturbance) {
    return :least_disturbance
  }

  if not (@headroom.is_finite() and @headroom >= 1.0) { return :headroom }
  if not 0.0 <= @memory <= 1.0 { return :memory }
  if @horizon < 1 { return :horizon }
  if @limits is some(limits) and not are_limits(limits, commands) { return :limits }
  if @learning_time is some(time) and (time < 1 or settling.rests(self) is none) {
    return :learning_time
  }

  none
}

fn is_matrix(rows: Matrix, height: Size, width: Size) -> Bool {
  matrix.has_shape(rows, height, width) and matrix.is_finite(rows)
}

fn is_bound(bound: [F64], states: Size) -> Bool {
  bound.size == states and bound.all(x => x.is_finite() and x >= 0.0)
}

fn is_floor(least: [F64], bound: [F64]) -> Bool {
  if not is_bound(least, bound.size) { return false }
  for i, x in least {
    if x > bound[i] { return false }
  }

  true
}

fn are_limits(limits: [Limit], commands: Size) -> Bool {
  limits.size == commands and limits.all(limit => {
    limit.least <= limit.greatest and (limit.least.is_finite() or limit.least != limit.greatest)
  })
}

// Minus the gain times the state, cut to the limits. A link's command also allows for the load.
pub fn Loop.command(self, state: [F64]) -> List<F64> {
  require @gain.all(row => row.size == state.size)
  require if @limits is some(limits) { limits.size == @gain.size }
  claim identical(result, formulas.cut(self, formulas.feedback(self, state)))

  var command = feedback(self, state)
  _ = cut(self, edit command)
  command
}

// This isn't a method, so that the package's users can't get a command that hasn't been cut.
pub fn feedback(model: Loop, state: [F64]) -> List<F64> {
  proved require model.gain.all(row => row.size == state.size)
  claim identical(result, formulas.feedback(model, state))

  // Subtracting from zero keeps a zero command from being sent as -0.
  model.gain.map(row => 0.0 - matrix.dot(row, state))
}

// Cuts each command to its range, and returns whether any was outside it.
pub fn cut(model: Loop, edit command: List<F64>) -> Bool {
  proved require if model.limits is some(limits) { limits.size == command.size }
  claim identical(command, formulas.cut(model, old command))
  claim if formulas.are_finite(old command) and model.is_valid() {
    result == not formulas.is_within_limits(model, old command)
  }

  limits = model.limits else return false
  is_cut = any i, limit in limits { end_passed(limit, command[i]) is not none }
  command = List.filled_by(command.size, i => end_passed(limits[i], command[i]) else command[i])
  is_cut
}

// The end of the range that a command is beyond, if there is one.
pub fn end_passed(limit: Limit, command: F64) -> F64? {
  if command < limit.least { return limit.least }
  if command > limit.greatest { limit.greatest } else { none }
}

pub spec fn Loop.is_valid(self) -> Bool {
  @is_right(:a)
    and @is_right(:b)
    and @is_right(:gain)
    and @is_right(:tolerance)
    and @is_right(:disturbance)
    and @is_right(:max_sleep)
    and @is_right(:least_disturbance)
    and @is_right(:headroom)
    and @is_right(:memory)
    and @is_right(:horizon)
    and @is_right(:limits)
    and @is_right(:learning_time)
}

// This alone is judged by the code's own answer, which is only tested.
spec fn Loop.has_settling_feedback(self) -> Bool {
  @has_dynamics() and settling.rests(self) is not none
}

pub spec fn Loop.has_dynamics(self) -> Bool {
  @a.size > 0
    and @gain.size > 0
    and matrix.is_shaped(@a, @a.size, @a.size)
    and matrix.is_shaped(@b, @a.size, @gain.size)
    and matrix.is_shaped(@gain, @gain.size, @a.size)
}

// Whether a field has what its row in Flaw says that it needs.
pub spec fn Loop.is_right(self, field: Flaw) -> Bool {
  states = @a.size
  commands = if @b.is_empty() { 0 } else { @b[0].size }
  match field {
    :a => states > 0 and is_grid(@a, states, states)
    :b => commands > 0 and is_grid(@b, states, commands)
    :gain => is_grid(@gain, commands, states)
    :tolerance => @tolerance.size == states and every x in @tolerance { x > 0.0 }
    :disturbance => @disturbance.size == states
      and every x in @disturbance { x.is_finite() and x >= 0.0 }
    :max_sleep => @max_sleep >= 1
    :least_disturbance => if @least_disturbance is some(least) {
      least.size == @disturbance.size
        and every i, x in least { x.is_finite() and 0.0 <= x <= @disturbance[i] }
    }
    :headroom => @headroom.is_finite() and @headroom >= 1.0
    :memory => 0.0 <= @memory <= 1.0
    :horizon => @horizon >= 1
    :limits => if @limits is some(limits) {
      limits.size == commands and every limit in limits {
        limit.least <= limit.greatest
          and limit.least < F64.infinity()
          and limit.greatest > -F64.infinity()
      }
    }
    :learning_time => if @learning_time is some(time) { time >= 1 and @has_settling_feedback() }
  }
}

spec fn is_grid(rows: Matrix, height: Int, width: Int) -> Bool {
  rows.size == height and every row in rows { row.size == width and formulas.are_finite(row) }
}

// Whether the loop is valid, and these have a number for each of its states and commands.
pub spec fn Loop.fits(self, state: [F64], command: [F64], load: [F64]) -> Bool {
  @is_valid() and state.size == load.size == @a.size and command.size == @gain.size
}
