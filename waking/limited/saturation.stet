// Simulates feedback in every slot, with each command cut to its limits.
//
// A weak actuator can take millions of slots to bring a state back. But while the same commands
// stay at the same limits, the system is linear, and a power of one matrix leaps over many slots.
// So the leaps grow with the time that has passed, and shrink again to find where a limit is met or
// left.

import ../../matrix { Matrix }
import ../../model { Limit, Loop, end_passed }

// With this many leaps of each length, a leap is about a tenth of the time that has passed.
const leaps_per_length = 8

// A run ends here if its commands keep going on and off their limits.
const max_leaps = 2000

// There can be three phases for each command, multiplied together, so only this many are kept.
const max_phases = 256

// Each state here has a 1 on its end, so that a matrix can add the load and the offset.
pub type Simulation {
  unforced: Matrix,  // What a slot does to the state if the command is zero.
  b: Matrix,
  wants: Matrix,  // The commands before they're cut.
  limits: List<Limit>,
  phases: List<Phase> = [],  // Those that have been met lately.
}
  claim @unforced.size > 0 and matrix.is_shaped(@unforced, @unforced.size, @unforced.size)
  claim @limits.size > 0 and matrix.is_shaped(@b, @unforced.size, @limits.size)
  claim matrix.is_shaped(@wants, @limits.size, @unforced.size)
  claim every phase in @phases {
    phase.stuck.size == @limits.size and phase.fits(@unforced.size)
  }

type Phase {
  stuck: List<F64?>,    // The limit that each command is at, if any.
  leaps: List<Matrix>,  // Item k is what 2^k slots do to the state.
}

// Where each state went in a run. Overflow can make a state NaN, and that's left out.
pub data Path { spans: List<Span>, is_cut: Bool = false }

pub data Span { lowest: F64, highest: F64, last: F64 }

// The values that a state has to stay between.
pub data Range { low: F64, high: F64 }

pub fn Simulation.new(model: Loop, limits: [Limit], load: [F64], offset: [F64]) -> Simulation {
  proved require model.has_dynamics() and load.size == model.a.size
  proved require limits.size == offset.size == model.gain.size
  claim result.states() == load.size

  (states, commands) = (load.size, offset.size)
  Simulation {
    unforced: List.filled_by(states + 1, i => List.filled_by(states + 1, j => {
      if i == states {
        return if j == states { 1.0 } else { 0.0 }
      }

      if j == states { load[i] } else { model.a[i][j] }
    })),
    b: List.filled_by(states + 1, i => List.filled_by(commands, k => if i == states {
      0.0
    } else {
      model.b[i][k]
    })),
    wants: List.filled_by(commands, k => List.filled_by(states + 1, j => if j == states {
      offset[k]
    } else {
      -model.gain[k][j]
    })),
    limits,
  }
}

// Runs from a state until it stops changing, or the leaps would be 2^doublings slots long.
pub fn Simulation.run(edit self, start: [F64], doublings: Size) -> Path {
  proved require start.size == @states()
  claim @states() == (old self).states() and result.spans.size == start.size

  var path = Path { spans: start.map(x => Span { lowest: x, highest: x, last: x }) }
  var state = start + [1.0], next = List<F64>(), level: Size = 0, streak = 0
  var phase = @find_phase(state)
  for _ in 0..max_leaps {
    if level >= doublings { break }
    if @phases[phase].stuck.any(limit => limit is not none) { path.is_cut = true }
    @phases[phase].leap(level, state, edit next)
    if next == state { break }

    if not @is_in(@phases[phase], next) {
      streak = 0
      if level > 0 {
        level -= 1
        continue
      }

      phase = @find_phase(next)
    }

    swap(edit state, edit next)
    for i, edit span in path.spans { span.reach(state[i]) }
    streak += 1
    if streak >= leaps_per_length { (level, streak) = (level + 1, 0) }
  }

  path
}

fn Simulation.is_in(self, phase: Phase, state: [F64]) -> Bool {
  proved require state.size == @unforced.size and phase.stuck.size == @limits.size

  every k, limit in @limits {
    end_passed(limit, matrix.dot(@wants[k], state)) == phase.stuck[k]
  }
}

// Returns the place in `phases` of the one that a state is in, and adds it if it's new.
fn Simulation.find_phase(edit self, state: [F64]) -> Size {
  proved require state.size == @unforced.size
  claim result < @phases.size and @unforced.size == (old @unforced).size

  stuck = List.filled_by(@limits.size, k => end_passed(@limits[k], matrix.dot(@wants[k], state)))
  if @phases.find_where(phase => phase.stuck == stuck) is some(known) { return known }
  if @phases.size >= max_phases { @phases.clear() }

  commands = List.filled_by(stuck.size, k => List.filled_by(state.size, j => {
    limit = stuck[k] else return @wants[k][j]
    if j == state.size - 1 { limit } else { 0.0 }
  }))

  @phases.push(Phase { stuck, leaps: [matrix.sum(@unforced, matrix.product(@b, commands))] })
  @phases.size - 1
}

// Sets `next` to the state 2^level slots on, if this phase lasts that long.
fn Phase.leap(edit self, level: Size, state: [F64], edit next: List<F64>) {
  proved require state.size > 0 and @fits(state.size)
  claim @fits(state.size) and @stuck.size == (old @stuck).size and next.size == state.size

  for known in @leaps.size - 1..level { @leaps.push(matrix.product(@leaps[known], @leaps[known])) }

  next.clear()
  for row in @leaps[level] { next.push(matrix.dot(row, state)) }
}

// Whether each state stayed within `slack` times its range.
pub fn Path.is_within(self, ranges: [Range], slack: F64) -> Bool {
  proved require ranges.size == @spans.size

  every i, span in @spans {
    not (span.lowest < slack * ranges[i].low or span.highest > slack * ranges[i].high)
  }
}

fn Span.reach(edit self, x: F64) {
  if x < @lowest { @lowest = x }
  if x > @highest { @highest = x }
  if not x.is_nan() { @last = x }
}

pub spec fn Simulation.states(self) -> Int { @unforced.size - 1 }

spec fn Phase.fits(self, size: Int) -> Bool {
  @leaps.size > 0 and every leap in @leaps { matrix.is_shaped(leap, size, size) }
}
