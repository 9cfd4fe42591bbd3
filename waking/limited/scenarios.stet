// Judges whether limited feedback could hold a loop from the states that it may wake in. It's
// simulated in one scenario with no more pushes, and in one for each steady push that may go on.

import ./pushes
import ./saturation { Range, Simulation }
import ../situation { Situation }
import ../steady
import ../../matrix { Matrix }
import ../../model { Limit }
import ../../settling { max_doublings }

// A run from where the loop wakes isn't followed for as long as one from rest is, so a drift that's
// too slow to show from rest can't be blamed on the sleep.
const run_doublings = max_doublings - 10

// An unstable loop has a point of no return. If it woke right there, the next push would lose it
// for good. So even after `margin` times the disturbance, it mustn't go `runaway` tolerances out.
const margin = 2.0
const runaway = 10.0

internal type Scenarios { calm: Scenario, pushed: List<Scenario> }

// Limited feedback under one steady push or none, and the ranges that it has to keep the states in.
type Scenario { simulation: Simulation, ranges: List<Range> }

// Whether a command was cut in any of some runs, and whether a state left its range in any.
internal data RunSummary { has_cut: Bool = false, has_strayed: Bool = false }

internal type Verdict =
  | held       // The limits came into it, and every state still stayed in its range.
  | lost       // The limits came into it, and some state didn't.
  | never_cut  // The feedback did just what it would with no limits.

internal fn Scenarios.new(
  situation: Situation,
  limits: [Limit],
  ranges: [Range],
  steady_pushes: Matrix,
) -> Scenarios {
  spec size = situation.bound.size

  proved require situation.is_sound() and limits.size == situation.model.gain.size
  proved require ranges.size == size and matrix.is_shaped(steady_pushes, steady_pushes.size, size)
  claim result.fits(size, steady_pushes.size)

  Situation { model, now, rest, bound: _, coast: _ } = situation
  Scenarios {
    calm: Scenario { simulation: Simulation(model, limits, rest.load, rest.offset), ranges },
    pushed: steady_pushes.map(push => {
      with_allowance(pushes.feedback_under(situation, limits, push), ranges, now.expected)
    }),
  }
}

// What's asked of a loop under a steady push from `start`. One that would run away gets no
// allowance, since a slightly weaker push might still be held.
fn with_allowance(take simulation: Simulation, ranges: [Range], start: [F64]) -> Scenario {
  proved require simulation.states() == ranges.size == start.size
  claim result.fits(start.size)

  path = simulation.run(start, run_doublings)
  if not path.is_within(ranges, runaway) { return Scenario { simulation, ranges } }
  wider = List.filled_by(start.size, i => Range {
    low: -steady.allowance(-ranges[i].low, -path.spans[i].lowest),
    high: steady.allowance(ranges[i].high, path.spans[i].highest),
  })

  Scenario { simulation, ranges: wider }
}

// Runs each steady push on from where it has moved the state to, away from `center`.
internal fn Scenarios.run_pushed(edit self, center: [F64], moves: Matrix) -> RunSummary {
  proved require @fits(center.size, moves.size) and matrix.is_shaped(moves, moves.size, center.size)
  claim @fits(center.size, moves.size)

  var runs = RunSummary {}
  for k, edit scenario in @pushed {
    start = List.filled_by(center.size, i => center[i] + moves[k][i])
    scenario.run(start, 1.0, edit runs)
  }

  runs
}

// Judges the calm runs after each of some moves away from `center`, along with the pushed ones.
internal fn Scenarios.judge(
  edit self,
  center: [F64],
  moves: Matrix,
  pushed: RunSummary,
) -> Verdict {
  spec count = (old self).count()

  proved require @fits(center.size, count) and matrix.is_shaped(moves, moves.size, center.size)
  claim @fits(center.size, count)

  var within_bound = pushed, with_margin = RunSummary {}
  for move in moves {
    near = List.filled_by(center.size, i => center[i] + move[i])
    @calm.run(near, 1.0, edit within_bound)
    far = List.filled_by(center.size, i => center[i] + margin * move[i])
    @calm.run(far, runaway, edit with_margin)
    if within_bound.is_lost() or with_margin.is_lost() { return :lost }
  }

  // The runs with a margin only look for a runaway, so a cut in them says nothing of the tolerance.
  if within_bound.has_cut { :held } else { :never_cut }
}

// Adds a run to a summary. It has to stay within `slack` times each range.
fn Scenario.run(edit self, start: [F64], slack: F64, edit runs: RunSummary) {
  proved require @fits(start.size)
  claim @fits(start.size)

  path = @simulation.run(start, run_doublings)
  if path.is_cut { runs.has_cut = true }
  if not path.is_within(@ranges, slack) { runs.has_strayed = true }
}

// If nothing was cut, a state that strayed would have done so with no limits too. That's for
// unlimited.stet to judge.
fn RunSummary.is_lost(self) -> Bool { @has_cut and @has_strayed }

spec fn Scenario.fits(self, states: Int) -> Bool { @simulation.states() == @ranges.size == states }

// The number of steady pushes.
internal spec fn Scenarios.count(self) -> Int { @pushed.size }

internal spec fn Scenarios.fits(self, states: Int, count: Int) -> Bool {
  @calm.fits(states)
    and @pushed.size == count
    and every scenario in @pushed { scenario.fits(states) }
}
