// Compares a Link's replies with a plain version of what README.md says about each loop. The plain
// version runs the simulated system, and shares no code with the package.

import coast { Link, Loop }
import random { Rng }
import ./helpers/draws
import ./helpers/floats { expect_close }
import ./helpers/physics
import ./helpers/plain_offset

// A loop as of its last measurement, whose slot is 0 if it has had none.
data Plain {
  model: Loop,
  bound: List<F64>,
  load: List<F64>,
  slot: Int = 0,
  state: List<F64> = [],
  command: List<F64> = [],
  is_cut: Bool = false,
  overdue_misses: Int = 0,
}

// Item k is the state k slots after the last measurement, if nothing but the load disturbs it.
fn Plain.path(self, slots: Int) -> List<List<F64>> {
  var path: List<List<F64>> = [@state]
  for k in 0..slots { path.push(physics.step(@model, path[k], @command, @load)) }

  path
}

fn Plain.surprise(self, slot: Int, state: [F64]) -> List<F64> {
  slept = slot - @slot
  expected = @path(slept)[slept]
  List.filled_by(state.size, i => {
    reach = physics.response(@model, i, slept - 1).sum(later => later[i].abs())
    (state[i] - expected[i]).abs() / reach
  })
}

fn Plain.measure(edit self, slot: Int, state: [F64]) -> List<F64>? {
  surprise = if @slot == 0 { none } else { @surprise(slot, state) }
  if surprise is some(sizes) {
    slept = slot - @slot
    expected = @path(slept)[slept]
    for i, size in sizes {
      @bound[i] = max(@model.headroom * size, @model.memory * @bound[i])
      if @model.least_disturbance is some(floors) { @bound[i] = max(@bound[i], floors[i]) }
      if @overdue_misses < 4 and @model.learning_time is some(time) {
        @load[i] += (state[i] - expected[i]).sign() * size * F64(slept) / F64(slept + time)
      }
    }
  }

  @slot = slot
  @overdue_misses = 0
  @state = state
  @command = plain_offset.best_offset(@model, @load)
  for k, row in @model.gain {
    for i, x in state { @command[k] -= row[i] * x }
  }

  wanted = copy @command
  for k, limit in @model.limits else [] {
    @command[k] = wanted[k].clamp(limit.least, limit.greatest)
  }

  @is_cut = @command != wanted
  surprise
}

fn Plain.deadline(self) -> Int {
  responses = List.filled_by(@state.size, j => physics.response(@model, j, @model.max_sleep))
  var spread = @state.map(_ => 0.0)
  for slept, expected in @path(@model.max_sleep) {
    for i, x in expected {
      if x.abs() + spread[i] > @model.tolerance[i] { return @slot + max(slept - 1, 0) }
      for j, response in responses { spread[i] += response[slept][i].abs() * @bound[j] }
    }
  }

  @slot + @model.max_sleep
}

// Returns the slot of the retry, on a link where every slot that isn't booked is open.
fn Plain.miss(edit self, slot: Int, deadline: Int, booked: [Int]) -> Int {
  if @slot == 0 or slot >= deadline {
    @overdue_misses += 1
    var wait = 1
    for _ in 4..=@overdue_misses { wait = min(2 * wait, @model.max_sleep) }
    for open in reverse slot + 1..slot + wait + 1 {
      if @overdue_misses >= 4 and not booked.has(open) { return open }
    }
  }

  var earliest = slot + 1
  while booked.has(earliest) { earliest += 1 }
  earliest
}

// Some of the loops are calm enough to sleep for a long time.
fn random_loops(edit rng: Rng) -> List<Loop> {
  var loops = List<Loop>()
  for _ in 0..1 + rng.below(3) {
    var model = draws.random_loop(edit rng, 6, 3 + rng.below(60))
    if rng.chance(0.5) {
      model.tolerance = model.tolerance.map(limit => 1000.0 * limit)
    }

    model = draws.with_random_limits(edit rng, model)
    model = draws.with_random_learning_time(edit rng, model)
    loops.push(draws.with_random_bound_settings(edit rng, model))
  }

  loops
}

test "commands, surprises, bounds, loads, deadlines and retries match the plain version" (
  seed: u32,
) {
  var rng = random.new(seed)
  loops = random_loops(edit rng)
  var plains =
    loops.map(model => Plain { model, bound: model.disturbance, load: model.a.map(_ => 0.0) })
  var link = Link(loops), silent_until = 0
  for _ in 0..120 {
    turn = link.next_turn()
    edit plain = plains[turn.id]
    if rng.chance(0.02) { silent_until = turn.slot + rng.below(80) }
    if turn.slot < silent_until {
      booked = List.filled_by(loops.size, id => link.booking(id).slot)
      retry = link.miss(turn.id, turn.slot)
      expect retry.deadline == turn.deadline
      expect retry.slot == plain.miss(turn.slot, turn.deadline, booked)
      continue
    }

    state = draws.numbers(edit rng, plain.model.a.size, -1.0, 1.0)
    reply = link.update(turn.id, turn.slot, state)
    surprise = plain.measure(turn.slot, state)
    expect_close(reply.command, plain.command)
    expect reply.is_cut == plain.is_cut
    expect_close(reply.surprise else [], surprise else [])
    expect_close(link.disturbance_bound(turn.id), plain.bound)
    expect_close(link.load(turn.id), plain.load)
    expect reply.next.deadline == plain.deadline()
  }
}
