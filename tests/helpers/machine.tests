// A simulated machine that's alone on its link.

import coast { Link, Loop, Reply }
import random { Rng }
import ./physics

pub data Machine {
  model: Loop,
  link: Link,
  rng: Rng,
  state: List<F64>,
  slot: Int = 0,         // The last one that has been run.
  reply: Reply? = none,  // The latest.
}

// What happened over some slots. `levels` has the first state in each.
pub data Tally { turns: Int = 0, outside: Int = 0, levels: List<F64> = [] }

pub fn Machine.new(model: Loop, seed: Int = 0) -> Machine {
  Machine { model, link: Link([model]), rng: random.new(seed), state: model.a.map(_ => 0.0) }
}

// Runs to the end of a slot under a steady load, with a fresh push of up to `shake` either way in
// each slot.
pub fn Machine.run_until(edit self, last: Int, load: [F64], shake: [F64]) -> Tally {
  var tally = Tally {}
  while @slot < last {
    @slot += 1
    if @link.next_turn().slot == @slot {
      @reply = @link.update(0, @slot, @state)
      tally.turns += 1
    }

    tally.levels.push(@state[0])
    if any i, x in @state { not x.abs() <= @model.tolerance[i] } { tally.outside += 1 }

    var push = copy load
    for i, most in shake { push[i] += most * (2.0 * @rng.float() - 1.0) }
    @state = physics.step(@model, @state, @reply?.command else [], push)
  }

  tally
}
