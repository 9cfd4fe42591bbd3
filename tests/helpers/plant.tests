// Simulated machines that share a link. Every turn that they take is checked against its rules.

import coast { Booking, Link, Loop }
import random { Rng }
import ./physics

pub data Plant {
  link: Link,
  machines: List<Machine>,
  rng: Rng,       // For the pushes in `run_until`.
  slot: Int = 0,  // The last one that has begun.
}

// A system, and what its controller has last been told.
pub data Machine {
  model: Loop,
  state: List<F64>,
  command: List<F64>,
  booking: Booking,
  is_cut: Bool = false,
  last_turn: Int = 0,
}

// What happened over some slots. `levels` has the first machine's first state in each.
pub data Tally { turns: Int = 0, outside: Int = 0, levels: List<F64> = [] }

// Every machine starts at its set point.
pub fn Plant.new(loops: [Loop], seed: Int = 0) -> Plant {
  link = Link(loops)
  machines = List.filled_by(loops.size, id => {
    model = loops[id]
    state = model.a.map(_ => 0.0)
    Machine { model, state, command: model.gain.map(_ => 0.0), booking: link.booking(id) }
  })

  Plant { link, machines, rng: random.new(seed) }
}

// Begins a slot. A machine wakes when it was told to, without asking the link whose turn it is.
pub fn Plant.take_turn(edit self, slot: Int, is_lost: Bool = false) {
  expect @machines.count(machine => machine.booking.slot == slot) <= 1
  expect @machines.all(machine => slot - machine.last_turn <= machine.model.max_sleep)

  @slot = slot
  id = @machines.find_where(machine => machine.booking.slot == slot) else return
  edit due = @machines[id]
  due.last_turn = slot
  if is_lost {
    due.booking = @link.miss(id, slot)
  } else {
    reply = @link.update(id, slot, due.state)
    (due.command, due.is_cut, due.booking) = (reply.command, reply.is_cut, reply.next)
  }

  bookings = @machines.map(machine => machine.booking)
  expect @link.at_risk() == bookings.filter(next => next.slot > next.deadline)
}

// Runs to the end of a slot with no lost turns. Each machine is under a steady load, with a fresh
// push of up to `shake` either way in each slot.
pub fn Plant.run_until(edit self, last: Int, load: [F64], shake: [F64]) -> Tally {
  var tally = Tally {}
  while @slot < last {
    @take_turn(@slot + 1)
    tally.levels.push(@machines[0].state[0])
    for edit machine in @machines {
      if machine.last_turn == @slot { tally.turns += 1 }
      if not machine.is_within_tolerance() { tally.outside += 1 }

      var push = copy load
      for i, most in shake { push[i] += most * (2.0 * @rng.float() - 1.0) }
      machine.step(push)
    }
  }

  tally
}

// Moves on by one slot, holding the last command.
pub fn Machine.step(edit self, push: [F64]) {
  @state = physics.step(@model, @state, @command, push)
}

// `slack` is the share of its tolerance that a state may pass it by.
pub fn Machine.is_within_tolerance(self, slack: F64 = 0.0) -> Bool {
  every i, x in @state { x.abs() <= @model.tolerance[i] * (1.0 + slack) }
}
