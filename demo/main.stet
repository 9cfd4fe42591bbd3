// Runs four simulated machines over one link for a minute, in slots of 10 ms. For ten seconds in
// the middle, a storm makes every disturbance four times as strong.

import coast { Link, Loop }
import random { Rng }

const slots = 6000

data Machine {
  name: Text,
  model: Loop,
  state: List<F64>,
  command: List<F64> = [0.0],
  tally: Tally = Tally {},
}

data Tally {
  updates: List<Int> = [0, 0, 0],  // Before, during and after the storm.
  at_risk: Int = 0,
  worst: F64 = 0.0,  // The largest error, as a share of its tolerance.
}

fn machines() -> List<Machine> {
  tank = Loop {
    a: [[1.0]],
    b: [[0.01]],
    gain: [[1.0]],
    tolerance: [1.0],
    disturbance: [0.004],
    max_sleep: 200,
  }

  oven = Loop { ..tank, a: [[0.999]], gain: [[0.5]], tolerance: [2.0], max_sleep: 300 }

  // These two have a position and a speed, which is free. The pendulum falls if it's left alone.
  cart = Loop {
    a: [[1.0, 0.01], [0.0, 1.0]],
    b: [[0.00005], [0.01]],
    gain: [[2.0, 2.5]],
    tolerance: [0.2, F64.infinity()],
    disturbance: [0.0, 0.002],
    max_sleep: 300,
  }

  pendulum = Loop {
    a: [[1.0005, 0.01], [0.1, 1.0005]],
    b: [[0.00005], [0.01]],
    gain: [[20.0, 6.0]],
    tolerance: [0.1, F64.infinity()],
    disturbance: [0.0, 0.003],
    max_sleep: 100,
  }

  [
    Machine { name: "pendulum", model: pendulum, state: [0.02, 0.0] },
    Machine { name: "cart", model: cart, state: [0.1, 0.0] },
    Machine { name: "tank", model: tank, state: [0.5] },
    Machine { name: "oven", model: oven, state: [-1.0] },
  ]
}

// Moves the machine on by one slot. Its disturbance is a steady load with noise on top.
fn Machine.run(edit self, edit rng: Rng, strength: F64) {
  var next = List<F64>()
  for i, row in @model.a {
    var x = @model.b[i][0] * @command[0] + strength * @model.disturbance[i] * (rng.float() - 0.25)
    for j, weight in row { x += weight * @state[j] }
    next.push(x)
    @tally.worst = max(@tally.worst, x.abs() / @model.tolerance[i])
  }

  @state = next
}

fn main() {
  var plant = machines(), rng = random.new(1)
  var link = Link(plant.map(machine => machine.model))
  for slot in 1..=slots {
    phase = if slot <= 2500 { 0 } else if slot <= 3500 { 1 } else { 2 }

    turn = link.next_turn()
    if turn.slot == slot {
      edit machine = plant[turn.id]
      reply = link.update(turn.id, slot, machine.state)
      machine.command = reply.command
      machine.tally.updates[phase] += 1
      if reply.next.status is :at_risk(_) { machine.tally.at_risk += 1 }
    }

    for edit machine in plant {
      machine.run(edit rng, if phase == 1 { 4.0 } else { 1.0 })
    }
  }

  report(plant)
}

fn report(plant: [Machine]) {
  Console.print("           updates a second")
  Console.print("            calm   storm   after   at risk   worst error")
  for machine in plant {
    var line = machine.name.pad_end(8)
    for phase, seconds in [25.0, 10.0, 25.0] {
      line.add((F64(machine.tally.updates[phase]) / seconds).to_fixed(1).pad_start(8))
    }

    line.add("{machine.tally.at_risk}".pad_start(10))
    Console.print("{line}{(100.0 * machine.tally.worst).to_fixed(0).pad_start(13)}%")
  }

  used = plant.sum(machine => machine.tally.updates.sum())
  Console.print("The loops used {used} of the link's {slots} slots.")
}
