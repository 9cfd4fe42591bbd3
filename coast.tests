import random
import ./tests/helpers/samples { cart, mixer, tank }
import ./tests/helpers/turns { stay_silent }

test "an update returns the command, and books the last slot that's safe" {
  var link = Link([tank(), cart()])
  expect link.next_turn() == Booking { id: 0, slot: 1, deadline: 0, status: :at_risk(:unmeasured) }

  next = Booking { id: 0, slot: 13, deadline: 13, status: :on_time }
  expect link.update(0, 1, [4.0]) == Reply { command: [-0.5], next, surprise: none }

  // The cart could coast for five slots, but after three it might be going too fast to stop.
  expect link.update(1, 2, [0.0, 0.0]).next
    == Booking { id: 1, slot: 5, deadline: 7, status: :on_time }
  expect link.next_turn().id == 1 and link.at_risk().is_empty()
}

test "a loop with two commands gets each in its place, and is forecast under both" {
  var link = Link([mixer()])
  reply = link.update(0, 1, [8.0, -4.0, 8.0])
  expect reply.command == [-0.5, 0.75]

  // The levels move by -0.5, 1.5 and -0.25 a slot. The second could pass 128 after 52 slots.
  expect reply.next == Booking { id: 0, slot: 53, deadline: 53, status: :on_time }

  // They should be at -18, 74 and -5 by then.
  expect link.update(0, 53, [34.0, 61.0, -5.0]).surprise == [1.0, 0.25, 0.0]
  expect link.disturbance_bound(0) == [2.0, 0.95, 1.9]
}

test "a loop whose deadline is taken wakes earlier" {
  var link = Link([tank(), tank(max_sleep: 15)])
  expect link.update(0, 1, [0.0]).next.slot == 17
  expect link.update(1, 2, [0.0]).next
    == Booking { id: 1, slot: 16, deadline: 17, status: :on_time }
}

test "a loop that can't be fitted in is reported, until it's on time again" {
  var link = Link([Loop { ..tank(), disturbance: [6.0] }, tank()])
  late = Booking { id: 0, slot: 3, deadline: 2, status: :at_risk(:link_busy) }
  expect link.update(0, 1, [0.0]).next == late
  _ = link.update(1, 2, [0.0])
  expect link.at_risk() == [late]
  expect link.update(0, 3, [0.0]).next.status == :on_time
  expect link.at_risk().is_empty()
}

test "a loop that no slot would save still gets a command, and the next slot" {
  var link = Link([Loop { ..tank(), disturbance: [2.0] }])
  (level, risk) = each((8.0, Risk.cannot_coast), (16.0, Risk.out_of_tolerance))
  reply = link.update(0, 1, [level])
  expect reply.command == [-level / 8.0]
  expect reply.next == Booking { id: 0, slot: 2, deadline: 1, status: :at_risk(risk) }
}

test "a surprise shortens the sleep that's booked in the same reply" {
  var link = Link([tank()])
  expect link.update(0, 1, [0.0]).next.slot == 17
  expect link.update(0, 17, [16.0]).surprise == [1.0]
  expect link.disturbance_bound(0) == [2.0]
  expect link.update(0, 18, [0.0]).next.status == :at_risk(:cannot_coast)
}

// A level, and a free state that has nothing to do with it and doubles in every slot.
fn tank_and_runaway() -> Loop {
  Loop {
    a: [[1.0, 0.0], [0.0, 2.0]],
    b: [[1.0], [0.0]],
    gain: [[0.125, 0.0]],
    tolerance: [8.0, F64.infinity()],
    disturbance: [0.001, 0.001],
    max_sleep: 5000,
  }
}

test "a free state that grows without limit doesn't hide another state's surprise" {
  var link = Link([tank_and_runaway()])
  expect link.update(0, 1, [0.0, 0.0]).next.slot == 1024
  expect link.update(0, 1024, [1023.0, 0.0]).surprise == [1.0, 0.0]
  expect link.disturbance_bound(0)[0] == 2.0
}

test "a missed turn doesn't hide a surprise, though another state's forecast overflows" {
  var link = Link([tank_and_runaway()])
  _ = link.update(0, 1, [0.0, 0.0])
  slot = each(1025, 2049)
  _ = stay_silent(edit link, slot)
  reply = link.update(0, slot, [F64(slot - 1), 0.0])
  expect reply.surprise is some(sizes) and sizes[0] == 1.0 and sizes[1].is_nan()
  expect link.disturbance_bound(0) == [2.0, 0.001]
}

test "a turn can't be taken early, late, twice or by another loop" {
  var link = Link([tank(), tank()])
  _ = link.update(0, 1, [0.0])
  (id, slot) = each((0, 1), (0, 2), (0, 17), (1, 1), (1, 3), (2, 2), (-1, 2))
  expect link.update(id, slot, [0.0]) fails OutOfTurn { id: 1, slot: 2 }
  expect link.update(1, 2, [0.0]).next.slot == 18
}

test "a bad measurement doesn't use up the turn" {
  var link = Link([tank()])
  expect link.update(0, 1, [F64.nan()]) fails BadMeasurement.not_finite
  expect link.update(0, 1, [0.0]).next.slot == 17
}

test "a bad setup is refused" {
  expect Link([]) fails :no_loops
  expect Link([tank(), tank(max_sleep: 0)]) fails :bad_loop(1, :max_sleep)
  expect Link([tank(max_sleep: 1), tank()]) fails :too_crowded
  expect "{BadSetup.bad_loop(1, :max_sleep)}" == "loop 1: max_sleep must be at least 1"
}

test "a refusal says what was wrong" {
  expect "{BadSetup.no_loops}" == "a link needs at least one loop"
  expect "{BadSetup.too_crowded}".contains("max_sleep")
  expect "{OutOfTurn { id: 1, slot: 2 }}" == "the next turn is loop 1's, in slot 2"
  expect "{BadMeasurement.not_finite}" == "the measurement has a number that isn't finite"
}

test "a missed turn is retried at once, and is at risk once its deadline has gone" {
  var link = Link([tank(), tank(max_sleep: 15)])
  _ = link.update(0, 1, [0.0])
  _ = link.update(1, 2, [0.0])
  expect link.miss(1, 16) == Booking { id: 1, slot: 18, deadline: 17, status: :at_risk(:missed) }
  expect link.miss(1, 16) fails OutOfTurn { id: 0, slot: 17 }
}

test "a missed turn is retried at once, even if its deadline is further off" {
  var link = Link([cart()])
  expect link.update(0, 1, [0.0, 0.0]).next
    == Booking { id: 0, slot: 4, deadline: 6, status: :on_time }
  expect link.miss(0, 4) == Booking { id: 0, slot: 5, deadline: 6, status: :on_time }
  expect link.miss(0, 5) == Booking { id: 0, slot: 6, deadline: 6, status: :on_time }
  expect link.miss(0, 6) == Booking { id: 0, slot: 7, deadline: 6, status: :at_risk(:missed) }
}

test "a first turn that's missed is retried, and is at risk" {
  var link = Link([tank(), tank()])
  expect link.miss(0, 1) == Booking { id: 0, slot: 3, deadline: 0, status: :at_risk(:missed) }
}

test "a surprise is spread over the whole time since the last measurement" {
  var link = Link([tank()])
  _ = link.update(0, 1, [0.0])
  for slot in 17..21 { _ = link.miss(0, slot) }
  expect link.update(0, 22, [5.25]).surprise == [0.25]
}

test "a fast loop can share the link with more slow ones than its maximum has slots" {
  var link = Link([tank(max_sleep: 3)] + List.filled(20, tank())), last_turn = 0
  for _ in 0..500 {
    turn = link.next_turn()
    _ = link.update(turn.id, turn.slot, [0.0])
    expect turn.slot - last_turn <= 3
    if turn.id == 0 { last_turn = turn.slot }
  }
}

test "loops that need just under half the slots are accepted, however many there are" (seed: u32) {
  var rng = random.new(seed), loops = List<Loop>(), needed = 0.0
  longest = 3 + rng.below(400)
  for _ in 0..400 {
    max_sleep = rng.between(2, if rng.chance(0.1) { min(longest, 12) } else { longest })
    if needed + 1.0 / F64(max_sleep) > 0.5 { continue }
    needed += 1.0 / F64(max_sleep)
    loops.push(tank(max_sleep))
  }

  expect Link(loops) succeeds
}

test "the largest maximum is no trouble for a loop that has to wake sooner" {
  var link = Link([tank(max_sleep: Int.max_value()), tank(max_sleep: each(2, 100))])
  expect link.update(0, 1, [0.0]).next.deadline == 17
}

test "a loop with the largest maximum that would never have to wake is booked for its horizon" {
  var link = Link([Loop { ..tank(max_sleep: Int.max_value()), a: [[0.5]] }])
  expect link.update(0, 1, [0.0]).next
    == Booking { id: 0, slot: 1_000_001, deadline: 1_000_001, status: :on_time }
}

test "a calm loop wakes at its horizon or its maximum, whichever comes first" {
  (horizon, slot) = each((7, 8), (Int.max_value(), 101))
  var link = Link([Loop { ..tank(), disturbance: [0.0], horizon }])
  expect link.update(0, 1, [0.0]).next.slot == slot
}

test "a model and measurements with any numbers at all are refused or booked" (
  n: [F64; 10],
  measured: List<(F64, F64)>,
) {
  model = Loop {
    a: [[n[0], n[1]], [n[2], n[3]]],
    b: [[n[4]], [n[5]]],
    gain: [[n[6], n[7]]],
    tolerance: [n[8].abs(), F64.infinity()],
    disturbance: [0.0, n[9].abs()],
    max_sleep: 20,
  }

  var link = Link([model]) catch :bad_loop(_, _) { return }
  for (x, y) in measured {
    slot = link.next_turn().slot
    reply = link.update(0, slot, [x, y]) catch BadMeasurement(_) { continue }
    expect reply.command[0].is_finite() and slot < reply.next.slot <= slot + 20
    expect x.abs() <= n[8].abs() or reply.next.status == :at_risk(:out_of_tolerance)
    expect link.disturbance_bound(0).all(bound => bound.is_finite() and bound >= 0.0)
  }
}

test "a loop with any limits and learning time is refused or booked" (
  n: [F64; 6],
  time: Int?,
  measured: List<(F64, F64)>,
) {
  (least, greatest) = (min(n[0], n[1]), max(n[0], n[1]))
  model = Loop {
    ..cart(),
    b: [[0.5 * n[2]], [n[2]]],
    gain: [[0.0625 / n[2], 0.25 / n[2]]],
    tolerance: [n[3].abs(), n[4].abs()],
    disturbance: [0.0, n[5].abs()],
    max_sleep: 20,
    limits: [Limit { least, greatest }],
    learning_time: time,
  }

  var link = Link([model]) catch :bad_loop(_, _) { return }
  for (x, y) in measured {
    slot = link.next_turn().slot
    reply = link.update(0, slot, [x, y]) catch BadMeasurement(_) { continue }
    expect reply.command[0].is_finite() and least <= reply.command[0] <= greatest
    expect slot < reply.next.slot <= slot + 20 and link.load(0).all(load => load.is_finite())
  }
}
