// Loops that have stopped answering.

import coast { BadMeasurement, Booking, Link, Loop, OutOfTurn }
import ./helpers/floats { expect_close }
import ./helpers/samples { learning, slow_cart, slow_tank }
import ./helpers/turns { stay_silent }

// Misses the link's next few turns, and returns them.
fn miss_turns(edit link: Link, count: Int) -> List<Booking> {
  var turns = List<Booking>()
  for _ in 0..count {
    turn = link.next_turn()
    turns.push(turn)
    _ = link.miss(turn.id, turn.slot)
  }

  turns
}

fn slots_of(id: Int, turns: [Booking]) -> List<Int> {
  turns.filter(turn => turn.id == id).map(turn => turn.slot)
}

test "a loop that never answers is retried promptly three times, and then half as often each time" {
  var link = Link([slow_tank()])
  turns = miss_turns(edit link, 9)
  expect slots_of(0, turns) == [1, 2, 3, 4, 6, 10, 18, 34, 66]
  expect turns[1..].all(turn => turn.deadline == 0 and turn.status == :at_risk(:missed))
}

// Measures zero in slot 1, and then misses five turns.
fn gone_quiet(model: Loop) -> Link {
  var link = Link([model])
  _ = link.update(0, 1, [0.0])
  expect slots_of(0, miss_turns(edit link, 5)) == [201, 202, 203, 204, 206]
  expect link.next_turn() == Booking { id: 0, slot: 210, deadline: 201, status: :at_risk(:missed) }
  link
}

test "a loop that comes back is learned from as usual, and its next miss is retried at once" {
  var link = gone_quiet(slow_tank())
  reply = link.update(0, 210, [0.418])
  expect_close(reply.surprise else [], [0.002])
  expect_close(link.disturbance_bound(0), [0.004])
  expect_close(reply.command, [-0.418])
  expect reply.next.slot == 383 and reply.next.status == :on_time
  expect link.miss(0, 383).slot == 384
}

test "no load is learned from the measurement that ends backing off" {
  var link = gone_quiet(learning(slow_tank()))
  _ = link.update(0, 210, [0.418])
  expect link.load(0) == [0.0]
}

test "a cart that comes back at rest from a long silence is left at rest" {
  var link = Link([learning(slow_cart())])
  _ = link.update(0, 1, [0.05, 0.0])
  _ = stay_silent(edit link, 6043)
  reply = link.update(0, 6043, [0.0, 0.0])
  expect link.load(0) == [0.0, 0.0] and reply.command == [0.0]
  for i, wanted in [0.0302, 0.001] {
    expect reply.surprise is some(sizes) and sizes[i].is_near(wanted, 0.00005)
    expect link.disturbance_bound(0)[i].is_near(2.0 * wanted, 0.0001)
  }
}

test "a load is still learned after three overdue misses" {
  var link = Link([learning(slow_tank())])
  _ = link.update(0, 1, [0.0])
  expect slots_of(0, miss_turns(edit link, 3)) == [201, 202, 203]
  _ = link.update(0, 204, [0.406])
  expect_close(link.load(0), [0.002 * 203.0 / 403.0])
}

test "a load stays as it was after four overdue misses, and the next measurement learns again" {
  var link = Link([learning(slow_tank())])
  _ = link.update(0, 1, [0.0])
  _ = miss_turns(edit link, 4)
  reply = link.update(0, 206, [0.41])
  expect link.load(0) == [0.0]
  expect_close((reply.surprise else []) + link.disturbance_bound(0), [0.002, 0.004])
  expect_close(reply.command, [-0.41])
  expect reply.next.slot == 380 and reply.next.status == :on_time

  load = 0.002 * 174.0 / 374.0
  _ = link.update(0, 380, [0.0446])
  expect_close(link.load(0), [load])

  _ = miss_turns(edit link, 4)
  expect_close(link.update(0, link.next_turn().slot, [0.5]).command, [-0.5 - load / 0.01])
  expect_close(link.load(0), [load])
}

test "misses before the deadline don't count toward backing off" {
  var link = Link([slow_cart()])
  _ = link.update(0, 1, [0.0, 0.0])
  turns = miss_turns(edit link, 27)
  expect slots_of(0, turns) == List.filled_by(25, k => 121 + k) + [147, 151]
  expect turns.all(turn => turn.deadline == 142 and (turn.status is :on_time) == (turn.slot <= 142))
}

test "a retry whose slot is taken comes earlier, and the next wait is counted from there" {
  var link = Link([slow_tank(), Loop { ..slow_tank(), max_sleep: 9 }])
  expect link.miss(0, 1).slot == 3
  expect link.update(1, 2, [0.0]).next.slot == 11
  expect slots_of(0, miss_turns(edit link, 5)) == [3, 4, 5, 7, 10]
  expect link.booking(0).slot == 18 and link.booking(1).slot == 11
}

test "a retry with no open slot in its wait gets the earliest one" {
  var link = Link(List.filled(5, slow_tank()))
  expect slots_of(0, miss_turns(edit link, 35)) == [1, 6, 11, 16, 21, 26, 34]
}

test "two silent loops each have their own count of overdue misses" {
  var link = Link([slow_tank(), slow_tank()])
  turns = miss_turns(edit link, 14)
  expect slots_of(0, turns) == [1, 3, 5, 7, 9, 13, 21]
  expect slots_of(1, turns) == [2, 4, 6, 8, 10, 14, 22]
}

test "a measurement that's outside its tolerance starts the count of overdue misses afresh" {
  var link = Link([slow_tank()])
  expect slots_of(0, miss_turns(edit link, 5)) == [1, 2, 3, 4, 6]
  expect link.update(0, 10, [1.5]).next.status == :at_risk(:out_of_tolerance)
  expect slots_of(0, miss_turns(edit link, 6)) == [11, 12, 13, 14, 16, 20]
}

test "a call that's refused leaves the count of overdue misses alone" {
  var link = gone_quiet(slow_tank())
  expect link.update(0, 210, [F64.nan()]) fails BadMeasurement.not_finite
  expect link.update(0, 209, [0.0]) fails OutOfTurn { id: 0, slot: 210 }
  expect link.miss(0, 209) fails OutOfTurn { id: 0, slot: 210 }
  expect link.miss(0, 210).slot == 218
}

test "the waits between retries stop growing at the maximum or the horizon" {
  (max_sleep, horizon) = each((20, 1000), (Int.max_value(), 20))
  var link = Link([Loop { ..slow_tank(), max_sleep, horizon }])
  expect slots_of(0, miss_turns(edit link, 208))
    == [1, 2, 3, 4, 6, 10, 18, 34] + List.filled_by(200, k => 54 + 20 * k)
}
