// Whole answers that README.md or the owner relies on, where several rules meet. Some of them show
// a limit that README.md lists, and not something that's wanted for its own sake.

import coast { BadMeasurement, Booking, Link, Loop }
import ./helpers/floats { expect_close }
import ./helpers/samples { learning, limited, pendulum, slow_cart, slow_tank }
import ./helpers/turns { first_booking }

fn demo_pendulum() -> Loop { Loop { ..pendulum(), max_sleep: 100 } }

test "a pendulum and a cart are booked for the last slot from which they could hold a push" {
  (model, slot, deadline) = each(
    (demo_pendulum(), 61, 69),
    (limited(demo_pendulum(), -0.5, 0.5), 20, 69),
    (limited(slow_cart(), -0.3, 0.3), 83, 142),
    (limited(slow_cart(), -0.15, 0.15), 64, 142),  // This can't hold all of its declared push.
  )

  expect first_booking(model, [0.0, 0.0]) == Booking { id: 0, slot, deadline, status: :on_time }
}

test "a busy link books a pendulum later than it wants to wake, and still marks it on time" {
  var link = Link([limited(demo_pendulum(), -0.5, 0.5)] + List.filled(40, slow_tank()))
  expect link.update(0, 1, [0.0, 0.0]).next
    == Booking { id: 0, slot: 42, deadline: 69, status: :on_time }
}

test "a busy link books a tank past its horizon, and reports it" {
  var link = Link(List.filled(10, Loop { ..slow_tank(), horizon: 2 }))
  expect link.update(0, 1, [0.0]).next
    == Booking { id: 0, slot: 11, deadline: 3, status: :at_risk(:link_busy) }
}

test "one wild reading is learned as a load" {
  var link = Link([learning(slow_tank())])
  _ = link.update(0, 1, [0.0])
  reply = link.update(0, 201, [50.0])
  expect_close(reply.surprise else [], [0.25])
  expect_close(link.disturbance_bound(0), [0.5])
  expect_close(link.load(0), [0.125])
  expect_close(reply.command, [-62.5])
  expect reply.next
    == Booking { id: 0, slot: 202, deadline: 201, status: :at_risk(:out_of_tolerance) }
}

test "a load is still learned after ten misses that aren't overdue" {
  var link = Link([learning(slow_cart())])
  _ = link.update(0, 1, [0.0, 0.0])
  for slot in 121..=130 { expect link.miss(0, slot).status == :on_time }
  expect_close(link.update(0, 131, [0.0, 0.13]).surprise else [], [0.0, 0.001])
  expect_close(link.load(0), [0.0, 0.001 * 130.0 / 330.0])
}

test "a refused measurement doesn't let the one that ends a long silence change the load" {
  var link = Link([learning(limited(slow_tank(), -0.3, 0.3))])
  _ = link.update(0, 1, [0.0])
  _ = link.update(0, 201, [0.6])
  expect_close(link.load(0), [0.0015])
  for slot in 289..=292 { _ = link.miss(0, slot) }
  expect link.update(0, 294, [F64.nan()]) fails BadMeasurement.not_finite

  reply = link.update(0, 294, [0.2745])
  expect_close(reply.surprise else [], [0.002])
  expect_close(link.disturbance_bound(0), [0.0057])
  expect_close(link.load(0), [0.0015])
  expect reply.command == [-0.3] and reply.is_cut
  expect reply.next == Booking { id: 0, slot: 466, deadline: 466, status: :on_time }
}
