fn timetable(max_sleeps: [Int]) -> Timetable {
  Timetable.new(max_sleeps) else panic("these maximums can be kept")
}

test "loops take their first turns in order" {
  made = timetable([9, 9, 9])
  expect made.slots == [1, 2, 3] and made.due() == 0
}

test "each first turn is the earliest that's open, with or without lanes" {
  made = timetable(List.filled(40, 200) + [each(3, 200)])
  for id, first in made.slots {
    for slot in 1..first { expect not is_open(made.slots, made.lanes, id, slot) }
  }
}

test "a loop gets the latest free slot by its deadline" {
  var shared = timetable([9, 9, 9])
  expect shared.book(0, 8) == 8
  expect shared.book(1, 8) == 7
  expect shared.book(2, 8) == 6
  expect shared.due() == 2
}

test "a loop that can't be fitted in gets the earliest free slot" {
  var shared = timetable([9, 9, 9])
  expect shared.book(0, 3) == 4
  expect shared.book(1, 0) == 5
}

test "maximums that can't all be kept are refused" { expect Timetable.new([2, 2, 2]) is none }

// Takes turns with the given waits, and checks the rules against the whole history of the link.
fn expect_rules_hold(max_sleeps: [Int], waits: [u8]) {
  var shared = timetable(max_sleeps), used = Set<Int>(), last = List.filled(max_sleeps.size, 0)
  for wait in waits {
    id = shared.due()
    now = shared.slots[id]
    expect not used.has(now) and 0 < now - last[id] <= max_sleeps[id]
    used.add(now)
    last[id] = now
    _ = shared.book(id, now + min(Int(wait), max_sleeps[id]))
  }

  for id, slot in shared.slots { expect slot - last[id] <= max_sleeps[id] }
}

test "a full link keeps every maximum" (count: u8, waits: List<u8>) {
  loops = 1 + Int(count) % 8
  expect_rules_hold(List.filled(loops, loops), waits)
}

test "slow loops can't crowd out a fast loop's maximum" {
  var max_sleeps = List.filled(13, 64)
  max_sleeps[each(0, 6, 12)] = each(2, 3, 5)

  // Everyone asks for the same wait, which packs the slow loops into one unbroken run if it can.
  expect_rules_hold(max_sleeps, List.filled(400, each(u8(0), u8(1), u8(20), u8(64))))
}

test "a lane's slots are lent while its loop sleeps, and kept after its next turn" {
  var shared = timetable([2, 8, 8])
  expect shared.lanes.map(kept => (kept.remainder, kept.period)) == [(0, 2), (1, 8), (5, 8)]
  expect shared.slots == [2, 1, 3]
  expect shared.book(1, 6) == 7  // Slots 4 and 6 are kept for loop 0, and 5 for loop 2.
  expect shared.book(0, 4) == 4
  expect shared.book(2, 11) == 11
  expect shared.book(0, 5) == 5  // Loop 2 will be asleep.
}

test "any mix of maximums that's accepted is kept" (draws: List<u8>, waits: List<u8>) {
  var max_sleeps: List<Int> = [2 + waits.size % 4]
  for draw in draws {
    more = max_sleeps + [1 + Int(draw) % 40]
    if Timetable.new(more) is not none { max_sleeps = more }
  }

  expect_rules_hold(max_sleeps, waits.flat_map(wait => [wait % 3, wait, wait % 16]))
}

test "the last slot number can be booked" {
  var shared = timetable([Int.max_value()])
  expect shared.book(0, Int.max_value()) == Int.max_value()
}
