fn timetable(max_sleeps: [Int]) -> Timetable {
  Timetable.new(max_sleeps) else panic("these maximums can be kept")
}

test "loops take their first turns in order" {
  made = timetable([9, 9, 9])
  expect made.slots == [1, 2, 3] and made.due() == 0
}

test "a loop gets the latest free slot by its deadline" {
  var shared = timetable([9, 9, 9])
  expect shared.book(0, 8) == 8
  expect shared.book(1, 8) == 7
  expect shared.book(2, 8) == 6
  expect shared.due() == 2
}

test "a loop that can't be fitted in gets the earliest free slot" {
  var shared = timetable([9, 9, 9])
  expect shared.book(0, 3) == 4
  expect shared.book(1, 0) == 5
}

test "maximums that can't all be kept are refused" { expect Timetable.new([2, 2, 2]) is none }

// Takes turns with the given waits, and checks the rules against the whole history of the link.
fn expect_rules_hold(max_sleeps: [Int], waits: [u8]) {
  var shared = timetable(max_sleeps), used = Set<Int>(), last = List.filled(max_sleeps.size, 0)
  for wait in waits {
    id = shared.due()
    now = shared.slots[id]
    expect not used.has(now) and 0 < now - last[id] <= max_sleeps[id]
    used.add(now)
    last[id] = now
    _ = shared.book(id, now + min(Int(wait), max_sleeps[id]))
  }

  for id, slot in shared.slots { expect slot - last[id] <= max_sleeps[id] }
}

test "a full link keeps every maximum" (count: u8, waits: List<u8>) {
  loops = 1 + Int(count) % 8
  expect_rules_hold(List.filled(loops, loops), waits)
}
