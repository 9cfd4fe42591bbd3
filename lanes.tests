import random

fn periods(max_sleeps: [Int]) -> List<Int>? {
  lanes = try assign(max_sleeps)
  lanes.map(lane => lane.period)
}

test "lanes can fill the link, whatever order the loops come in" {
  expect periods([8, 4, 8, 2]) == [8, 4, 8, 2]
  expect periods([6, 3, 6, 3]) == [6, 3, 6, 3]
  expect periods([1]) == [1]
}

test "the base of the lanes' periods needn't be the shortest maximum" {
  expect periods([5, 8, 8, 8, 8, 8, 8]) == [4, 8, 8, 8, 8, 8, 8]
}

test "maximums that no schedule could keep are refused" {
  expect periods([1, 1000]) is none
  expect periods([2, 3, 1000]) is none
  expect periods([3, 4, 4, 4]) is none
}

test "the largest maximum doesn't overflow" { expect periods([2, Int.max_value()]) == [2, 1 << 62] }

test "loops that need up to half the slots always fit" (draws: List<u8>) {
  // 720720 is a multiple of many of the maximums, and the shares of the others are rounded up.
  var max_sleeps: List<Int> = [], needed = 0
  for draw in draws {
    sleep = 2 + Int(draw) % 60
    if needed + 720720.ceil_div(sleep) > 720720 / 2 { continue }
    needed += 720720.ceil_div(sleep)
    max_sleeps.push(sleep)
  }

  if max_sleeps.is_empty() { return }
  lanes = assign(max_sleeps) else panic("{max_sleeps} didn't fit")
  for slot in 0..200 { expect lanes.count(lane => lane.has(slot)) <= 1 }
}

// Whether lanes with this base fit, by counting their slots in one run of the longest period.
fn fits_with_base(max_sleeps: [Int], base: Int) -> Bool {
  run = base * 64
  needed = max_sleeps.sum(
    sleep => [1, 2, 4, 8, 16, 32, 64].first_where(n => run / n <= sleep) else run + 1
  )
  needed <= run
}

test "loops fit exactly if they do with some base" (seed: u32) {
  var rng = random.new(seed), max_sleeps = List<Int>()
  shortest = 2 + rng.below(20)
  for _ in 0..60 {
    more = max_sleeps + [shortest + rng.below(40)]
    fits = any base in 1..=61 { fits_with_base(more, base) }
    expect (assign(more) is not none) == fits
    if fits { max_sleeps = more }
  }
}
