// Shares a link's slots among loops, which are known here only by their numbers and maximum sleeps.
//
// Each loop always holds one booking. A booking is never moved, since its loop is asleep and
// couldn't be told. So however the others book, a loop has to find a slot within its maximum.

pub type Timetable {
  pub readonly now: Int,          // The slot of the latest turn, or 0 before the first.
  pub readonly slots: List<Int>,  // Each loop's next turn.
  pub readonly max_sleeps: List<Int>,
}
  claim @slots.size == @max_sleeps.size > 0
  claim every slot in @slots { slot > @now >= 0 }

  // No slot is booked for two loops.
  claim every i in 0..@slots.size {
    every j in 0..i { @slots[i] != @slots[j] }
  }

  claim is_roomy(@max_sleeps)

// Gives the loops their first turns in order, or returns none if it can't keep all their maximums.
pub fn Timetable.new(max_sleeps: [Int]) -> Timetable? {
  require max_sleeps.size > 0
  claim (result is not none) == is_roomy(max_sleeps)
  claim if result is some(made) {
    made.now == 0
      and made.max_sleeps == max_sleeps
      and every i, slot in made.slots { slot <= max_sleeps[i] }
  }

  if not max_sleeps.all(sleep => sleep >= max_sleeps.size) { return none }
  Timetable { now: 0, slots: List.filled_by(max_sleeps.size, i => i + 1), max_sleeps }
}

// The loop whose turn comes next.
pub fn Timetable.due(self) -> Size {
  claim result < @slots.size and @is_due(result)

  @slots.find_min_by(slot => slot) else panic("a timetable has at least one loop")
}

// Ends a loop's turn, and books its next. That's the latest open slot by the deadline, which saves
// the most battery and leaves the nearest slots for urgent loops. Failing that, it's the earliest.
pub fn Timetable.book(edit self, id: Size, deadline: Int) -> Int {
  proved require id < @slots.size and @is_due(id)
  require deadline - @slots[id] <= @max_sleeps[id]
  claim @now == old @slots[id] and @max_sleeps == old @max_sleeps
  claim @slots[id] == result
    and every other in 0..@slots.size { other == id or @slots[other] == old @slots[other] }

  // No loop sleeps past its maximum.
  claim @now < result <= @now + @max_sleeps[id]

  // A deadline is missed only if every slot up to it is taken.
  claim if result > deadline {
    every slot in @now + 1..result { (old @slots).has(slot) }
  }

  now = @slots[id]
  slot = choose(@slots, @max_sleeps, id, deadline)
  @now = now
  @slots[id] = slot
  slot
}

fn choose(slots: [Int], max_sleeps: [Int], id: Size, deadline: Int) -> Int {
  proved require id < slots.size == max_sleeps.size and is_roomy(max_sleeps)
  proved require deadline - slots[id] <= max_sleeps[id]
  claim slots[id] < result <= slots[id] + max_sleeps[id] and not slots.has(result)
  claim if result > deadline {
    every slot in slots[id] + 1..result { slots.has(slot) }
  }

  now = slots[id]
  if deadline > now {
    for slot in reverse now + 1..deadline + 1 {
      invariant every later in slot..deadline + 1 { slots.has(later) }

      if not slots.has(slot) { return slot }
    }
  }

  var slot = max(now, deadline) + 1
  while slots.has(slot) {
    invariant now < slot and every earlier in now + 1..slot { slots.has(earlier) }

    slot += 1
  }

  proof run_is_short(slots, now, slot)
  slot
}

pub spec fn Timetable.is_due(self, id: Int) -> Bool {
  0 <= id < @slots.size and every slot in @slots { @slots[id] <= slot }
}

// Whether every loop may sleep for as many slots as there are loops. The others then can't fill
// them.
pub spec fn is_roomy(max_sleeps: [Int]) -> Bool {
  every sleep in max_sleeps { sleep >= max_sleeps.size }
}

// A run of booked slots is no longer than the number of bookings.
proof fn run_is_short(slots: [Int], from: Int, to: Int) {
  require from <= to, every slot in from..to { slots.has(slot) }
  claim to - from <= slots.size

  pigeonhole(range_list(from, to), slot => slot, slots)
}
