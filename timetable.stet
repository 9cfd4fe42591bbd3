// Shares a link's slots among loops, which are known here only by their numbers and maximum sleeps.
//
// Each loop always holds one booking. A booking is never moved, since its loop is asleep and
// couldn't be told. So however the others book, a loop has to find a slot within its maximum:
// - If every maximum is at least the number of loops, the others are too few to fill one.
// - Otherwise each loop has a lane to fall back on. Others may book the slots in it that the loop
//   is going to sleep through, but not those after its next turn.

import ./lanes as pinwheel { Lane }

pub type Timetable {
  pub readonly now: Int,          // The slot of the latest turn, or 0 before the first.
  pub readonly slots: List<Int>,  // Each loop's next turn.
  pub readonly max_sleeps: List<Int>,
  lanes: List<Lane>,  // This is empty if no lanes are needed.
}
  claim @slots.size == @max_sleeps.size > 0
  claim every slot in @slots { slot > @now >= 0 }

  // No slot is booked for two loops.
  claim every i in 0..@slots.size {
    every j in 0..i { @slots[i] != @slots[j] }
  }

  claim has_room(@slots, @lanes, @max_sleeps)
  claim if is_roomy(@max_sleeps) { @lanes.is_empty() }

// Gives each loop in turn the earliest open slot. Returns none if it can't keep all their maximums.
pub fn Timetable.new(max_sleeps: [Int]) -> Timetable? {
  require max_sleeps.size > 0, max_sleeps.all(sleep => sleep >= 1)
  claim if is_roomy(max_sleeps) { result is some(made) and made.lanes.is_empty() }
  claim if result is some(made) {
    made.now == 0
      and made.max_sleeps == max_sleeps
      and every i, slot in made.slots { slot <= max_sleeps[i] }
  }

  claim if is_roomy(max_sleeps) and result is some(made) {
    every i, slot in made.slots { slot == i + 1 }
  }

  needs_lanes = max_sleeps.any(sleep => sleep < max_sleeps.size)
  lanes = if needs_lanes { try pinwheel.assign(max_sleeps) } else { List<Lane>() }

  var slots = List.filled(max_sleeps.size, 0)
  for id in 0..max_sleeps.size {
    invariant if lanes.is_empty() {
      every i, slot in slots {
        slot == if i < id { i + 1 } else { 0 }
      }
    }

    slots[id] = choose(slots, lanes, max_sleeps, id, 0)
  }

  Timetable { now: 0, slots, max_sleeps, lanes }
}

// The loop whose turn comes next.
pub fn Timetable.due(self) -> Size {
  claim result < @slots.size and @is_due(result)

  @slots.find_min_by(slot => slot) else never
}

// Ends a loop's turn, and books its next. That's the latest open slot by the target, which saves
// the most battery and leaves the nearest slots for urgent loops. Failing that, it's the earliest.
pub fn Timetable.book(edit self, id: Size, target: Int) -> Int {
  proved require id < @slots.size and @is_due(id)
  require target - @slots[id] <= @max_sleeps[id]
  claim @now == old @slots[id] and @max_sleeps == old @max_sleeps and @lanes == old @lanes
  claim @slots[id] == result
    and every other in 0..@slots.size { other == id or @slots[other] == old @slots[other] }

  // No loop sleeps past its maximum.
  claim @now < result <= @now + @max_sleeps[id]

  // A target is missed only if no slot up to it is open, and then by as little as possible.
  claim if result > target { (old self).is_full_until(id, result) }

  // A loop is woken no earlier than it has to be.
  claim (old self).is_full_between(id, result, target)

  now = @slots[id]
  slot = choose(@slots, @lanes, @max_sleeps, id, target)
  @now = now
  @slots[id] = slot
  slot
}

fn choose(slots: [Int], lanes: [Lane], max_sleeps: [Int], id: Size, target: Int) -> Int {
  proved require id < slots.size == max_sleeps.size and has_room(slots, lanes, max_sleeps)
  proved require target - slots[id] <= max_sleeps[id]
  claim slots[id] < result <= slots[id] + max_sleeps[id] and not is_closed(slots, lanes, id, result)
  claim if result > target { are_closed(slots, lanes, id, slots[id] + 1, result) }
  claim are_closed(slots, lanes, id, result + 1, target + 1)

  now = slots[id]
  if target > now {
    for before in reverse now..target {
      slot = before + 1
      if is_open(slots, lanes, id, slot) { return slot }
    }
  }

  var slot = slot_after(max(now, target), 1)
  while not is_open(slots, lanes, id, slot) {
    decreases Int.max_value() - slot

    slot = slot_after(slot, 1)
  }

  proof closed_run_is_short(slots, lanes, max_sleeps, id, slot)
  slot
}

// No real link runs out, since even a wait that doubles is about as long as the silence before it.
pub fn slot_after(slot: Int, wait: Int) -> Int {
  claim result == slot + wait

  slot.checked_add(wait) else panic("the link has run out of slot numbers")
}

fn is_open(slots: [Int], lanes: [Lane], id: Size, slot: Int) -> Bool {
  require lanes.size <= slots.size
  claim result == not is_closed(slots, lanes, id, slot)

  if slots.has(slot) { return false }
  for owner, kept in lanes {
    if owner != id and slots[owner] < slot and kept.has(slot) { return false }
  }

  true
}

pub spec fn Timetable.is_due(self, id: Int) -> Bool {
  0 <= id < @slots.size and every slot in @slots { @slots[id] <= slot }
}

// Whether none of the slots after a loop's turn, and before `end`, is open to it.
pub spec fn Timetable.is_full_until(self, id: Int, end: Int) -> Bool {
  are_closed(@slots, @lanes, id, @slots[id] + 1, end)
}

// Whether none of the slots after `after`, up to and including `last`, is open to a loop.
pub spec fn Timetable.is_full_between(self, id: Int, after: Int, last: Int) -> Bool {
  are_closed(@slots, @lanes, id, after + 1, last + 1)
}

// No slot is kept free unless some maximum is less than the number of loops.
pub proof fn unbooked_slots_are_open(timetable: Timetable, id: Size, slot: Int) {
  require is_roomy(timetable.max_sleeps), not timetable.slots.has(slot)
  claim not is_closed(timetable.slots, timetable.lanes, id, slot)
}

// A slot is closed to a loop if it's booked, or if another loop may need to fall back on it.
pub spec fn is_closed(slots: [Int], lanes: [Lane], id: Int, slot: Int) -> Bool {
  slots.has(slot) or any owner in 0..min(lanes.size, slots.size) {
    owner != id and slots[owner] < slot and lanes[owner].covers(slot)
  }
}

pub spec fn are_closed(slots: [Int], lanes: [Lane], id: Int, from: Int, to: Int) -> Bool {
  every slot in from..to { is_closed(slots, lanes, id, slot) }
}

pub spec fn is_roomy(max_sleeps: [Int]) -> Bool {
  every sleep in max_sleeps { sleep >= max_sleeps.size }
}

// One of the two reasons at the top of this file applies.
spec fn has_room(slots: [Int], lanes: [Lane], max_sleeps: [Int]) -> Bool {
  if lanes.is_empty() { return is_roomy(max_sleeps) }
  lanes.size == slots.size
    and pinwheel.are_sound(lanes, max_sleeps)
    and every owner, kept in lanes {
      every slot in slots {
        if kept.covers(slot) { slot <= slots[owner] }
      }
    }
}

// There is always an open slot within a loop's maximum.
proof fn closed_run_is_short(slots: [Int], lanes: [Lane], max_sleeps: [Int], id: Int, end: Int) {
  require 0 <= id < slots.size == max_sleeps.size and has_room(slots, lanes, max_sleeps)
  require slots[id] < end and are_closed(slots, lanes, id, slots[id] + 1, end)
  claim end <= slots[id] + max_sleeps[id]

  now = slots[id]
  if lanes.is_empty() {
    // The run is all booked, and there are only as many bookings as loops.
    pigeonhole(range_list(now, end), slot => slot, slots)
  } else {
    // The next slot in the loop's own lane is open.
    own = lanes[id]
    fallback = now + 1 + (own.remainder - now - 1).floor_mod(own.period)
    prove own.covers(pinwheel.Slot { number: fallback }.number)
  }
}
