// Tells each feedback loop how long it may coast before its next measurement and command, and
// shares a link's slots among the loops.
//
// A Link reads no clock and sends nothing. Ask it whose turn is next, get that loop's measurement
// in that slot, pass it to `update`, and send back the command and the slot in the reply.

pub module

must only panic explicitly
must terminate

import ./controller { Controller }
import ./formulas { Hold }
import ./learning
import ./model
import ./retry
import ./timetable { Timetable, slot_after }

pub type Loop = model.Loop
pub type Limit = model.Limit
pub type Flaw = model.Flaw
pub type BadMeasurement = controller.BadMeasurement

// A loop's next turn. Slots are numbered from 1, and a loop's id is its place in the link's list.
pub data Booking {
  id: Size,
  slot: Int,
  // The error is predicted to be within tolerance from the last measurement up to and including
  // this slot. If it was outside already, this is that measurement's slot, and before any it's 0.
  deadline: Int,
  status: Status,
}

pub type Status = on_time | at_risk(Risk)

// Why a loop isn't booked by its deadline.
pub type Risk =
  | unmeasured  // It hasn't had its first turn, so nothing can be predicted.
  | out_of_tolerance  // Its error was outside the tolerance when it was measured.
  | cannot_coast  // Its error may be outside the tolerance even in the next slot.
  | link_busy  // Every slot up to its deadline was booked, or kept for another loop's maximum.
  | missed  // Its last turn brought no measurement, and the retry is too late.

pub data Reply {
  command: List<F64>,  // Apply this now, and hold it until the next one.
  next: Booking,
  // For each state, the disturbance per slot that would explain this measurement. That's NaN for a
  // state whose forecast has overflowed, which can only happen after the deadline. It's none if
  // every state's has, and at a loop's first measurement.
  surprise: List<F64>?,
  is_cut: Bool = false,  // Whether any command was cut to its limits.
}

pub type BadSetup = no_loops | bad_loop(Size, Flaw) | too_crowded

BadSetup is Shown {
  fn text(self) -> Text {
    match self {
      :no_loops => "a link needs at least one loop"
      :bad_loop(id, flaw) => "loop {id}: {flaw.name} {flaw.needs}"
      :too_crowded => "can't promise every loop a slot within its max_sleep, so raise the smallest"
    }
  }
}

// A turn was taken out of order, or twice. This holds the one that's next.
pub data OutOfTurn { id: Size, slot: Int }

OutOfTurn is Shown {
  fn text(self) -> Text { "the next turn is loop {@id}'s, in slot {@slot}" }
}

pub type Link { controllers: List<Controller>, outlooks: List<Outlook>, timetable: Timetable }
  claim @controllers.size == @outlooks.size == @timetable.slots.size
  claim every id, member in @controllers { @timetable.max_sleeps[id] == member.model.max_sleep }
  claim every member in @controllers {
    if member.held is some(held) { held.last_turn <= @timetable.now }
  }
  claim every id, member in @controllers { member.is_near(@timetable.slots[id]) }
  claim every id, member in @controllers {
    if member.held is none {
      @outlooks[id].deadline == 0
    } else {
      member.can_compare_until(@outlooks[id].deadline)
    }
  }
  claim every member in @controllers { 0 <= member.overdue_misses <= @timetable.now }
  claim every id, member in @controllers {
    if member.overdue_misses > 0 {
      @outlooks[id].blame is :missed and @outlooks[id].deadline <= @timetable.now
    }
  }

// A loop's deadline, and what to blame if its booking is later than that. Each accepted measurement
// brings a new one.
type Outlook { deadline: Int, blame: Risk }

pub fn Link.new(loops: [Loop]) -> Link fails BadSetup {
  claim never panics except [slot_after]
  claim if succeeds {
    result.size() == loops.size and every id, given in loops {
      result.max_sleep(id) == given.max_sleep and 0 < result.booking(id).slot <= given.max_sleep
    }
  }

  claim if succeeds {
    every id, given in loops {
      given.is_valid()
        and identical(result.model(id), given)
        and identical(result.disturbance_bound(id), given.disturbance)
        and (every load in result.load(id) { load == 0.0 })
        and result.booking(id).status == :at_risk(:unmeasured)
        and result.booking(id).deadline == 0
        and result.overdue_misses(id) == 0
    }
  }

  claim if succeeds {
    every member in result.controllers { member.held is none }
  }

  claim (fails BadSetup.no_loops) == loops.is_empty()
  claim if fails BadSetup.too_crowded {
    every given in loops { given.is_valid() }
  }

  claim if fails BadSetup.bad_loop(id, field) { id < loops.size and not loops[id].is_right(field) }

  // A link is never too crowded if each loop may sleep for as many slots as there are loops.
  claim if loops.size > 0
      and loops.all(given => given.flaw() is none and given.max_sleep >= loops.size) {
    succeeds
  }

  // No loop then waits for its first command while a slot goes idle.
  claim if succeeds and loops.all(given => given.max_sleep >= loops.size) {
    every id in 0..loops.size { result.booking(id).slot == id + 1 }
  }

  if loops.is_empty() { fail :no_loops }
  for id, given in loops {
    if given.flaw() is some(flaw) { fail :bad_loop(id, flaw) }
  }

  Link {
    timetable: Timetable.new(loops.map(given => given.max_sleep)) else fail :too_crowded,
    controllers: loops.map(given => Controller(given)),
    outlooks: List.filled(loops.size, Outlook { deadline: 0, blame: :unmeasured }),
  }
}

// The number of loops.
pub fn Link.size(self) -> Size { @controllers.size }

pub fn Link.booking(self, id: Size) -> Booking {
  require id < @size()
  claim never panics
  claim result.id == id
  claim (result.status is :on_time) == (result.slot <= result.deadline)

  slot = @timetable.slots[id]
  Outlook { deadline, blame } = @outlooks[id]
  Booking { id, slot, deadline, status: if slot <= deadline { :on_time } else { :at_risk(blame) } }
}

// The earliest booking. The slots before it are idle.
pub fn Link.next_turn(self) -> Booking {
  claim never panics
  claim result.id < @size() and result == @booking(result.id)
  claim every id in 0..@size() { id == result.id or result.slot < @booking(id).slot }

  @booking(@timetable.due())
}

// The bookings that are later than their deadlines, in order of id.
pub fn Link.at_risk(self) -> List<Booking> {
  claim never panics
  claim every id in 0..@size() {
    @booking(id).slot <= @booking(id).deadline or result.has(@booking(id))
  }

  claim every late in result {
    late.id < @size() and late == @booking(late.id) and late.slot > late.deadline
  }

  claim every at in 1..result.size { result[at - 1].id < result[at].id }

  List.filled_by(@size(), id => @booking(id)).filter(booking => booking.status is not :on_time)
}

// How far the loop's disturbance is now thought to move each state in one slot, at most, on top of
// its load.
pub fn Link.disturbance_bound(self, id: Size) -> [F64] {
  require id < @size()
  claim never panics
  claim identical(result, @controllers[id].bound)
  claim every bound in result { bound.is_finite() and bound >= 0.0 }

  @controllers[id].bound
}

// How far the loop's steady load is now thought to move each state in one slot.
pub fn Link.load(self, id: Size) -> [F64] {
  require id < @size()
  claim never panics
  claim identical(result, @controllers[id].load)
  claim every load in result {
    load.is_finite() and (load == 0.0 or @model(id).learning_time is not none)
  }

  @controllers[id].load
}

// Takes the measurement that a loop made in its turn, and returns its command and its next turn.
// One that comes after four or more overdue misses leaves the load as it was.
pub fn Link.update(edit self, id: Int, slot: Int, state: [F64]) -> Reply
    fails OutOfTurn | BadMeasurement {
  spec before = (old @controllers)[id]

  // Refusals. A call that's refused says why, and changes nothing.
  claim never panics except [slot_after]
  claim succeeds == ((old self).is_next(id, slot) and before.can_use(slot, state))
  claim (fails OutOfTurn) == not (old self).is_next(id, slot)
  claim if fails OutOfTurn(next) { @is_next(next.id, next.slot) }
  claim if fails BadMeasurement(why) { before.is_first_fault(why, slot, state) }
  claim if fails { identical(self, old self) }

  // Learning. It goes by the forecast from the last update, and the next will go by this one's.
  claim if succeeds {
    before.is_lesson(slot, state, result.surprise, @disturbance_bound(id), @load(id))
      and @controllers[id].is_holding(slot, state, result.command)
  }

  // A measurement that's made by its deadline is always learned from, for every state.
  claim if succeeds and slot <= (old self).booking(id).deadline {
    result.surprise is some(sizes) and formulas.are_sizes(sizes)
  }

  // A surprise that's larger than the bound raises it at once.
  claim if succeeds and result.surprise is some(surprise) {
    learning.answers(before.bound, surprise, @disturbance_bound(id))
  }

  // Nobody knows what a machine did in a long silence, so no load is learned from one.
  claim if succeeds and before.overdue_misses >= 4 { identical(@load(id), before.load) }

  // Only this loop learns anything, and its count of misses starts afresh.
  claim if succeeds { @overdue_misses(id) == 0 }
  claim every other in 0..@size() {
    other == id or identical(@controllers[other], (old @controllers)[other])
  }

  // The command. Its offset is always the same multiple of the load, so nothing builds up while
  // it's cut.
  claim if succeeds {
    wanted = @controllers[id].uncut_command(@load(id), state)
    identical(result.command, formulas.cut(@model(id), wanted))
      and result.is_cut == not formulas.is_within_limits(@model(id), wanted)
      and identical(@controllers[id].balance, before.balance)
  }

  // The actuator is never asked for something that it can't do.
  claim if succeeds {
    formulas.are_finite(result.command) and formulas.is_within_limits(@model(id), result.command)
  }

  // The deadline. It's the last slot, within the maximum and the horizon, up to which the worst
  // disturbance leaves the error within tolerance. That goes by the newest bound and load.
  claim if succeeds {
    hold = Hold { model: @model(id), state, command: result.command, load: @load(id) }
    if result.next.status is :at_risk(:out_of_tolerance) {
      result.next.deadline == slot and not hold.is_safe(@disturbance_bound(id), 0)
    } else {
      hold.is_longest_coast(@disturbance_bound(id), result.next.deadline - slot)
    }
  }

  // Whatever the forecast says, an error that's outside its tolerance now never goes unreported.
  claim if succeeds {
    (result.next.status is :at_risk(:out_of_tolerance))
      == not formulas.is_within_tolerance(@model(id), state)
  }

  // The booking. It's within the maximum, shares no slot and moves no other loop's.
  claim if succeeds {
    took_turn(old self, self, id, slot) and result.next == @booking(id)
  }

  // It's as near to when the loop wants to wake as the open slots allow.
  claim if succeeds {
    wanted = @controllers[id].sleep(result.next.deadline - slot)
    (old @timetable).is_full_between(id, result.next.slot, slot + wanted)
      and (result.next.slot <= slot + wanted
        or (old @timetable).is_full_until(id, result.next.slot))
  }

  // It's at risk only if no slot by its deadline was open. It then gets the earliest, and says why.
  claim if succeeds and result.next.status is :at_risk(why) {
    (old @timetable).is_full_until(id, result.next.slot)
      and if result.next.deadline > slot {
        why is :link_busy
      } else {
        why is :out_of_tolerance | :cannot_coast
      }
  }

  due = @check_turn(id, slot)
  plan = @controllers[due].measure(slot, state)
  outlook = match plan.coast {
    none => Outlook { deadline: slot, blame: :out_of_tolerance }
    some(0) => Outlook { deadline: slot, blame: :cannot_coast }
    some(slots) => Outlook { deadline: slot_after(slot, slots), blame: :link_busy }
  }

  @outlooks[due] = outlook
  sleep = @controllers[due].sleep(plan.coast else 0)
  _ = @timetable.book(due, slot_after(slot, sleep))
  Reply { command: plan.command, next: @booking(due), surprise: plan.surprise, is_cut: plan.is_cut }
}

// Ends a turn that brought no usable measurement, and books a retry. The loop is taken to be still
// holding its last command, so its deadline stays as it was.
//
// The retry is in the earliest open slot, until the loop's fourth miss in its deadline's slot or
// later. It then aims to wait 2 slots, then 4 and so on, up to its max_sleep and its horizon.
pub fn Link.miss(edit self, id: Int, slot: Int) -> Booking fails OutOfTurn {
  claim never panics except [slot_after]
  claim fails == not (old self).is_next(id, slot)
  claim if fails OutOfTurn(next) { @is_next(next.id, next.slot) }
  claim if fails { identical(self, old self) }
  claim if succeeds {
    took_turn(old self, self, id, slot) and result == @booking(id)
  }

  claim if succeeds { result.deadline == (old self).booking(id).deadline }
  claim if succeeds {
    is_overdue = slot >= result.deadline or @controllers[id].held is none
    @overdue_misses(id) == (old self).overdue_misses(id) + if is_overdue { 1 } else { 0 }
  }

  // Until the loop backs off, a retry gets the earliest open slot, however far off its deadline is.
  claim if succeeds and (@overdue_misses(id) <= 3 or slot < result.deadline) {
    (old @timetable).is_full_until(id, result.slot)
  }

  // It gets the latest open slot by the one that it aims for, or failing that the earliest.
  claim if succeeds {
    aim = slot + min(retry.aim(@overdue_misses(id)), min(@max_sleep(id), @model(id).horizon))
    (old @timetable).is_full_between(id, result.slot, aim)
      and (result.slot <= aim or (old @timetable).is_full_until(id, result.slot))
  }

  // A loop is never passed over for an open slot without being reported.
  claim if succeeds {
    result.status is :at_risk(:missed) or (old @timetable).is_full_until(id, result.slot)
  }

  claim if succeeds and result.status is :at_risk(why) { why is :missed }

  // Nothing is learned or forgotten, so the next surprise is still measured from the last update.
  claim if succeeds { @controllers[id].knows_as_much_as((old @controllers)[id]) }
  claim every other in 0..@size() {
    other == id or identical(@controllers[other], (old @controllers)[other])
  }

  due = @check_turn(id, slot)
  wait = @controllers[due].miss(slot, @outlooks[due].deadline)
  @outlooks[due].blame = :missed
  _ = @timetable.book(due, slot_after(slot, wait))
  @booking(due)
}

fn Link.check_turn(self, id: Int, slot: Int) -> Size fails OutOfTurn {
  turn = @next_turn()
  if id != turn.id or slot != turn.slot { fail OutOfTurn { id: turn.id, slot: turn.slot } }
  turn.id
}

// No slot is booked for two loops, whatever calls the link has been through.
pub proof fn no_slot_is_shared(link: Link, one: Size, other: Size) {
  require one < link.size(), other < link.size(), one != other
  claim link.booking(one).slot != link.booking(other).slot
}

// A loop that's backing off is reported as at risk for a missed turn, for as long as that lasts.
pub proof fn backing_off_is_reported(link: Link, id: Size) {
  require id < link.size(), link.overdue_misses(id) > 0
  claim link.booking(id).status == :at_risk(:missed) and link.at_risk().has(link.booking(id))
}

pub spec fn Link.overdue_misses(self, id: Int) -> Int { @controllers[id].overdue_misses }

pub spec fn Link.model(self, id: Int) -> Loop { @controllers[id].model }

pub spec fn Link.max_sleep(self, id: Int) -> Int { @controllers[id].model.max_sleep }

pub spec fn Link.is_next(self, id: Int, slot: Int) -> Bool {
  id == @next_turn().id and slot == @next_turn().slot
}

// What every turn does to the bookings.
pub spec fn took_turn(before: Link, after: Link, id: Int, slot: Int) -> Bool {
  0 <= id < before.size() == after.size()
    and before.booking(id).slot == slot
    // The loop doesn't sleep past its maximum, and no loop's description changes.
    and slot < after.booking(id).slot <= slot + before.max_sleep(id)
    and (every other in 0..before.size() { identical(after.model(other), before.model(other)) })
    // The others keep their bookings and counts. None has this slot, an earlier one or the new one.
    and every other in 0..before.size() {
      other == id
        or (after.booking(other) == before.booking(other)
          and after.overdue_misses(other) == before.overdue_misses(other)
          and after.booking(other).slot > slot
          and after.booking(other).slot != after.booking(id).slot)
    }
}
