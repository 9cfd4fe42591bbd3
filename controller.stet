// One loop's side of an update: it learns from the measurement, and then plans the next coast.

import ./balance { Balance }
import ./forecast { Forecast }
import ./formulas { Hold }
import ./learning { Lesson }
import ./matrix
import ./model { Loop, cut, feedback }
import ./retry
import ./waking/alarm { Alarm }

pub type Controller {
  pub readonly model: Loop,
  pub readonly bound: List<F64>,
  pub readonly load: List<F64>,
  pub readonly balance: Balance?,
  alarm: Alarm,
  pub readonly held: Held? = none,
  // The turns that it has missed in its deadline's slot or later, since its last measurement.
  pub readonly overdue_misses: Int = 0,
}
  claim @model.is_valid() and @bound.size == @model.a.size and @alarm.fits(@model)
  claim formulas.are_finite(@bound) and formulas.are_sizes(@bound)
  claim @load.size == @model.a.size and formulas.are_finite(@load)
  claim (@balance is none) == (@model.learning_time is none)
  claim if @balance is some(known) { known.fits(@model) }
  claim if @model.learning_time is none {
    every load in @load { load == 0.0 }
  }
  claim if @held is some(held) { held.is_sound(@model, @load) }

// The last measurement, and the command that has been held since then.
pub data Held {
  slot: Int,
  state: List<F64>,
  command: List<F64>,
  last_turn: Int,      // This is later than `slot` if turns have been missed.
  forecast: Forecast,  // For the slot of the last turn.
}

pub data Plan {
  command: List<F64>,
  coast: Int?,           // This is none if the error is outside its tolerance already.
  surprise: List<F64>?,  // This is none if there was no forecast to compare with.
  is_cut: Bool = false,
}

pub table BadMeasurement | problem: Str {
  wrong_size             | "the measurement must have one number for each state"
  not_finite             | "the measurement has a number that isn't finite"
  too_large              | "the measurement is so large that its command overflows"
}

BadMeasurement is Shown {
  fn text(self) -> Text { @problem }
}

pub fn Controller.new(take model: Loop) -> Controller {
  proved require model.is_valid()
  claim identical(result.model, model) and identical(result.bound, model.disturbance)
  claim result.held is none and result.overdue_misses == 0
  claim every load in result.load { load == 0.0 }

  load = List.filled(model.a.size, 0.0)
  Controller { bound: model.disturbance, load, balance: Balance(model), alarm: Alarm(model), model }
}

pub fn Controller.measure(edit self, slot: Int, state: [F64]) -> Plan fails BadMeasurement {
  require slot >= 0
  require if @held is some(held) { held.last_turn < slot }
  proved require @is_near(slot)

  // Refusals.
  claim succeeds == (old self).can_use(slot, state)
  claim if fails BadMeasurement(why) { @is_first_fault(why, slot, state) }
  claim if fails { identical(self, old self) }

  // Learning.
  claim identical(@model, old @model) and identical(@balance, old @balance)
  claim if succeeds {
    (old self).is_lesson(slot, state, result.surprise, @bound, @load)
      and @is_holding(slot, state, result.command)
      and @overdue_misses == 0
  }

  claim if succeeds and (old self).can_compare_in(slot) {
    result.surprise is some(sizes) and formulas.are_sizes(sizes)
  }

  claim if succeeds and result.surprise is some(surprise) {
    learning.answers(old @bound, surprise, @bound)
  }

  // The command.
  claim if succeeds {
    wanted = @uncut_command(@load, state)
    identical(result.command, formulas.cut(@model, wanted))
      and result.is_cut == not formulas.is_within_limits(@model, wanted)
  }

  claim if succeeds {
    formulas.are_finite(result.command) and formulas.is_within_limits(@model, result.command)
  }

  // The coast, which comes from the bound as it is after this surprise.
  claim if succeeds {
    hold = Hold { model: @model, state, command: result.command, load: @load }
    if result.coast is some(slots) {
      hold.is_longest_coast(@bound, slots)
    } else {
      not hold.is_safe(@bound, 0)
    }
  }

  claim if succeeds {
    (result.coast is not none) == formulas.is_within_tolerance(@model, state)
  }

  claim if succeeds and result.coast is some(slots) { @can_compare_until(slot + slots) }

  if state.size != @bound.size { fail :wrong_size }
  if not state.all(x => x.is_finite()) { fail :not_finite }
  var command = feedback(@model, state)
  if not command.all(u => u.is_finite()) { fail :too_large }

  Lesson { bound, load, surprise } = @learn(slot, state)
  if @balance is some(known) {
    matrix.add(edit command, known.offset(load))
    if not command.all(u => u.is_finite()) { fail :too_large }
  }

  // Nothing is refused from here on.
  is_cut = cut(@model, edit command)
  now = Forecast(@model, state, command, load)
  @held = Held { slot, state, command, last_turn: slot, forecast: now }
  (@bound, @load, @overdue_misses) = (bound, load, 0)

  spec hold = Hold { model: @model, state, command, load: @load }
  proof formulas.is_safe_now(hold, @bound)
  coast = forecast.coast(@model, state, command, @load, @bound)
  prove every slept in 1..(coast else 0) + 1 { hold.is_finite(slept) } by {
    formulas.safe_is_finite(hold, @bound, slept)
  }

  Plan { coast, command, surprise, is_cut }
}

// Ends a turn that brought no measurement, and returns how many slots to wait for the retry.
pub fn Controller.miss(edit self, slot: Int, deadline: Int) -> Int {
  require if @held is some(held) { held.last_turn < slot }
  proved require @is_near(slot) and @overdue_misses < slot
  claim @knows_as_much_as(old self)
  claim if @held is some(held) { held.last_turn == slot }
  claim @overdue_misses == old @overdue_misses + if slot >= deadline { 1 } else { 0 }
  claim result == min(retry.aim(@overdue_misses), min(@model.max_sleep, @model.horizon))
  claim result >= 1

  if edit @held is some(held) { held.wait_until(@model, proof_only(@load), slot) }
  if slot >= deadline { @overdue_misses += 1 }
  retry.wait(@overdue_misses, min(@model.max_sleep, @model.horizon))
}

// Moves the forecast on to a turn. Doing so at each missed turn spreads out the work of a long
// silence, which would otherwise all fall on the update that ends it.
fn Held.wait_until(edit self, model: Loop, load: ProofOnly<[F64]>, slot: Int) {
  proved require @is_sound(model, load) and @last_turn < slot
  claim @is_sound(model, load) and @last_turn == slot and @slot == old @slot
  claim identical(@state, old @state) and identical(@command, old @command)

  spec hold = @hold(model, load)
  for now in @last_turn..slot {
    invariant @forecast.is_after(hold, now - @slot)

    @forecast.advance(model)
  }

  @last_turn = slot
}

// How many slots it's wise to use, of the coast from the measurement that has just been taken.
pub fn Controller.sleep(self, coast: Int) -> Int {
  proved require coast >= 0
  proved require @held is some(held) and held.last_turn == held.slot

  held = @held else never
  @alarm.sleep(@model, @balance, @load, @bound, held.forecast, coast)
}

// What a measurement teaches. This changes nothing yet, since the command that follows from the new
// load may still overflow and be refused.
fn Controller.learn(self, slot: Int, state: [F64]) -> Lesson {
  proved require if @held is some(held) { held.last_turn < slot }
  proved require state.size == @model.a.size and formulas.are_finite(state)
  claim @is_lesson(slot, state, result.surprise, result.bound, result.load)
  claim result.bound.size == result.load.size == state.size and formulas.are_finite(result.load)
  claim formulas.are_finite(result.bound) and formulas.are_sizes(result.bound)
  claim if result.surprise is some(sizes) { learning.answers(@bound, sizes, result.bound) }
  claim if @can_compare_in(slot) { result.surprise is some(sizes) and formulas.are_sizes(sizes) }

  var held = copy @held else return Lesson { bound: @bound, load: @load }
  held.wait_until(@model, proof_only(@load), slot)
  slept = slot - held.slot
  proof formulas.finite_has_sizes(held.hold(@model, @load), slept, state)
  surprise = held.forecast.surprise(state) else return Lesson { bound: @bound, load: @load }

  // Nobody knows what a machine did in a long silence, so no load is learned from one.
  load = if retry.is_backing_off(@overdue_misses) {
    @load
  } else {
    learning.next_load(@model, @load, slept, held.forecast.expected, state, surprise)
  }

  Lesson { bound: learning.next_bound(@model, @bound, surprise), load, surprise }
}

// Whether this is the first thing that's wrong with a measurement.
pub spec fn Controller.is_first_fault(self, why: BadMeasurement, slot: Int, state: [F64]) -> Bool {
  has_size = state.size == @model.a.size
  match why {
    :wrong_size => not has_size
    :not_finite => has_size and not formulas.are_finite(state)
    :too_large => has_size and formulas.are_finite(state) and not @can_use(slot, state)
  }
}

pub spec fn Controller.uncut_command(self, load: [F64], state: [F64]) -> [F64] {
  known = @balance else return formulas.feedback(@model, state)
  formulas.offset_feedback(@model, known.offsets, load, state)
}

// A finite number for each state, whose command doesn't overflow before it's cut.
pub spec fn Controller.can_use(self, slot: Int, state: [F64]) -> Bool {
  state.size == @model.a.size
    and formulas.are_finite(state)
    and formulas.are_finite(@uncut_command(@next_load(slot, state), state))
}

pub spec fn Controller.is_holding(self, slot: Int, state: [F64], command: [F64]) -> Bool {
  @held is some(held)
    and held.slot == slot
    and identical(held.state, state)
    and identical(held.command, command)
}

// The forecast that's kept is the one that the formulas give for the last turn.
pub spec fn Held.is_sound(self, model: Loop, load: [F64]) -> Bool {
  model.fits(@state, @command, load)
    and 0 <= @slot <= @last_turn
    and @forecast.is_after(@hold(model, load), @last_turn - @slot)
}

pub spec fn Held.hold(self, model: Loop, load: [F64]) -> Hold {
  Hold { model, state: @state, command: @command, load }
}

// Whether two controllers have the same model, bound, load, last measurement and command.
pub spec fn Controller.knows_as_much_as(self, other: Controller) -> Bool {
  identical(@model, other.model)
    and identical(@bound, other.bound)
    and identical(@load, other.load)
    and identical(@balance, other.balance)
    and identical(@alarm, other.alarm)
    and if other.held is some(held) {
      @is_holding(held.slot, held.state, held.command)
    } else {
      @held is none
    }
}

// Whether the forecast has no more than one sleep to cover to reach this slot. That limits the work
// of a call, however long the loop has been silent.
pub spec fn Controller.is_near(self, slot: Int) -> Bool {
  if @held is some(held) { slot - held.last_turn <= @model.max_sleep }
}

// Every measurement but the first has a surprise, unless every state's forecast has overflowed.
pub spec fn Controller.is_surprise(self, slot: Int, state: [F64], surprise: List<F64>?) -> Bool {
  held = @held else return surprise is none
  hold = held.hold(@model, @load)
  wanted = hold.surprise(slot - held.slot, state)
  if every size in wanted { size.is_nan() } { return surprise is none }
  surprise is some(sizes) and identical(sizes, wanted)
}

// A first measurement leaves the load alone, and so does one from a loop that's backing off.
pub spec fn Controller.next_load(self, slot: Int, state: [F64]) -> [F64] {
  if @overdue_misses >= 4 { return @load }
  held = @held else return @load
  held.hold(@model, @load).next_load(slot - held.slot, state)
}

// Whether this is what a measurement teaches. It all goes by the forecast under the old load.
pub spec fn Controller.is_lesson(
  self,
  slot: Int,
  state: [F64],
  surprise: List<F64>?,
  bound: [F64],
  load: [F64],
) -> Bool {
  @is_surprise(slot, state, surprise)
    and identical(load, @next_load(slot, state))
    and if surprise is some(sizes) {
      formulas.is_next_bound(@model, @bound, sizes, bound)
    } else {
      identical(bound, @bound)
    }
}

// Whether there's a forecast for this slot, and all of it is finite.
pub spec fn Controller.can_compare_in(self, slot: Int) -> Bool {
  held = @held else return false
  held.hold(@model, @load).is_finite(slot - held.slot)
}

// Whether the forecast is finite in every slot from the last measurement up to this one.
pub spec fn Controller.can_compare_until(self, slot: Int) -> Bool {
  held = @held else return true
  hold = held.hold(@model, @load)
  every slept in 1..slot - held.slot + 1 { hold.is_finite(slept) }
}
