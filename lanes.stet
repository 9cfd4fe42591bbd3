// Gives each loop a lane of slots that it can always fall back on.
//
// This is pinwheel scheduling. If every period is one base times a power of two, lanes can be cut
// by halving, as in a buddy allocator, and they fit whenever their shares add up to no more than 1.

// Every slot that leaves this remainder when it's divided by the period.
pub data Lane { remainder: Int, period: Int } where 0 <= remainder < period

pub fn Lane.has(self, slot: Int) -> Bool {
  claim result == @covers(slot)

  slot.floor_mod(@period) == @remainder
}

// Returns a lane for each loop, or none if they don't fit.
pub fn assign(max_sleeps: [Int]) -> List<Lane>? {
  require max_sleeps.size > 0, max_sleeps.all(sleep => sleep >= 1)
  claim if result is some(lanes) { are_sound(lanes, max_sleeps) }

  // Any smaller base gives the same periods as one of these.
  shortest = max_sleeps.min() else panic("there is at least one loop")
  var best = shortest, least_share = share(max_sleeps, shortest)
  for base in shortest / 2 + 1..shortest {
    used = share(max_sleeps, base)
    if used < least_share { (best, least_share) = (base, used) }
  }

  cut(max_sleeps, best)
}

// The share of all slots that lanes with this base would cover.
fn share(max_sleeps: [Int], base: Int) -> F64 {
  require base >= 1

  var total = 0.0
  for sleep in max_sleeps {
    var period = base
    while period <= sleep / 2 { period *= 2 }
    total += 1.0 / F64(period)
  }

  total
}

fn cut(max_sleeps: [Int], base: Int) -> List<Lane>? {
  require base >= 1
  claim if result is some(lanes) { are_sound(lanes, max_sleeps) }

  var lanes = List<Lane>()
  var spare = List.filled_by(base, remainder => Lane { remainder, period: base })
  for id, sleep in max_sleeps {
    invariant are_sound(lanes, max_sleeps[..id]) and are_disjoint(spare)
    invariant every given in lanes { is_apart_from(given, spare) }

    // Cutting up the sparsest lane that will do keeps the denser ones for loops that need them.
    at = try spare.find_max_by(lane => if lane.period <= sleep { lane.period } else { 0 })
    var lane = spare.swap_remove(at)
    if lane.period > sleep { return none }

    while lane.period <= sleep / 2 {
      invariant lane.period <= sleep and is_apart_from(lane, lanes) and is_apart_from(lane, spare)
      invariant are_disjoint(spare) and every given in lanes { is_apart_from(given, spare) }

      (kept, rest) = lane.halves()
      spare.push(rest)
      lane = kept
    }

    lanes.push(lane)
  }

  lanes
}

fn Lane.halves(self) -> (Lane, Lane) {
  require @period <= Int.max_value() / 2
  claim result.0.period == 2 * @period and are_apart(result.0, result.1)
  claim every other: Lane {
    if are_apart(self, other) { are_apart(result.0, other) and are_apart(result.1, other) }
  }

  period = 2 * @period
  (Lane { remainder: @remainder, period }, Lane { remainder: @remainder + @period, period })
}

// The claims count slots without end, where the code's numbers have 64 bits.
pub spec data Slot { number: Int }

pub spec fn Lane.covers(self, slot: Int) -> Bool { slot.floor_mod(@period) == @remainder }

// No two lanes share a slot, and each comes round within its loop's maximum.
pub spec fn are_sound(lanes: [Lane], max_sleeps: [Int]) -> Bool {
  lanes.size == max_sleeps.size
    and (every id, lane in lanes { lane.period <= max_sleeps[id] })
    and are_disjoint(lanes)
}

pub spec fn are_disjoint(lanes: [Lane]) -> Bool {
  every i in 0..lanes.size {
    every j in 0..lanes.size { i == j or are_apart(lanes[i], lanes[j]) }
  }
}

spec fn is_apart_from(lane: Lane, others: [Lane]) -> Bool {
  every other in others { are_apart(lane, other) }
}

pub spec fn are_apart(a: Lane, b: Lane) -> Bool {
  every slot: Slot { not (a.covers(slot.number) and b.covers(slot.number)) }
}
