// The way in to waking early: finds how much of its coast a loop can use, so that its next command
// isn't too late to help.
//
// A cart that coasts right up to its tolerance at speed will cross it, whatever it's told there. So
// a loop aims to wake while feedback in every slot could still hold it, both after the worst pushes
// and under a steady one that goes on. This is a rule of thumb, which only ever brings a turn
// forward. No deadline depends on it.
//
// unlimited.stet works that out for feedback with no limits, which is linear. For a loop with
// limits, limited/search.stet then simulates the feedback.

import ./limited/search { Probes }
import ./situation { Rest, Situation }
import ./unlimited { Swing }
import ../balance { Balance }
import ../forecast { Forecast }
import ../model { Loop }
import ../settling { End }

// What's worked out once for a loop.
pub type Alarm { ends: List<End?>, swings: List<Swing>, probes: Probes? }

pub fn Alarm.new(model: Loop) -> Alarm {
  proved require model.is_valid()
  claim result.fits(model)

  ends = settling.ends(model)
  Alarm { swings: unlimited.swings(model, ends), probes: Probes(model, ends), ends }
}

// Returns how many slots of its coast the loop can use. `now` is the forecast for the slot of the
// measurement.
pub fn Alarm.sleep(
  self,
  model: Loop,
  balance: Balance?,
  load: [F64],
  bound: [F64],
  now: Forecast,
  coast: Int,
) -> Int {
  proved require coast >= 0 and model.is_valid() and @fits(model)
  proved require load.size == bound.size == now.expected.size == model.a.size
  proved require if balance is some(known) { known.fits(model) }
  claim 0 <= result <= coast

  if @swings.is_empty() and @probes is none { return coast }
  rest = Rest {
    load,
    offset: balance?.offset(load) else model.gain.map(_ => 0.0),
    state: balance?.rest(load) else @ends.map(end => end?.place(now.expected) else 0.0),
  }

  situation = Situation { model, now, bound, coast, rest }
  swings = if balance is none {
    @swings
  } else {
    unlimited.under_load(model, @swings, situation.rest.state)
  }

  unlimited_sleep = unlimited.sleep(situation, swings, @ends)
  probes = @probes else return unlimited_sleep
  probes.sleep(situation, unlimited_sleep)
}

pub spec fn Alarm.fits(self, model: Loop) -> Bool {
  settling.fit(@ends, model)
    and unlimited.fit(@swings, model)
    and if @probes is some(probes) { probes.fits(model) }
}
