// The formulas that the claims hold the code to. They're slow and plain, are never built, and call
// none of the code that they judge. Their floats round as the code's do.

import ./model { Loop }

// The sum of each weight times its value.
pub spec fn weigh(weights: [F64], values: [F64]) -> F64 {
  last = weights.size - 1
  if last < 0 { return 0.0 }
  weigh(weights[..last], values) + weights[last] * (values.get(last) else 0.0)
}

// Minus the gain times the state.
pub spec fn command(model: Loop, state: [F64]) -> [F64] {
  model.gain.map(row => 0.0 - weigh(row, state))
}

pub spec fn are_finite(numbers: [F64]) -> Bool {
  every x in numbers { x.is_finite() }
}

// A finite number for each state, whose command doesn't overflow.
pub spec fn is_usable(model: Loop, state: [F64]) -> Bool {
  state.size == model.a.size and are_finite(state) and are_finite(command(model, state))
}
