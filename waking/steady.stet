// The rule on steady pushes, which start in a loop's sleep and go on after it. It's the same with
// limits and without.
//
// A loop has to ride out the ones within both its bound and its declared disturbance that its
// feedback could hold from rest. No waking would save it from a stronger one.

// The strongest push that can be held leaves no time for any sleep. So if the declared disturbance
// is stronger still, only this share of that push is ridden out.
internal const short_of_edge = 0.9

// How far a push may take a state after a sleep, where `at_once` is how far it would with none. If
// it's too late to hold the push already, a sleep only has to make that no worse. The two swings
// are sampled at different times, so they may differ a little.
internal fn allowance(tolerance: F64, at_once: F64) -> F64 {
  if at_once > tolerance { 1.005 * at_once } else { tolerance }
}
