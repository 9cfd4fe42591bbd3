import ./samples { cart, mixer, tank }

expect tank().flaw() is none
expect cart().flaw() is none
expect tank().command([4.0]) == [-0.5]
expect cart().command([8.0, -4.0]) == [0.5]
expect mixer().command([8.0, -4.0, 8.0]) == [-0.5, 0.75]

test "a field of the wrong shape is named" {
  expect Loop { ..cart(), a: [] }.flaw() == :a
  expect Loop { ..cart(), a: [[1.0, 1.0], [1.0]] }.flaw() == :a
  expect Loop { ..cart(), b: [[1.0]] }.flaw() == :b
  expect Loop { ..cart(), b: [[], []] }.flaw() == :b
  expect Loop { ..cart(), gain: [[1.0], [1.0]] }.flaw() == :gain
  expect Loop { ..cart(), tolerance: [1.0] }.flaw() == :tolerance
  expect Loop { ..cart(), disturbance: [] }.flaw() == :disturbance
  expect Loop { ..cart(), least_disturbance: [0.0] }.flaw() == :least_disturbance
}

test "a number that isn't finite is refused" {
  bad = each(F64.nan(), F64.infinity(), -F64.infinity())
  expect Loop { ..tank(), a: [[bad]] }.flaw() == :a
  expect Loop { ..tank(), b: [[bad]] }.flaw() == :b
  expect Loop { ..tank(), gain: [[bad]] }.flaw() == :gain
  expect Loop { ..tank(), disturbance: [bad] }.flaw() == :disturbance
}

test "a number that's out of range is refused" {
  expect Loop { ..tank(), tolerance: [each(0.0, -1.0, F64.nan())] }.flaw() == :tolerance
  expect Loop { ..tank(), disturbance: [-0.5] }.flaw() == :disturbance
  expect tank(max_sleep: each(0, -1)).flaw() == :max_sleep
  expect Loop { ..tank(), horizon: each(0, -1) }.flaw() == :horizon
}

test "a setting for learning that's out of range is refused" {
  expect Loop { ..tank(), least_disturbance: [0.5], headroom: 1.0, memory: 1.0 }.flaw() is none
  expect Loop { ..tank(), least_disturbance: [each(-0.1, 0.6)] }.flaw() == :least_disturbance
  expect Loop { ..tank(), headroom: each(0.9, F64.infinity(), F64.nan()) }.flaw() == :headroom
  expect Loop { ..tank(), memory: each(-0.1, 1.1, F64.nan()) }.flaw() == :memory
}

test "each state's numbers are checked, and not just the first state's" {
  at = each(0..3)
  var model = mixer()
  model.tolerance[at] = 0.0
  expect model.flaw() == :tolerance

  var least = mixer().disturbance
  expect Loop { ..mixer(), least_disturbance: least }.flaw() is none
  least[at] += 0.125
  expect Loop { ..mixer(), least_disturbance: least }.flaw() == :least_disturbance
}
