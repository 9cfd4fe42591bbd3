import ./tests/helpers/samples { cart, mixer, tank }

expect tank().flaw() is none
expect cart().flaw() is none
expect tank().command([4.0]) == [-0.5]
expect cart().command([8.0, -4.0]) == [0.5]
expect mixer().command([8.0, -4.0, 8.0]) == [-0.5, 0.75]

test "a field of the wrong shape is named" {
  expect Loop { ..cart(), a: [] }.flaw() == :a
  expect Loop { ..cart(), a: [[1.0, 1.0], [1.0]] }.flaw() == :a
  expect Loop { ..cart(), b: [[1.0]] }.flaw() == :b
  expect Loop { ..cart(), b: [[], []] }.flaw() == :b
  expect Loop { ..cart(), gain: [[1.0], [1.0]] }.flaw() == :gain
  expect Loop { ..cart(), tolerance: [1.0] }.flaw() == :tolerance
  expect Loop { ..cart(), disturbance: [] }.flaw() == :disturbance
  expect Loop { ..cart(), least_disturbance: [0.0] }.flaw() == :least_disturbance
}

test "a number that isn't finite is refused" {
  bad = each(F64.nan(), F64.infinity(), -F64.infinity())
  expect Loop { ..tank(), a: [[bad]] }.flaw() == :a
  expect Loop { ..tank(), b: [[bad]] }.flaw() == :b
  expect Loop { ..tank(), gain: [[bad]] }.flaw() == :gain
  expect Loop { ..tank(), disturbance: [bad] }.flaw() == :disturbance
}

test "a number that's out of range is refused" {
  expect Loop { ..tank(), tolerance: [each(0.0, -1.0, F64.nan())] }.flaw() == :tolerance
  expect Loop { ..tank(), disturbance: [-0.5] }.flaw() == :disturbance
  expect tank(max_sleep: each(0, -1)).flaw() == :max_sleep
  expect Loop { ..tank(), horizon: each(0, -1) }.flaw() == :horizon
}

test "a setting for learning that's out of range is refused" {
  expect Loop { ..tank(), least_disturbance: [0.5], headroom: 1.0, memory: 1.0 }.flaw() is none
  expect Loop { ..tank(), least_disturbance: [each(-0.1, 0.6)] }.flaw() == :least_disturbance
  expect Loop { ..tank(), headroom: each(0.9, F64.infinity(), F64.nan()) }.flaw() == :headroom
  expect Loop { ..tank(), memory: each(-0.1, 1.1, F64.nan()) }.flaw() == :memory
}

test "each state's numbers are checked, and not just the first state's" {
  at = each(0..3)
  var model = mixer()
  model.tolerance[at] = 0.0
  expect model.flaw() == :tolerance

  var least = mixer().disturbance
  expect Loop { ..mixer(), least_disturbance: least }.flaw() is none
  least[at] += 0.125
  expect Loop { ..mixer(), least_disturbance: least }.flaw() == :least_disturbance
}

test "a learning time is 1 or more" {
  expect Loop { ..cart(), learning_time: each(1, 200, Int.max_value()) }.flaw() is none
  expect Loop { ..cart(), learning_time: each(0, -1) }.flaw() == :learning_time
}

test "a loop can't learn if its feedback leaves a state where it is, flips it or makes it grow" {
  gain = each(0.0, 2.0, -0.125, 1e300)
  expect Loop { ..tank(), gain: [[gain]] }.flaw() is none
  expect Loop { ..tank(), gain: [[gain]], learning_time: 200 }.flaw() == :learning_time
}

test "a loop can't learn if its feedback settles only some states, even if the others are free" {
  gliding = Loop { ..cart(), gain: [[0.0, 0.25]], tolerance: [F64.infinity(), 1.0] }
  expect Loop { ..each(gliding, mixer()), learning_time: 200 }.flaw() == :learning_time
}

test "a loop can learn if it settles slowly, or with no help from its gain" {
  (a, gain) = each((1.0, 1e-9), (0.5, 0.0))
  expect Loop { ..tank(), a: [[a]], gain: [[gain]], learning_time: 200 }.flaw() is none
}

// Rounding makes the powers of some of these die away, such as the one where c and s are a half.
test "a cart with no feedback can't learn, whatever axes it's measured along" {
  for (c, s) in List.filled_by(2500, i => (F64(i / 50) / 40.0, F64(i % 50) / 40.0)) {
    a: Matrix = [[1.0 - c * s, c * c], [-s * s, 1.0 + c * s]]
    expect Loop { ..cart(), a, gain: [[0.0, 0.0]], learning_time: 200 }.flaw() == :learning_time
  }
}
