import ./samples { cart, tank }

test "a level can always be caught, so it uses its whole coast" {
  expect swings(tank()).is_empty()
  expect sleep(tank(), [], [0.0], [0.0], [0.5], 16) == 16
}

test "a cart wakes while it can still stop" {
  // It passes 2, 4, 6, 8 and 10. Feedback would stop it at 8.4 from 6, but only at 10.1 from 8.
  expect sleep(cart(), swings(cart()), [0.0, 2.0], [0.0], [0.0, 0.0], 5) == 3
  expect sleep(cart(), swings(cart()), [0.0, -2.0], [0.0], [0.0, 0.0], 5) == 3
}

test "a cart that can't stop any more wakes as soon as it can" {
  expect sleep(cart(), swings(cart()), [0.0, 5.0], [0.0], [0.0, 0.0], 2) == 0
}

test "a loop whose feedback doesn't settle isn't woken early" {
  expect swings(Loop { ..cart(), gain: [each([0.0, 0.0], [-1.0, 0.0], [1e300, 1e300])] }).is_empty()
}
