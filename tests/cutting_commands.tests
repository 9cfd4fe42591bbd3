// Commands that are cut to their limits, and limits that are refused.

import coast { BadMeasurement, BadSetup, Limit, Link, Loop }
import ./helpers/samples { limited, mixer, slow_tank }

const infinity = F64.infinity()

test "a command is cut, and the deadline counts on the one that was sent" {
  var link = Link([limited(slow_tank(), 0.0, 2.0)])
  reply = link.update(0, 1, [0.51])
  expect reply.command == [0.0] and reply.is_cut and reply.next.deadline == 123

  // So does the surprise.
  expect link.update(0, reply.next.slot, [0.51]).surprise == [0.0]
}

test "each command has its own range, and one that just reaches its limit isn't cut" {
  model = Loop { ..mixer(), limits: [Limit { least: -0.5 }, Limit { greatest: 0.75 }] }
  (state, command, is_cut) = each(
    ([8.0, -4.0, 8.0], [-0.5, 0.75], false),
    ([16.0, 0.0, 0.0], [-0.5, 0.0], true),
    ([-16.0, -8.0, 0.0], [2.0, 0.75], true),
    ([-16.0, 8.0, 0.0], [2.0, -2.0], false),
  )

  var link = Link([model])
  reply = link.update(0, 1, state)
  expect reply.command == command and reply.is_cut == is_cut
  expect model.command(state) == command
}

test "limits that are equal leave one command" {
  var link = Link([limited(slow_tank(), 0.5, 0.5)])
  for level in [0.0, -0.5, 0.9, -3.0, 1e300] {
    expect link.update(0, link.next_turn().slot, [level]).command == [0.5]
  }
}

test "a command that overflows is refused, though the cut would have made it finite" {
  var link = Link([limited(Loop { ..slow_tank(), gain: [[4.0]] }, -1.0, 1.0)])
  expect link.update(0, 1, [F64.max_value()]) fails BadMeasurement.too_large
}

test "limits that allow no finite command are refused" {
  (least, greatest) = each(
    (1.0, -1.0),
    (F64.nan(), 1.0),
    (-1.0, F64.nan()),
    (infinity, infinity),
    (-infinity, -infinity),
  )

  expect Link([slow_tank(), limited(slow_tank(), least, greatest)]) fails :bad_loop(1, :limits)
}

test "limits for too many commands or too few are refused" {
  limits = List.filled(each(0, 2), Limit {})
  expect Link([Loop { ..slow_tank(), limits }]) fails :bad_loop(0, :limits)
  expect "{BadSetup.bad_loop(0, :limits)}".starts_with("loop 0: limits must")
}
