// The exact words of refusals.

import clipshrink { Damaged, JointAtFrame, Problem }

test "a refused rotation or offset is named by its joint and its frame" {
  expect "{Problem.not_a_rotation(JointAtFrame { joint: 3, frame: 7 })}"
    == "the rotation of joint 3 at frame 7 is 0 or isn't finite"
  expect "{Problem.bad_slide_offset(JointAtFrame { joint: 1, frame: 7 })}"
    == "the offset of joint 1 at frame 7 isn't finite"
}

test "a file of an unknown version is told which ones are known" {
  expect "{Damaged.unknown_version(3)}" == "the clip has version 3 of the format, and not 1, 2 or 4"
}

test "a refusal says why the loop can't be closed" {
  reasons: List<Problem> = [
    :not_a_loop(1),
    :loop_breaks_max_angle(2),
    :loop_breaks_slide_limit(3),
    :loop_breaks_tolerance(4),
    :loop_limits_conflict(5),
  ]

  expect reasons.map(reason => "{reason}") == [
    "joint 1 ends more than 5 degrees from where it began",
    "closing the loop would turn joint 2 past max_angle",
    "closing the loop would slide joint 3 past its limit",
    "closing the loop would move marker 4 past its tolerance",
    "the loop's limits couldn't all be met together, and marker 5 is one of those involved",
  ]
}
