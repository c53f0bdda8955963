// The exact words of refusals.

import clipshrink { Clip, Damaged, Joint, JointAtFrame, Marker, Plant, Problem, Skeleton, shrink }
import ./helpers/loop_rigs { hand, swaying }
import ./helpers/rigs { origin }
import ./helpers/slide_rigs { boom, extension }

test "a refusal says which joint's parents go round in a circle" {
  joints = [none, some(2), some(1)].map(parent => Joint { parent, offset: origin })
  expect Skeleton.new(joints) fails reason
    and "{reason}" == "the parents of joint 1 go round in a circle"
}

test "a refusal says which joint has two slides" {
  expect boom([extension(), extension()]) fails reason
    and "{reason}" == "joint 1 is given offsets twice"
}

test "a refusal says which marker has a plant outside the clip" {
  marker = Marker { ..hand(), plants: [Plant { start: 90, end: 102, tolerance: 0.001 }] }
  expect shrink(swaying(0.0), [marker]) fails reason
    and "{reason}" == "a plant of marker 0 isn't a range of the clip's frames"
}

test "a refusal gives the joint and the frame of a bad rotation or offset" {
  expect "{Problem.not_a_rotation(JointAtFrame { joint: 3, frame: 7 })}"
    == "the rotation of joint 3 at frame 7 is 0 or isn't finite"
  expect "{Problem.bad_slide_offset(JointAtFrame { joint: 1, frame: 7 })}"
    == "the offset of joint 1 at frame 7 isn't finite"
}

test "a refusal says whether a file is no clip, or a damaged one" {
  expect Clip.from_bytes("hello") fails foreign and "{foreign}" == "the data isn't a clip"

  bytes = shrink(swaying(0.0), [hand()]).to_bytes()
  expect Clip.from_bytes(bytes[..bytes.size - 1]) fails cut
    and "{cut}" == "the clip is damaged or incomplete"
}

test "a refusal says which versions of the format are known" {
  expect "{Damaged.unknown_version(3)}" == "the clip has version 3 of the format, and not 1, 2 or 4"
}

test "a refusal says why the loop can't be closed" {
  reasons: List<Problem> = [
    :not_a_loop(1),
    :loop_breaks_max_angle(2),
    :loop_breaks_slide_limit(3),
    :loop_breaks_tolerance(4),
    :loop_limits_conflict(5),
  ]

  expect reasons.map(reason => "{reason}") == [
    "joint 1 ends more than 5 degrees from where it began",
    "closing the loop would turn joint 2 past max_angle",
    "closing the loop would slide joint 3 past its limit",
    "closing the loop would move marker 4 past its tolerance",
    "the loop's limits couldn't all be met together, and marker 5 is one of those involved",
  ]
}
