import vectors { vec3 }
import ../../tests/helpers/rigs { chain, turn }
import ../../tests/helpers/segments { packed }
import ./offset_track { OffsetTrack }
import ./track { Track }

fn twist(hundredths: Int) -> Rotation { turn(0.0, 0.0, F64(hundredths) / 100.0) }

fn twists(start: Int, end: Int) -> Track {
  :exact(List.filled_by(end - start, at => twist(start + at)))
}

// Joint 0 turns throughout, joint 1 is constant, and joint 2 is held until the second segment.
fn seventy_frames() -> Clip {
  segments: List<List<Track>> = [
    [twists(0, 64), :held(twist(-2))],
    [twists(64, 70), twists(164, 170)],
  ]
  assemble(chain(3), 70, [none, twist(-1), none], segments.map(packed))
}

test "each joint's rotation comes from its own track in the frame's segment" {
  clip = seventy_frames()
  for frame in reverse 0..70 {
    expect clip.pose(frame)
      == [twist(frame), twist(-1), twist(if frame < 64 { -2 } else { frame + 100 })]
  }
}

test "a clip in which nothing moves needs no segments" {
  clip = assemble(chain(3), 1_000_000, [twist(1), twist(2), twist(3)], [])
  expect clip.pose(999_999) == [twist(1), twist(2), twist(3)]
  expect clip.constant_count() == 3 and seventy_frames().constant_count() == 1
}

test "a time between frames blends them, across the edge of a segment too" {
  clip = seventy_frames()
  var pose = clip.pose(0)
  for frame in 0..70 {
    clip.sample_between(F64(frame), edit pose)
    expect pose == clip.pose(frame)
  }

  time = each(0.25, 63.5, 68.999)
  clip.sample_between(time, edit pose)
  expect pose[0].to_rotation_vector().z.is_near(F32(time / 100.0), 1e-6) and pose[1] == twist(-1)
}

test "a blend takes the short way round when a quaternion's sign flips" {
  flipped: Rotation = space.Quat { parts: geometry.by_part(part => -twist(20).parts[part]) }
  clip = assemble(chain(3), 2, [none, twist(0), twist(0)], [packed([:exact([twist(10), flipped])])])
  var pose = clip.pose(0)
  clip.sample_between(0.5, edit pose)
  expect pose[0].to_rotation_vector().z.is_near(0.15, 1e-6)
}

fn reach(distance: F32) -> Offset { vec3(distance, 0.1, -distance) }

// Joint 0 has one offset, joint 1 moves by 1 at each frame, and joint 2 doesn't slide.
fn sliding_clip() -> Clip {
  offsets = List.filled_by(70, frame => reach(F32(frame)))
  tracks = offsets.chunks(64).map(own => OffsetTrack.exact(own))
  slides: List<StoredOffsets?> = [:constant(reach(9.0)), :tracks(tracks), none]
  assemble(chain(3), 70, [twist(1), twist(2), twist(3)], [], slides)
}

test "each joint's offset is its stored one, or else its fixed one" {
  clip = Clip.from_bytes(sliding_clip().to_bytes())
  expect clip.sliding_joints() == [0, 1] and clip.skeleton.joints == chain(3).joints
  expect clip.pose(69) == [twist(1), twist(2), twist(3)]

  var offsets = List.filled(3, reach(-1.0))
  for frame in reverse 0..70 {
    clip.sample_offsets(frame, edit offsets)
    expect offsets == [reach(9.0), reach(F32(frame)), vec3(0.0, 1.0, 0.0)]
    expect offsets == clip.offsets(frame)
  }

  expect seventy_frames().sliding_joints() == []
  expect seventy_frames().offsets(69) == chain(3).joints.map(joint => joint.offset)
}

test "a time between frames is on the line between their offsets, across a segment's edge too" {
  var offsets = List.filled(3, reach(-1.0))
  time = each(0.0, 0.25, 63.0, 63.5, 64.0, 68.875, 69.0)
  sliding_clip().sample_offsets_between(time, edit offsets)
  expect offsets == [reach(9.0), reach(F32(time)), vec3(0.0, 1.0, 0.0)]
}

// Gives every joint a rotation and offsets that no frame had, and then saves and loads the clip.
fn joined(take clip: Clip) -> Clip {
  offsets = OffsetEnds { first: reach(-3.0), last: reach(100.0) }
  join_ends(edit clip, [twist(41), twist(42), twist(43)], List.filled(3, offsets))
  Clip.from_bytes(clip.to_bytes())
}

test "a seam stands in for the tracks at both ends, and at no other frame" {
  (turning, sliding) = (joined(seventy_frames()), joined(sliding_clip()))
  for frame in [0, 69] {
    expect turning.pose(frame) == [twist(41), twist(-1), twist(43)]
  }

  expect sliding.offsets(0) == [reach(9.0), reach(-3.0), vec3(0.0, 1.0, 0.0)]
  expect sliding.offsets(69) == [reach(9.0), reach(100.0), vec3(0.0, 1.0, 0.0)]

  for frame in 1..69 {
    expect turning.pose(frame) == seventy_frames().pose(frame)
    expect sliding.offsets(frame) == sliding_clip().offsets(frame)
  }
}

test "a time beside a seam is blended with it" {
  (time, angle, distance) = each(
    (0.0, 0.41, -3.0),
    (0.25, 0.31, -2.0),
    (1.5, 0.015, 1.5),
    (67.5, 0.675, 67.5),
    (68.25, 0.6125, 76.0),
    (69.0, 0.41, 100.0),
  )

  var pose = List.filled(3, twist(0)), offsets = List.filled(3, reach(-1.0))
  joined(seventy_frames()).sample_between(time, edit pose)
  expect pose[0].to_rotation_vector().z.is_near(F32(angle), 0.0003) and pose[1] == twist(-1)

  joined(sliding_clip()).sample_offsets_between(time, edit offsets)
  expect offsets == [reach(9.0), reach(F32(distance)), vec3(0.0, 1.0, 0.0)]
}
