import vectors { vec3 }
import ../tests/rigs
import ./skeleton { Joint }
import ./track { Track }

fn three_joints() -> Skeleton {
  Skeleton.new([none, some(0), some(1)].map(parent => Joint {
    parent,
    offset: vec3(0.0, 1.0, 0.0),
  }))
}

fn turn(hundredths: Int) -> Rotation {
  space.Quat.from_rotation_vector(vec3(0.0, 0.0, F64(hundredths) / 100.0)).to_f32()
}

fn turns(start: Int, end: Int) -> Track {
  :exact(List.filled_by(end - start, at => turn(start + at)))
}

// Joint 0 turns throughout, joint 1 is constant, and joint 2 is held until the second segment.
fn seventy_frames() -> Clip {
  segments: List<List<Track>> = [[turns(0, 64), :held(turn(-2))], [turns(64, 70), turns(164, 170)]]
  assemble(three_joints(), 70, [none, turn(-1), none], segments.map(rigs.packed))
}

test "each joint's rotation comes from its own track in the frame's segment" {
  clip = seventy_frames()
  for frame in reverse 0..70 {
    expect clip.pose(frame)
      == [turn(frame), turn(-1), turn(if frame < 64 { -2 } else { frame + 100 })]
  }
}

test "a clip in which nothing moves needs no segments" {
  clip = assemble(three_joints(), 1_000_000, [turn(1), turn(2), turn(3)], [])
  expect clip.pose(999_999) == [turn(1), turn(2), turn(3)]
  expect clip.constant_count() == 3 and seventy_frames().constant_count() == 1
}

test "a time between frames blends them, across the edge of a segment too" {
  clip = seventy_frames()
  var pose = clip.pose(0)
  for frame in 0..70 {
    clip.sample_between(F64(frame), edit pose)
    expect pose == clip.pose(frame)
  }

  time = each(0.25, 63.5, 68.999)
  clip.sample_between(time, edit pose)
  expect pose[0].to_rotation_vector().z.is_near(F32(time / 100.0), 1e-6) and pose[1] == turn(-1)
}

test "a blend takes the short way round when a quaternion's sign flips" {
  flipped: Rotation = space.Quat { parts: geometry.by_part(part => -turn(20).parts[part]) }
  clip = assemble(
    three_joints(),
    2,
    [none, turn(0), turn(0)],
    [rigs.packed([:exact([turn(10), flipped])])],
  )
  var pose = clip.pose(0)
  clip.sample_between(0.5, edit pose)
  expect pose[0].to_rotation_vector().z.is_near(0.15, 1e-6)
}
