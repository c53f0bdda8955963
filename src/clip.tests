import vectors { vec3 }
import ./skeleton { Joint }

fn three_joints() -> Skeleton {
  Skeleton.new([none, some(0), some(1)].map(parent => Joint {
    parent,
    offset: vec3(0.0, 1.0, 0.0),
  }))
}

fn turn(hundredths: Int) -> Rotation {
  space.Quat.from_rotation_vector(vec3(0.0, 0.0, F64(hundredths) / 100.0)).to_f32()
}

fn turns(start: Int, end: Int) -> Track {
  :exact(List.filled_by(end - start, at => turn(start + at)))
}

// Joint 0 turns throughout, joint 1 is constant, and joint 2 is held until the second segment.
fn seventy_frames() -> Clip {
  segments: List<List<Track>> = [[turns(0, 64), :held(turn(-2))], [turns(64, 70), turns(164, 170)]]
  assemble(three_joints(), 70, [none, turn(-1), none], segments)
}

test "each joint's rotation comes from its own track in the frame's segment" {
  clip = seventy_frames()
  for frame in reverse 0..70 {
    expect clip.pose(frame)
      == [turn(frame), turn(-1), turn(if frame < 64 { -2 } else { frame + 100 })]
  }
}

test "a clip in which nothing moves needs no segments" {
  clip = assemble(three_joints(), 1_000_000, [turn(1), turn(2), turn(3)], [])
  expect clip.pose(999_999) == [turn(1), turn(2), turn(3)]
}
