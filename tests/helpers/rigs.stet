// The pieces that rigs are made from by hand. This isn't a .tests file, so that the scripts in
// test/ and the benchmarks can use it too.

import clipshrink { Animation, Joint, Marker, Offset, Point, Rotation, Skeleton, Slide }
import random { Rng }
import vectors { vec3 }
import extra/space

// A `max_angle` that's loose enough to let markers and plants decide the savings.
pub const two_degrees: F64 = degrees(2.0)

pub const origin: Offset = vec3(0.0, 0.0, 0.0)

pub fn degrees(count: F64) -> F64 { count.to_radians() }

// Turns about this vector, by its length in radians.
pub fn turn(x: F64, y: F64, z: F64) -> Rotation {
  space.Quat.from_rotation_vector(vec3(x, y, z)).to_f32()
}

pub fn random_vector(edit rng: Rng) -> Point { vec3(rng.normal(), rng.normal(), rng.normal()) }

// Bones that point up, each on the end of the one before.
pub fn chain(joint_count: Size, length: F32 = 1.0) -> Skeleton {
  Skeleton.new(List.filled_by(joint_count, index => {
    Joint { parent: if index > 0 { index - 1 } else { none }, offset: vec3(0.0, length, 0.0) }
  }))
}

// A marker on the end of one of a chain's bones.
pub fn tip(joint: Int, tolerance: F64, length: F32 = 1.0) -> Marker {
  Marker { joint, offset: vec3(0.0, length, 0.0), tolerance }
}

// `rotation` is given a joint and a frame.
pub fn animate(
  skeleton: Skeleton,
  frame_count: Size,
  rotation: fn(Int, Int) -> Rotation,
) -> Animation {
  joint_count = skeleton.joints.size
  Animation.new(
    skeleton,
    List.filled_by(frame_count * joint_count, at => rotation(at % joint_count, at / joint_count)),
  )
}

// The same rotations, with these slides in place of any others.
pub fn with_slides(animation: Animation, take slides: List<Slide>) -> Animation {
  Animation.new(animation.skeleton, animation.rotations, slides)
}
