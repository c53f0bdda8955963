// Takes a long clip and a deep chain through shrinking, saving and loading.

import clipshrink { Animation, Clip, Joint, Marker, Skeleton, Slide }
import vectors { vec3 }
import extra/space
import ../demo/walker

data TooLarge { ratio: F64 }
data OutOfBounds { breach_count: Int }

// This is loose enough to let the markers decide the savings.
const max_angle: F64 = F64(2.0).to_radians()

fn main() {
  // Frame numbers here don't fit in 16 bits.
  walk = walker.walker(70_000)
  round_trip(walk.animation, walk.markers, min_ratio: 17.0)

  // Its hips end up 1.4 km away, where an F32's step is more than a planted foot may drift.
  offsets = List.filled_by(70_000, frame => {
    vec3(0.03 * (0.1 * F64(frame)).sin(), 0.95, 0.02 * F64(frame)).to_f32()
  })

  hips = Slide { joint: 0, offsets, limit: 0.001 }
  traveling = Animation.new(walk.animation.skeleton, walk.animation.rotations, [hips])
  round_trip(traveling, walk.markers, min_ratio: 15.0)

  // A thousand joints share a millimeter over ten meters, so their keys need nearly all their bits.
  markers = List.filled_by(10, at => Marker {
    joint: 100 * at + 99,
    offset: vec3(0.0, 0.01, 0.0),
    tolerance: 0.001,
  })

  round_trip(rope(1000, 256), markers, min_ratio: 2.5)
}

fn rope(joint_count: Size, frame_count: Size) -> Animation {
  joints = List.filled_by(joint_count, index => {
    Joint { parent: if index > 0 { index - 1 } else { none }, offset: vec3(0.0, 0.01, 0.0) }
  })

  rotations = List.filled_by(joint_count * frame_count, at => {
    phase = 0.05 * F64(at / joint_count) + 0.02 * F64(at % joint_count)
    space.Quat.from_rotation_vector(vec3(phase.sin(), 0.0, (0.7 * phase).cos()) * 0.01).to_f32()
  })

  Animation.new(Skeleton.new(joints), rotations)
}

fn round_trip(animation: Animation, markers: [Marker], min_ratio: F64) {
  bytes = clipshrink.shrink(animation, markers, max_angle).to_bytes()
  ratio = F64(16 * animation.rotations.size) / F64(bytes.size)
  Console.print("{animation.frame_count} frames are {ratio.to_fixed(1)} times smaller")
  if ratio < min_ratio { fail TooLarge { ratio } }

  breach_count = clipshrink.measure(Clip.from_bytes(bytes), animation, markers).breach_count
  if breach_count > 0 { fail OutOfBounds { breach_count } }
}
