// Takes a long clip, a long loop and a deep chain through shrinking, saving and loading.

import clipshrink { Animation, Clip, Marker, Rotation, Slide }
import vectors { vec3 }
import ../demo/walker
import ../tests/helpers/rigs { animate, chain, tip, turn, two_degrees, with_slides }

data TooLarge { ratio: F64 }
data StillOpen {}
data OutOfBounds { breach_count: Int }

fn main() {
  // Frame numbers here don't fit in 16 bits.
  walk = walker.walker(70_000)
  round_trip(walk.animation, walk.markers, min_ratio: 17.0)

  // Its hips end up 1.4 km away, where an F32's step is more than a planted foot may drift.
  offsets = List.filled_by(70_000, frame => {
    vec3(0.03 * (0.1 * F64(frame)).sin(), 0.95, 0.02 * F64(frame)).to_f32()
  })

  hips = Slide { joint: 0, offsets, limit: 0.001 }
  traveling = with_slides(walk.animation, [hips])
  round_trip(traveling, walk.markers, min_ratio: 15.0)
  loop_trip(traveling, walk.markers)

  // A thousand joints share a millimeter over ten meters, so their keys need nearly all their bits.
  markers = List.filled_by(10, at => tip(100 * at + 99, 0.001, 0.01))
  round_trip(rope(1000, 256), markers, min_ratio: 2.5)
}

fn rope(joint_count: Size, frame_count: Size) -> Animation {
  animate(chain(joint_count, 0.01), frame_count, (joint, frame) => {
    phase = 0.05 * F64(frame) + 0.02 * F64(joint)
    turn(0.01 * phase.sin(), 0.0, 0.01 * (0.7 * phase).cos())
  })
}

// Plays the first half of the rotations there and back, while the hips go on traveling.
fn loop_trip(walk: Animation, markers: [Marker]) {
  last = walk.frame_count - 1
  var rotations = List<Rotation>()
  for frame in 0..=last { rotations.extend(walk.pose(min(frame, last - frame))) }

  cycle = Animation.new(walk.skeleton, rotations, walk.slides.filter_map(given => given))
  clip = Clip.from_bytes(clipshrink.shrink_loop(cycle, markers, two_degrees).to_bytes())
  if clip.pose(0) != clip.pose(last) or clip.offset(0, 0).y != clip.offset(last, 0).y {
    fail StillOpen {}
  }

  breach_count = clipshrink.measure(clip, cycle, markers).breach_count
  if breach_count > 0 { fail OutOfBounds { breach_count } }
  Console.print("{clip.frame_count} frames are closed as a loop")
}

fn round_trip(animation: Animation, markers: [Marker], min_ratio: F64) {
  bytes = clipshrink.shrink(animation, markers, two_degrees).to_bytes()
  ratio = F64(16 * animation.rotations.size) / F64(bytes.size)
  Console.print("{animation.frame_count} frames are {ratio.to_fixed(1)} times smaller")
  if ratio < min_ratio { fail TooLarge { ratio } }

  breach_count = clipshrink.measure(Clip.from_bytes(bytes), animation, markers).breach_count
  if breach_count > 0 { fail OutOfBounds { breach_count } }
}
