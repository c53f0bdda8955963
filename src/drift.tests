import clipshrink
import random
import vectors { vec3 }
import ../tests/plain
import ../tests/rigs
import ./geometry { Rotation }
import ./marker { Plant }
import ./skeleton { Joint, Skeleton }
import ./track { Track }

const frame_count = 320

// It's 3 from the hip.
const toe = Marker { joint: 1, offset: vec3(0.0, -1.0, 0.0), tolerance: 0.031 }

fn still_leg() -> Animation {
  hip = Joint { parent: none, offset: vec3(0.0, 3.0, 0.0) }
  knee = Joint { parent: 0, offset: vec3(0.0, -2.0, 0.0) }
  Animation.new(Skeleton.new([hip, knee]), List.filled(2 * frame_count, space.Quat<F32>.identity()))
}

// A clip of that leg in which the hip has the given rotation at just one frame.
fn with_slip(frame: Int, slip: Rotation) -> Clip {
  straight = space.Quat<F32>.identity()
  var hip = List.filled(frame_count, straight)
  hip[frame] = slip
  segments: List<List<Track>> = hip.chunks(64).map(rotations => [Track.exact(copy rotations)])
  clip.assemble(still_leg().skeleton, frame_count, [none, straight], segments.map(rigs.packed))
}

fn turn(angle: F64) -> Rotation {
  space.Quat.from_rotation_vector(vec3(angle, 0.0, 0.0)).to_f32()
}

test "a slip at the hip is measured at the toe, whichever frame it's in" {
  frame = each(0, 255, 256, frame_count - 1)
  slipped = with_slip(frame, turn(0.01))
  drift = measure(slipped, still_leg(), [toe])
  expect drift.distances[0].is_near(0.03, 1e-6) and drift.angle.is_near(0.01, 1e-8)

  planted = Marker { ..toe, plants: [Plant { start: frame, end: frame + 1, tolerance: 0.029 }] }
  planted_before = Marker { ..toe, plants: [Plant { start: 0, end: frame, tolerance: 0.0 }] }
  expect is_faithful(slipped, still_leg(), [toe, planted_before], 0.011)
  expect not is_faithful(slipped, still_leg(), [toe, planted], 0.011)
  expect not is_faithful(slipped, still_leg(), [Marker { ..toe, tolerance: 0.029 }], 0.011)
  expect not is_faithful(slipped, still_leg(), [toe], 0.009)
}

test "a quaternion and its negative are the same rotation" {
  negated = with_slip(7, space.Quat { parts: [0.0, 0.0, 0.0, -1.0] })
  expect is_faithful(negated, still_leg(), [Marker { ..toe, tolerance: 0.0 }], 0.0)
}

test "a pose that isn't a number is never faithful, even with no marker to see it" {
  // The key at frame 7 has a length of 0.
  keys = track.Keys {
    grid: track.Grid { precision: 0, bases: [0; 4], widths: [0, 0, 0, 1] },
    key_frames: 0b111_000_001 | (u64(1) << 63),
    codes: [i32(1), 1, 0, 1, 1].map(w => [0, 0, 0, w]),
  }

  straight = space.Quat<F32>.identity()
  var segments = List<List<Track>>.filled(frame_count / 64, [:held(straight)])
  segments[0] = [:keyed(keys)]
  broken =
    clip.assemble(still_leg().skeleton, frame_count, [none, straight], segments.map(rigs.packed))
  expect broken.pose(7)[0].parts[0].is_nan()
  expect not is_faithful(broken, still_leg(), [], 4.0)
  expect measure(broken, still_leg(), [toe]).breach_count == 1
}

// One frame at a time, through the calls that a game has.
fn plain_measure(clip: Clip, animation: Animation, markers: [Marker]) -> Drift {
  var placed = List.filled(clip.skeleton.joints.size, space.Pose<F64>.identity())
  var truly_placed = copy placed
  var distances = List.filled(markers.size, 0.0), chord_squared = 0.0, breach_count = 0
  for frame in 0..clip.frame_count {
    (pose, true_pose) = (clip.pose(frame), animation.pose(frame))
    clip.skeleton.place(pose, edit placed)
    animation.skeleton.place(true_pose, edit truly_placed)
    for index, marker in markers {
      distance = (marker.position(placed) - marker.position(truly_placed)).length()
      distances[index] = max(distances[index], distance)
      if not (distance <= marker.tolerances(frame, 1)[0]) { breach_count += 1 }
    }

    for joint, rotation in pose {
      chord_squared = max(chord_squared, geometry.chord_squared(rotation, true_pose[joint]))
    }
  }

  Drift { distances, angle: geometry.angle_of_chord(chord_squared.sqrt()), breach_count }
}

type Motions = List<rigs.Motion> where 1 <= it.size <= 8

// The clip is shrunk with no markers, so that there are breaches to count.
test "measuring frames side by side gives the plain version's very numbers" (
  motions: Motions,
  frames: u8,
  seed: Int,
) {
  var rng = random.new(seed)
  rig = rigs.random_rig(motions, frames, 1.0, edit rng)
  loose = clipshrink.shrink(rig.animation, [], rigs.two_degrees)
  expect measure(loose, rig.animation, rig.markers)
    == plain_measure(loose, rig.animation, rig.markers)
}

// The claims and `plain_measure` share geometry.stet with the code, and the matrices don't.
test "a drift's distances and angle are those that matrices give" (
  motions: Motions,
  frames: u8,
  seed: Int,
) {
  var rng = random.new(seed)
  rigs.Rig { animation, markers } = rigs.random_rig(motions, frames, 1.0, edit rng)
  loose = clipshrink.shrink(animation, [], 4.0 * rng.float())

  var distances = List.filled(markers.size, 0.0), angle = 0.0
  for frame in 0..loose.frame_count {
    (pose, true_pose) = (loose.pose(frame), animation.pose(frame))
    for index, marker in markers {
      distance = plain.distance(animation.skeleton.joints, pose, true_pose, marker)
      distances[index] = max(distances[index], distance)
    }

    for joint, rotation in pose {
      angle = max(angle, plain.angle_between(rotation, true_pose[joint]))
    }
  }

  drift = measure(loose, animation, markers)
  for index, distance in distances { expect drift.distances[index].is_near(distance, 1e-12) }
  expect drift.angle.is_near(angle, 1e-12)
}
