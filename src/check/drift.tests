import clipshrink
import random
import vectors { vec3 }
import ../../tests/helpers/random_rigs { Motions, Rig, random_rig }
import ../../tests/helpers/rigs { turn, two_degrees, with_slides }
import ../../tests/helpers/segments { packed }
import ../../tests/plain
import ../clip/track { Track }
import ../geometry { Offset, Rotation }
import ../marker { Plant }
import ../skeleton { Joint, Skeleton }
import ../slide { Slide }

const frame_count = 320

// It's 3 from the hip.
const toe = Marker { joint: 1, offset: vec3(0.0, -1.0, 0.0), tolerance: 0.031 }

fn still_leg() -> Animation {
  hip = Joint { parent: none, offset: vec3(0.0, 3.0, 0.0) }
  knee = Joint { parent: 0, offset: vec3(0.0, -2.0, 0.0) }
  Animation.new(Skeleton.new([hip, knee]), List.filled(2 * frame_count, space.Quat<F32>.identity()))
}

// A clip of that leg in which the hip has the given rotation at just one frame.
fn with_slip(frame: Int, slip: Rotation) -> Clip {
  straight = space.Quat<F32>.identity()
  var hip = List.filled(frame_count, straight)
  hip[frame] = slip
  segments: List<List<Track>> = hip.chunks(64).map(rotations => [Track.exact(copy rotations)])
  clip.assemble(still_leg().skeleton, frame_count, [none, straight], segments.map(packed))
}

test "a slip at the hip is measured at the toe, whichever frame it's in" {
  frame = each(0, 255, 256, frame_count - 1)
  slipped = with_slip(frame, turn(0.01, 0.0, 0.0))
  drift = measure(slipped, still_leg(), [toe])
  expect drift.distances[0].is_near(0.03, 1e-6) and drift.angle.is_near(0.01, 1e-8)

  planted = Marker { ..toe, plants: [Plant { start: frame, end: frame + 1, tolerance: 0.029 }] }
  planted_before = Marker { ..toe, plants: [Plant { start: 0, end: frame, tolerance: 0.0 }] }
  expect is_faithful(slipped, still_leg(), [toe, planted_before], 0.011)
  expect not is_faithful(slipped, still_leg(), [toe, planted], 0.011)
  expect not is_faithful(slipped, still_leg(), [Marker { ..toe, tolerance: 0.029 }], 0.011)
  expect not is_faithful(slipped, still_leg(), [toe], 0.009)
}

test "a quaternion and its negative are the same rotation" {
  negated = with_slip(7, space.Quat { parts: [0.0, 0.0, 0.0, -1.0] })
  expect is_faithful(negated, still_leg(), [Marker { ..toe, tolerance: 0.0 }], 0.0)
}

test "a pose that isn't a number is never faithful, even with no marker to see it" {
  // The key at frame 7 has a length of 0.
  keys = track.Keys {
    grid: track.Grid { precision: 0, bases: [0; 4], widths: [0, 0, 0, 1] },
    key_frames: 0b111_000_001 | (u64(1) << 63),
    codes: [i32(1), 1, 0, 1, 1].map(w => [0, 0, 0, w]),
  }

  straight = space.Quat<F32>.identity()
  var segments = List<List<Track>>.filled(frame_count / 64, [:held(straight)])
  segments[0] = [:keyed(keys)]
  broken = clip.assemble(still_leg().skeleton, frame_count, [none, straight], segments.map(packed))
  expect broken.pose(7)[0].parts[0].is_nan()
  expect not is_faithful(broken, still_leg(), [], 4.0)
  expect measure(broken, still_leg(), [toe]).breach_count == 1
}

// The leg's knee drops by 0.5 at just one frame.
fn with_drop(frame: Int, limit: F64) -> Animation {
  var offsets = List<Offset>.filled(frame_count, vec3(0.0, -2.0, 0.0))
  offsets[frame].y = -2.5
  with_slides(still_leg(), [Slide { joint: 1, offsets, limit }])
}

test "a slide is measured at the toe, whether it's in the clip or in the animation" {
  frame = each(0, 7, 256, frame_count - 1)
  dropping = with_drop(frame, 0.0)
  (made_from, truth) = each((dropping, still_leg()), (still_leg(), dropping))
  expect measure(clipshrink.shrink(made_from, []), truth, [toe])
    == Drift { distances: [0.5], angle: 0.0, breach_count: 1, offset_distance: 0.5 }
}

test "an offset is held to its limit, even with no marker to see it" {
  (still, frame) = (clipshrink.shrink(still_leg(), []), each(0, 7, frame_count - 1))
  expect is_faithful(still, with_drop(frame, 0.5), [], 0.0)
  expect not is_faithful(still, with_drop(frame, 0.499), [], 0.0)
  expect not is_faithful(clipshrink.shrink(with_drop(frame, 0.0), []), still_leg(), [], 0.0)
}

// One frame at a time, through the calls that a game has.
fn plain_measure(clip: Clip, animation: Animation, markers: [Marker]) -> Drift {
  var placed = List.filled(clip.skeleton.joints.size, space.Pose<F64>.identity())
  var truly_placed = copy placed
  var distances = List.filled(markers.size, 0.0), chord_squared = 0.0, breach_count = 0
  var offset_distance = 0.0
  for frame in 0..clip.frame_count {
    (pose, true_pose) = (clip.pose(frame), animation.pose(frame))
    (offsets, true_offsets) = (clip.offsets(frame), animation.offsets(frame))
    clip.skeleton.place_with_offsets(pose, offsets, edit placed)
    animation.skeleton.place_with_offsets(true_pose, true_offsets, edit truly_placed)
    for index, marker in markers {
      distance = (marker.position(placed) - marker.position(truly_placed)).length()
      distances[index] = max(distances[index], distance)
      if not (distance <= marker.tolerances(frame, 1)[0]) { breach_count += 1 }
    }

    for joint, rotation in pose {
      chord_squared = max(chord_squared, geometry.chord_squared(rotation, true_pose[joint]))
      offset_distance =
        max(offset_distance, geometry.offset_distance(offsets[joint], true_offsets[joint]))
    }
  }

  angle = geometry.angle_of_chord(chord_squared.sqrt())
  Drift { distances, angle, breach_count, offset_distance }
}

// The first is to be shrunk, and the second is the truth. Either may slide, alike or differently.
fn two_takes(rig: Rig, edit rng: random.Rng) -> (Animation, Animation) {
  takes = [rig, rig.with_slides(1.0, edit rng), rig.with_slides(1.0, edit rng)]
  (takes[rng.below(2)].animation, takes[rng.below(3)].animation)
}

// The clip is shrunk with no markers, so that there are breaches to count.
test "measuring frames side by side gives the plain version's very numbers" (
  motions: Motions,
  frames: u8,
  seed: Int,
) {
  var rng = random.new(seed)
  rig = random_rig(motions, frames, 1.0, edit rng)
  for (made_from, truth) in [(rig.animation, rig.animation), two_takes(rig, edit rng)] {
    loose = clipshrink.shrink(made_from, [], two_degrees)
    expect measure(loose, truth, rig.markers) == plain_measure(loose, truth, rig.markers)
  }
}

// The claims and `plain_measure` share geometry.stet with the code, and the matrices don't.
test "a drift's distances and angle are those that matrices give" (
  motions: Motions,
  frames: u8,
  seed: Int,
) {
  var rng = random.new(seed)
  rig = random_rig(motions, frames, 1.0, edit rng)
  for (made_from, truth) in [(rig.animation, rig.animation), two_takes(rig, edit rng)] {
    expect_drift_of_matrices(
      clipshrink.shrink(made_from, [], 4.0 * rng.float()),
      truth,
      rig.markers,
    )
  }
}

fn expect_drift_of_matrices(loose: Clip, animation: Animation, markers: [Marker]) {
  var distances = List.filled(markers.size, 0.0), angle = 0.0, offset_distance = 0.0
  for frame in 0..loose.frame_count {
    (pose, true_pose) = (loose.pose(frame), animation.pose(frame))
    for index, marker in markers {
      distance = plain.distance(loose, animation, marker, frame)
      distances[index] = max(distances[index], distance)
    }

    for joint, rotation in pose {
      angle = max(angle, plain.angle_between(rotation, true_pose[joint]))
      (offset, true_offset) = (loose.offset(frame, joint), animation.offset(frame, joint))
      offset_distance = max(offset_distance, plain.offset_distance(offset, true_offset))
    }
  }

  drift = measure(loose, animation, markers)
  for index, distance in distances { expect drift.distances[index].is_near(distance, 1e-12) }
  expect drift.angle.is_near(angle, 1e-12) and drift.offset_distance.is_near(offset_distance, 1e-12)
}
