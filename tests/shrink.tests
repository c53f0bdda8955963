import clipshrink { Animation, Joint, Marker, Plant, Skeleton, default_max_angle, shrink }
import math { pi }
import random
import vectors { vec3 }
import extra/space
import ./helpers/checked { shrunk }
import ./helpers/random_rigs { FrameCount, Motions, random_rig }
import ./helpers/rigs { animate, chain, tip, turn, two_degrees }

table Units   | scale: F64 {
  meters      | 1.0
  centimeters | 100.0
  tiny        | 1e-30
  vast        | 1e30
}

table Strictness | max_angle: F64 {
  usual          | default_max_angle
  loose          | 0.035
  tight          | 1e-5
  lossless       | 0.0
  wide           | 2.0
  off            | pi
}

test "every marker of any rig stays within its tolerance" (
  motions: Motions,
  frame_count: FrameCount,
  units: Units,
  strictness: Strictness,
  seed: Int,
) {
  var rng = random.new(seed)
  rig = random_rig(motions, frame_count, units.scale, edit rng)
  _ = shrunk(rig.animation, rig.markers, strictness.max_angle)
}

test "every marker and offset of any rig that slides stays within its limit" (
  motions: Motions,
  frame_count: FrameCount,
  units: Units,
  strictness: Strictness,
  seed: Int,
) {
  var rng = random.new(seed)
  rig = random_rig(motions, frame_count, units.scale, edit rng).with_slides(units.scale, edit rng)
  _ = shrunk(rig.animation, rig.markers, strictness.max_angle)
}

test "the frame count is kept at the edges of a segment" {
  frame_count = each(0, 1, 2, 63, 64, 65, 66, 128, 129)
  waving =
    animate(chain(2), frame_count, (joint, frame) => turn(F64(frame + joint).sin(), 0.2, 0.0))
  _ = shrunk(waving, [tip(1, 0.01)], two_degrees)
}

test "a tolerance of 0 gives back the very same rotations" {
  waving = animate(chain(3), 70, (joint, frame) => turn(F64(frame * joint).sin(), 0.2, 0.0))
  clip = shrunk(waving, [tip(2, 0.0)], two_degrees)
  for frame in 0..70 { expect clip.pose(frame) == waving.pose(frame) }
}

test "arguments that make no sense are refused" {
  still = animate(chain(2), 3, (_, _) => turn(0.0, 0.0, 0.0))
  expect shrink(still, [tip(2, 0.1)]) fails :unknown_marker_joint(0)
  expect shrink(still, [], each(-0.1, F64.nan())) fails :bad_max_angle

  clip = shrunk(still, [])
  other = animate(chain(each(2, 3)), each(2, 3), (_, _) => turn(0.0, 0.0, 0.0))
  if other.frame_count == 3 and other.skeleton.joints.size == 2 {
    expect clipshrink.measure(clip, other, [tip(1, 0.1)]).distances == [0.0]
    expect clipshrink.measure(clip, other, [tip(2, 0.1)]) fails :unknown_marker_joint(0)
  } else {
    expect clipshrink.measure(clip, other, []) fails :different_animation
  }
}

// A root that sways, with a short branch (joint 1) and a long one (joints 2 and 3) that are rigid.
fn fork() -> Animation {
  joints =
    [none, some(0), some(0), some(2)].map(parent => Joint { parent, offset: vec3(0.0, 1.0, 0.0) })
  animate(Skeleton.new(joints), 200, (joint, frame) => {
    if joint == 0 { turn((0.05 * F64(frame)).sin(), 0.0, 0.0) } else { turn(0.0, 0.0, 0.0) }
  })
}

test "a saving on a parent is rejected for the sake of any one descendant" {
  (near, far) = (tip(1, 0.01), tip(3, 0.001))
  for_near = shrunk(fork(), [near], two_degrees)
  expect clipshrink.measure(for_near, fork(), [far]).distances[0] > 0.01

  markers = each([near, far], [far, near])
  _ = shrunk(fork(), markers, two_degrees)
}

test "a plant is obeyed, and only costs precision near its own frames" {
  foot = Marker { ..tip(3, 0.01), plants: [Plant { start: 50, end: 80, tolerance: 0.0001 }] }
  clip = shrunk(fork(), [foot], two_degrees)

  later = Marker { ..tip(3, 1.0), plants: [Plant { start: 80, end: 128, tolerance: 0.005 }] }
  expect clipshrink.measure(clip, fork(), [later]).breach_count > 0
}

test "a plant that covers no frames doesn't keep a tremble from being frozen" {
  trembling = animate(chain(2), 200, (_, frame) => turn(1e-5 * F64(frame).sin(), 0.0, 0.0))
  foot = Marker { ..tip(1, 0.01), plants: [Plant { start: 5, end: 5, tolerance: 0.0 }] }
  expect shrunk(trembling, [foot], two_degrees).constant_count() == 2
}

// Gives each frame the same tolerance as before, by a plant of its own, and adds some that change
// nothing.
fn respelled(marker: Marker, frame_count: Size, edit rng: random.Rng) -> Marker {
  var plants = List<Plant>()
  for frame, tolerance in marker.tolerances(0, frame_count) {
    plants.push(Plant { start: frame, end: frame + 1, tolerance })
  }

  edge = rng.below(frame_count + 1)
  plants.push(Plant { start: edge, end: edge, tolerance: 0.0 })
  plants.push(Plant { start: 0, end: edge, tolerance: marker.tolerance })
  rng.shuffle(edit plants)
  Marker { ..marker, tolerance: F64.infinity(), plants }
}

test "a clip depends on each frame's tolerance, and not on how the plants spell it" (
  motions: Motions,
  frame_count: FrameCount,
  seed: Int,
) {
  var rng = random.new(seed)
  rig = random_rig(motions, frame_count, 1.0, edit rng)
  others = rig.markers.map(marker => respelled(marker, frame_count, edit rng))
  expect shrunk(rig.animation, others, two_degrees).to_bytes()
    == shrunk(rig.animation, rig.markers, two_degrees).to_bytes()
}

test "a long chain spends most of its tolerance, and no more" {
  tail = animate(chain(40), 70, (joint, frame) => {
    phase = 0.1 * F64(frame) + 0.3 * F64(joint)
    turn(0.1 * phase.sin(), 0.05 * (0.6 * phase).cos(), 0.1 * (1.3 * phase).sin())
  })

  clip = shrunk(tail, [tip(39, 0.01)], two_degrees)
  expect clipshrink.measure(clip, tail, [tip(39, 0.01)]).distances[0] > 0.009
}

test "a joint that no marker sees keeps its motion, unless the angle is turned off" {
  _ = shrunk(fork(), [])

  frozen = shrunk(fork(), [], pi)
  expect frozen.pose(30) == frozen.pose(95)
}

test "bones of wildly different lengths stay in bounds" {
  (upper, lower) = (each(F32(1e-20), 1.0, 1e12, 3e38), each(F32(1e-20), 1.0, 3e38))
  joints: List<Joint> = [
    Joint { parent: none, offset: vec3(upper, 0.0, 0.0) },
    Joint { parent: 0, offset: vec3(0.0, lower, 0.0) },
  ]

  waving = animate(
    Skeleton.new(joints),
    20,
    (joint, frame) => turn((0.1 * F64(frame + joint)).sin(), 0.2, 0.0),
  )
  markers = [tip(1, each(5e-324, 1e-3, 1e300))]
  _ = shrunk(waving, markers, two_degrees)
}

test "a joint that makes half turns from frame to frame stays in bounds" {
  flipping = animate(chain(1), 64, (_, frame) => {
    var parts = [F32(0); 4]
    parts[frame % 4] = if frame % 8 < 4 { 1.0 } else { -1.0 }
    space.Quat { parts }
  })

  markers = [tip(0, each(0.001, 1.5, F64.infinity()))]
  max_angle = each(0.01, 3.14, pi)
  _ = shrunk(flipping, markers, max_angle)
}

// The short bone's length is lost in rounding when it's added to the long one's.
test "a tremble at the end of a vast bone isn't taken to move nothing" {
  far = Skeleton.new([Joint { parent: none, offset: vec3(1e30, 0.0, 0.0) }])
  trembling = animate(far, 20, (_, frame) => turn(0.01 * F64(frame).sin(), 0.0, 0.0))
  markers = [tip(0, 0.001)]
  _ = shrunk(trembling, markers, two_degrees)
}
