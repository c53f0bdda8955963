// Generated rigs, which are made to end at or near where they began, and are shrunk as loops.

import clipshrink {
  Animation, Clip, Marker, Plant, Rotation, default_max_angle, shrink, shrink_loop,
}
import math { pi }
import random { Rng }
import vectors { vec3 }
import extra/space
import ../src/clip
import ./plain { angle_between, expect_closed, expect_faithful }
import ./plain_loops { Trial }
import ./random_rigs { Motion, Motions, random_motions, random_rig }
import ./rigs { turn, two_degrees }

// Each joint ends about `gap` radians from where it began, with either sign. Each part of an offset
// ends about `gap` of the rig's scale away, unless it's left to travel.
pub fn random_trial(motions: [Motion], gap: F64, edit rng: Rng) -> Trial {
  frame_count = if rng.chance(0.3) { [2, 3, 64, 65, 66][rng.below(5)] } else { 2 + rng.below(139) }
  scale = [1.0, 1.0, 100.0, 1e-30, 1e30][rng.below(5)]
  var rig = random_rig(motions, frame_count, scale, edit rng)
  if rng.chance(0.5) { rig = rig.with_slides(scale, edit rng) }

  var rotations = copy rig.animation.rotations
  for joint, first in rig.animation.pose(0) {
    rotations[rotations.size - motions.size + joint] = nudged(first, gap, edit rng)
  }

  var slides = rig.animation.slides.filter_map(given => given)
  for edit slide in slides {
    (first, last) = (slide.offsets[0], slide.offsets[frame_count - 1])
    parts = List.filled_by(3, axis => {
      travels = rng.chance(0.3) and not plain.meets(rig.animation, slide.joint, axis)
      if travels {
        last.component(axis)
      } else {
        first.component(axis) + F32(gap * scale * rng.normal())
      }
    })

    slide.offsets[frame_count - 1] = vec3(parts[0], parts[1], parts[2])
  }

  angles = [default_max_angle, default_max_angle, two_degrees, 0.0, 1e-5, pi]
  Trial {
    animation: Animation.new(rig.animation.skeleton, rotations, slides),
    markers: rig.markers,
    max_angle: angles[rng.below(angles.size)],
  }
}

// Like `random_trial`, but with limits that are about as large as the gaps, and many plants at the
// ends. Some of its joints repeat their first rotation exactly.
pub fn planted_trial(motions: [Motion], edit rng: Rng) -> Trial {
  gap = F64(10.0).pow(-2.5 - 1.5 * rng.float())
  Trial { animation: gapped, markers: given, .. } = random_trial(motions, gap, edit rng)
  last = gapped.frame_count - 1

  var rotations = copy gapped.rotations
  for joint, first in gapped.pose(0) {
    if rng.chance(0.3) { rotations[last * motions.size + joint] = first }
  }

  var slides = gapped.slides.filter_map(own => own)
  for edit slide in slides {
    slide.limit = plain_loops.slide_gap(gapped, slide.joint) * near_half(edit rng)
    if rng.chance(0.5) {
      slide.limit += 10.0 * gap * slide.offsets[0].to_f64().length()
    }
  }

  animation = Animation.new(gapped.skeleton, rotations, slides)
  markers = given.map(marker => {
    apart = plain_loops.marker_gap(animation, marker)
    tolerance = if apart > 0.0 { apart * near_half(edit rng) } else { marker.tolerance }
    plants = [0, last].filter(_ => rng.chance(0.35)).map(frame => {
      share = [0.0, 0.01, 0.1, 0.5, 1.0][rng.below(5)]
      Plant { start: frame, end: frame + 1, tolerance: min(tolerance, F64.max_value()) * share }
    })

    Marker { ..marker, tolerance, plants }
  })

  Trial { animation, markers, max_angle: 3.0 * gap * near_half(edit rng) }
}

// A limit needs to be half of a gap, and this is from a little under that to well over it.
fn near_half(edit rng: Rng) -> F64 { 0.4 * F64(10.0).pow(rng.float()) }

fn nudged(rotation: Rotation, gap: F64, edit rng: Rng) -> Rotation {
  [x, y, z, w] =
    rotation.times(turn(gap * rng.normal(), gap * rng.normal(), gap * rng.normal())).parts
  sign: F32 = if rng.chance(0.5) { -1.0 } else { 1.0 }
  space.Quat { parts: [x * sign, y * sign, z * sign, w * sign] }
}

fn expect_a_loop(trial: Trial, closed: Clip) {
  clip = Clip.from_bytes(closed.to_bytes())
  expect_faithful(clip, trial.animation, trial.markers, trial.max_angle)
  expect_closed(clip, trial.animation)

  open = shrink(trial.animation, trial.markers, trial.max_angle)
  trial.expect_no_needless_twitch(clip, open)

  moving_count = clip.skeleton.joints.size - clip.constant_count()
  expect clip.to_bytes().size - open.to_bytes().size
    <= 1 + 16 * moving_count + 25 * clip.sliding_joints().size
}

test "any rig that repeats its first frame is closed" (motions: Motions, seed: Int) {
  var rng = random.new(seed)
  trial = random_trial(motions, 0.0, edit rng)
  expect_a_loop(trial, shrink_loop(trial.animation, trial.markers, trial.max_angle))
}

// Whether one end's true pose and meeting parts are within half of every limit at the other end.
fn can_repeat(trial: Trial, from: Int, to: Int) -> Bool {
  Trial { animation, markers, max_angle } = trial
  joints = animation.skeleton.joints
  offsets = List.filled_by(joints.size, joint => {
    parts = List.filled_by(3, axis => {
      animation.offset(if plain.meets(animation, joint, axis) { from } else { to }, joint)
        .component(axis)
    })

    vec3(parts[0], parts[1], parts[2])
  })

  for joint, offset in offsets {
    angle = angle_between(animation.pose(from)[joint], animation.pose(to)[joint])
    distance = plain.offset_distance(offset, animation.offset(to, joint))
    if angle > max_angle / 2.0 or distance > animation.limit(joint) / 2.0 { return false }
  }

  markers.all(marker => {
    plain.distance_from(animation.pose(from), offsets, animation, marker, to)
      <= marker.tolerances(to, 1)[0] / 2.0
  })
}

fn expect_a_loop_or_a_reason(trial: Trial) {
  last = trial.animation.frame_count - 1
  (first_pose, last_pose) = (trial.animation.pose(0), trial.animation.pose(last))
  gaps =
    List.filled_by(first_pose.size, joint => angle_between(first_pose[joint], last_pose[joint]))
  if gaps.find_where(gap => gap.to_degrees() > 5.0) is some(joint) {
    expect shrink_loop(trial.animation, trial.markers, trial.max_angle) fails :not_a_loop(joint)
    return
  }

  clip = shrink_loop(trial.animation, trial.markers, trial.max_angle) catch reason {
    trial.expect_to_blame(reason)
    expect not can_repeat(trial, 0, last) and not can_repeat(trial, last, 0)
    expect not trial.is_sure_to_close()
    return
  }

  expect_a_loop(trial, clip)
}

test "any rig that nearly repeats is closed within its limits, or has reason to be refused" (
  motions: Motions,
  seed: Int,
) {
  var rng = random.new(seed)
  trial = random_trial(motions, F64(10.0).pow(-1.0 - 6.0 * rng.float()), edit rng)
  expect_a_loop_or_a_reason(trial)
}

test "so is any rig that's planted at its ends, and is near its limits" (
  motions: Motions,
  seed: Int,
) {
  var rng = random.new(seed)
  expect_a_loop_or_a_reason(planted_trial(motions, edit rng))
}

// There's an x for each of these rigs that was closed when loops were first added.
test "a loop that has been closed before is still closed" {
  was_closed = [
    "..xxxx..xxxxxx.x.x.x.xx...xx....xxx..xxxx.x.xx...xxxx.x..xxxxx.x......x..x...xxxx.x.xxxx.x",
    "x...xx....x...xxxxxxxxxx.xxxxxxxx..x.x.....x.x.xx....xx...x.xxx.xxx.x.xx.xx....x.xxxxx...x",
    "x.x.x..xx..x.xx..x.xx.x..xx.xx.x....xxxx.....x.x..x.....x.x..x.x.x.xxxx..x.xxxx.....xxx..x",
    "xxxxxxxx.xxx.xx.....xxxxxxx...xxx..x..x.xx.x...x.xx..xxx.x...xxx.x.....xx....xx.xxx.x...x.",
  ].join("")

  var rng = random.new(3)
  for mark in was_closed.bytes {
    trial = planted_trial(random_motions(edit rng), edit rng)
    if mark == 'x' {
      expect shrink_loop(trial.animation, trial.markers, trial.max_angle) succeeds
    }
  }
}
