// Generated rigs that are shrunk as loops, and judged by the plain model of a seam.

import clipshrink { Clip, shrink, shrink_loop }
import random
import vectors { vec3 }
import ../src/clip/clip
import ./helpers/random_loops { planted_trial, random_trial }
import ./helpers/random_rigs { Motions }
import ./plain { angle_between, expect_closed, expect_faithful }
import ./plain_loops { Trial }

fn expect_a_loop(trial: Trial, closed: Clip) {
  clip = Clip.from_bytes(closed.to_bytes())
  expect_faithful(clip, trial.animation, trial.markers, trial.max_angle)
  expect_closed(clip, trial.animation)

  open = shrink(trial.animation, trial.markers, trial.max_angle)
  trial.expect_no_needless_twitch(clip, open)

  moving_count = clip.skeleton.joints.size - clip.constant_count()
  expect clip.to_bytes().size - open.to_bytes().size
    <= 1 + 16 * moving_count + 25 * clip.sliding_joints().size
}

test "any rig that repeats its first frame is closed" (motions: Motions, seed: Int) {
  var rng = random.new(seed)
  trial = random_trial(motions, 0.0, edit rng)
  expect_a_loop(trial, shrink_loop(trial.animation, trial.markers, trial.max_angle))
}

// Whether one end's true pose and meeting parts are within half of every limit at the other end.
fn can_repeat(trial: Trial, from: Int, to: Int) -> Bool {
  Trial { animation, markers, max_angle } = trial
  joints = animation.skeleton.joints
  offsets = List.filled_by(joints.size, joint => {
    parts = List.filled_by(3, axis => {
      animation.offset(if plain.meets(animation, joint, axis) { from } else { to }, joint)
        .component(axis)
    })

    vec3(parts[0], parts[1], parts[2])
  })

  for joint, offset in offsets {
    angle = angle_between(animation.pose(from)[joint], animation.pose(to)[joint])
    distance = plain.offset_distance(offset, animation.offset(to, joint))
    if angle > max_angle / 2.0 or distance > animation.limit(joint) / 2.0 { return false }
  }

  markers.all(marker => {
    plain.distance_from(animation.pose(from), offsets, animation, marker, to)
      <= marker.tolerances(to, 1)[0] / 2.0
  })
}

fn expect_a_loop_or_a_reason(trial: Trial) {
  last = trial.animation.frame_count - 1
  (first_pose, last_pose) = (trial.animation.pose(0), trial.animation.pose(last))
  gaps =
    List.filled_by(first_pose.size, joint => angle_between(first_pose[joint], last_pose[joint]))
  if gaps.find_where(gap => gap.to_degrees() > 5.0) is some(joint) {
    expect shrink_loop(trial.animation, trial.markers, trial.max_angle) fails :not_a_loop(joint)
    return
  }

  clip = shrink_loop(trial.animation, trial.markers, trial.max_angle) catch reason {
    trial.expect_to_blame(reason)
    expect not can_repeat(trial, 0, last) and not can_repeat(trial, last, 0)
    expect not trial.is_sure_to_close()
    return
  }

  expect_a_loop(trial, clip)
}

test "any rig that nearly repeats is closed within its limits, or has reason to be refused" (
  motions: Motions,
  seed: Int,
) {
  var rng = random.new(seed)
  trial = random_trial(motions, F64(10.0).pow(-1.0 - 6.0 * rng.float()), edit rng)
  expect_a_loop_or_a_reason(trial)
}

test "any rig that's planted at its ends, near its limits, is closed or has reason to be refused" (
  motions: Motions,
  seed: Int,
) {
  var rng = random.new(seed)
  expect_a_loop_or_a_reason(planted_trial(motions, edit rng))
}
