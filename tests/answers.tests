// Tuning mustn't change any answer. These checksums came from the package as it was first built.

import clipshrink { Animation, Clip, Marker, Skeleton, shrink, shrink_loop }
import crc
import random
import ../bench/library/humanoid
import ../demo/walker { walker }
import ./helpers/loop_rigs { walk_markers, walk_with_two_gaps }
import ./helpers/random_loops { planted_trial, random_trial }
import ./helpers/random_rigs { random_motions, random_rig }
import ./helpers/rigs { two_degrees }
import ./plain_loops { Trial }

// Covers the saved bytes, the poses at frames and between them, and the measured drift.
fn checksum(animation: Animation, markers: [Marker]) -> u32 {
  bytes = shrink(animation, markers, two_degrees).to_bytes()
  clip = Clip.from_bytes(bytes)
  var answers = copy bytes, pose = clip.pose(0)
  for step in 0..=4 * (clip.frame_count - 1) by 3 {
    clip.sample_between(F64(step) / 4.0, edit pose)
    for rotation in pose { answers.put_le32s(rotation.parts, part => part.bits()) }
  }

  drift = clipshrink.measure(clip, animation, markers)
  answers.put_le64s(drift.distances + [drift.angle], number => number.bits())
  crc.crc32c(0, answers)
}

test "whole characters get the answers that they always did" {
  walk = walker(150)
  expect checksum(walk.animation, walk.markers) == 1_800_479_704

  capture = humanoid.capture(150, 7)
  animation = Animation.new(Skeleton.new(capture.joints), capture.rotations)
  expect checksum(animation, capture.markers) == 1_147_336_118
}

test "so do rigs with every kind of motion" {
  var rng = random.new(1), total = u32(0)
  for _ in 0..40 {
    motions = random_motions(edit rng)
    rig = random_rig(motions, 1 + rng.below(140), 1.0, edit rng)
    total = crc.crc32c(total, checksum(rig.animation, rig.markers).le_bytes())
  }

  expect total == 1_839_888_414
}

// This one came from the package as it was before there were loops.
test "so do rigs that slide, with their offsets at frames and between them" {
  var rng = random.new(2), answers = List<u8>()
  for _ in 0..20 {
    motions = random_motions(edit rng)
    rig = random_rig(motions, 1 + rng.below(140), 1.0, edit rng).with_slides(1.0, edit rng)
    answers.put_le32(checksum(rig.animation, rig.markers))

    clip = Clip.from_bytes(shrink(rig.animation, rig.markers).to_bytes())
    var offsets = clip.offsets(0)
    for step in 0..=2 * (clip.frame_count - 1) {
      clip.sample_offsets_between(F64(step) / 2.0, edit offsets)
      for offset in offsets {
        answers.put_le32s([offset.x, offset.y, offset.z], part => part.bits())
      }
    }
  }

  expect crc.crc32c(0, answers) == 1_406_535_030
}

test "a looped walk with a planted foot has its pinned bytes" {
  bytes = shrink_loop(walk_with_two_gaps(), walk_markers()).to_bytes()
  expect bytes.size == 6609 and crc.crc32c(0, bytes) == 3_851_823_900
}

// Returns the refusal's text, or else the saved bytes and what they give at the seam and beside it.
fn loop_answers(trial: Trial) -> List<u8> {
  closed = shrink_loop(trial.animation, trial.markers, trial.max_angle) catch reason {
    return concat(["{reason}"])
  }

  var answers = closed.to_bytes()
  clip = Clip.from_bytes(answers)
  last = F64(clip.frame_count - 1)
  var pose = clip.pose(0), offsets = clip.offsets(0)
  for time in [0.0, 0.25, last - 0.25, last] {
    clip.sample_between(time, edit pose)
    clip.sample_offsets_between(time, edit offsets)
    for rotation in pose { answers.put_le32s(rotation.parts, part => part.bits()) }
    for offset in offsets {
      answers.put_le32s([offset.x, offset.y, offset.z], part => part.bits())
    }
  }

  answers
}

test "generated loops that repeat, or nearly do, have their pinned bytes or refusals" {
  var rng = random.new(4), total = u32(0)
  for _ in 0..200 {
    gap = if rng.chance(0.2) { 0.0 } else { F64(10.0).pow(-1.0 - 6.0 * rng.float()) }
    total = crc.crc32c(total, loop_answers(random_trial(random_motions(edit rng), gap, edit rng)))
  }

  expect total == 1_534_752_751
}

test "generated loops that are planted at their ends have their pinned bytes or refusals" {
  var rng = random.new(5), total = u32(0)
  for _ in 0..1000 {
    total = crc.crc32c(total, loop_answers(planted_trial(random_motions(edit rng), edit rng)))
  }

  expect total == 2_359_497_772
}
