// Pinned answers: the very bytes, poses and refusals that some fixed inputs get. Tuning and tidying
// mustn't change any of them, and a saved file has to go on loading with the same poses.

import clipshrink { Animation, Clip, Joint, Marker, Plant, Skeleton, shrink, shrink_loop }
import crc
import math { pi }
import random
import vectors { vec3 }
import ../bench/library/humanoid
import ../demo/walker { walker }
import ./helpers/loop_rigs {
  hand, swaying, there_and_back, turning, walk_markers, walk_with_two_gaps,
}
import ./helpers/random_loops { planted_trial, random_trial }
import ./helpers/random_rigs { random_motions, random_rig }
import ./helpers/rigs { animate, tip, turn, two_degrees }
import ./plain_loops { Trial }

// Covers the saved bytes, the poses at frames and between them, and the measured drift.
fn checksum(animation: Animation, markers: [Marker]) -> u32 {
  bytes = shrink(animation, markers, two_degrees).to_bytes()
  clip = Clip.from_bytes(bytes)
  var answers = copy bytes, pose = clip.pose(0)
  for step in 0..=4 * (clip.frame_count - 1) by 3 {
    clip.sample_between(F64(step) / 4.0, edit pose)
    for rotation in pose { answers.put_le32s(rotation.parts, part => part.bits()) }
  }

  drift = clipshrink.measure(clip, animation, markers)
  answers.put_le64s(drift.distances + [drift.angle], number => number.bits())
  crc.crc32c(0, answers)
}

test "whole characters have their pinned bytes, poses and drift" {
  walk = walker(150)
  expect checksum(walk.animation, walk.markers) == 1_800_479_704

  capture = humanoid.capture(150, 7)
  animation = Animation.new(Skeleton.new(capture.joints), capture.rotations)
  expect checksum(animation, capture.markers) == 1_147_336_118
}

test "the demo's walker has its pinned bytes at the default angle" {
  walk = walker(600)
  bytes = shrink(walk.animation, walk.markers).to_bytes()
  expect bytes.size == 29_238 and crc.crc32c(0, bytes) == 2_325_965_375
}

test "rigs with every kind of motion have their pinned bytes, poses and drift" {
  var rng = random.new(1), total = u32(0)
  for _ in 0..40 {
    motions = random_motions(edit rng)
    rig = random_rig(motions, 1 + rng.below(140), 1.0, edit rng)
    total = crc.crc32c(total, checksum(rig.animation, rig.markers).le_bytes())
  }

  expect total == 1_839_888_414
}

test "rigs that slide have their pinned bytes, poses, offsets and drift" {
  var rng = random.new(2), answers = List<u8>()
  for _ in 0..20 {
    motions = random_motions(edit rng)
    rig = random_rig(motions, 1 + rng.below(140), 1.0, edit rng).with_slides(1.0, edit rng)
    answers.put_le32(checksum(rig.animation, rig.markers))

    clip = Clip.from_bytes(shrink(rig.animation, rig.markers).to_bytes())
    var offsets = clip.offsets(0)
    for step in 0..=2 * (clip.frame_count - 1) {
      clip.sample_offsets_between(F64(step) / 2.0, edit offsets)
      for offset in offsets {
        answers.put_le32s([offset.x, offset.y, offset.z], part => part.bits())
      }
    }
  }

  expect crc.crc32c(0, answers) == 1_406_535_030
}

test "cycles that aren't shrunk as loops have their pinned sizes" {
  expect shrink(swaying(0.0), [hand()]).to_bytes().size == 84

  walk = walker(101)
  markers = walk.markers.map(marker => Marker { ..marker, plants: [] })
  expect shrink(there_and_back(walk.animation), markers).to_bytes().size == 5225
}

test "a steady turn that no limit minds has its pinned bytes" {
  drifting = turning(2, (joint, f) => if joint == 1 { 0.005 * f } else { 0.0 })
  bytes = shrink(drifting, [], pi).to_bytes()
  expect bytes.size == 71 and crc.crc32c(0, bytes) == 1_337_782_857
}

test "a looped walk with a planted foot has its pinned bytes" {
  bytes = shrink_loop(walk_with_two_gaps(), walk_markers()).to_bytes()
  expect bytes.size == 6609 and crc.crc32c(0, bytes) == 3_851_823_900
}

// Returns the refusal's text, or else the saved bytes and what they give at the seam and beside it.
fn loop_answers(trial: Trial) -> List<u8> {
  closed = shrink_loop(trial.animation, trial.markers, trial.max_angle) catch reason {
    return concat(["{reason}"])
  }

  var answers = closed.to_bytes()
  clip = Clip.from_bytes(answers)
  last = F64(clip.frame_count - 1)
  var pose = clip.pose(0), offsets = clip.offsets(0)
  for time in [0.0, 0.25, last - 0.25, last] {
    clip.sample_between(time, edit pose)
    clip.sample_offsets_between(time, edit offsets)
    for rotation in pose { answers.put_le32s(rotation.parts, part => part.bits()) }
    for offset in offsets {
      answers.put_le32s([offset.x, offset.y, offset.z], part => part.bits())
    }
  }

  answers
}

test "generated loops that repeat, or nearly do, have their pinned bytes or refusals" {
  var rng = random.new(4), total = u32(0)
  for _ in 0..200 {
    gap = if rng.chance(0.2) { 0.0 } else { F64(10.0).pow(-1.0 - 6.0 * rng.float()) }
    total = crc.crc32c(total, loop_answers(random_trial(random_motions(edit rng), gap, edit rng)))
  }

  expect total == 1_534_752_751
}

test "generated loops that are planted at their ends have their pinned bytes or refusals" {
  var rng = random.new(5), total = u32(0)
  for _ in 0..1000 {
    total = crc.crc32c(total, loop_answers(planted_trial(random_motions(edit rng), edit rng)))
  }

  expect total == 2_359_497_772
}

// Only the last bit of how the margin for rounding is applied decides between these two seams.
test "a loop has its pinned bytes on each side of the tolerance that lets a joint ease" {
  joints = [
    Joint { parent: none, offset: vec3(49_209_340_000.0, 0.0, 0.0) },
    Joint { parent: 0, offset: vec3(0.0, 0.0, 1.0) },
  ]

  far = animate(Skeleton.new(joints), 3, (joint, f) => {
    turn([0.0, 0.3, 0.0008115705274757137][f], 0.1 * F64(joint), 0.0)
  })

  foot = Marker { ..tip(0, 1.0), plants: [Plant { start: 0, end: 1, tolerance: 0.0 }] }
  (tolerance, expected) =
    each((0.002092079252309152, 105_309_582), (0.0020920792523091524, 769_184_293))
  expect crc.crc32c(0, shrink_loop(far, [tip(1, tolerance), foot], 0.01).to_bytes()) == expected
}

// There's an x for each of these rigs that has to close. The others may.
test "the generated loops that are pinned as closing are closed" {
  marks = [
    "..xxxx..xxxxxx.x.x.x.xx...xx....xxx..xxxx.x.xx...xxxx.x..xxxxx.x......x..x...xxxx.x.xxxx.x",
    "x...xx....x...xxxxxxxxxx.xxxxxxxx..x.x.....x.x.xx....xx...x.xxx.xxx.x.xx.xx....x.xxxxx...x",
    "x.x.x..xx..x.xx..x.xx.x..xx.xx.x....xxxx.....x.x..x.....x.x..x.x.x.xxxx..x.xxxx.....xxx..x",
    "xxxxxxxx.xxx.xx.....xxxxxxx...xxx..x..x.xx.x...x.xx..xxx.x...xxx.x.....xx....xx.xxx.x...x.",
  ].join("")

  var rng = random.new(3)
  for mark in marks.bytes {
    trial = planted_trial(random_motions(edit rng), edit rng)
    if mark == 'x' {
      expect shrink_loop(trial.animation, trial.markers, trial.max_angle) succeeds
    }
  }
}
