// Slow motion mustn't pop. It's the likeliest to, since a joint that hardly moves is held still.

import clipshrink { Animation, Clip, Marker, Rotation, shrink }
import math { tau }
import random
import vectors { vec3 }
import ./helpers/rigs { animate, chain, degrees, turn, two_degrees }
import ./plain { angle_between, expect_faithful, largest_jump }

// No turn about y moves this marker.
const on_axis = Marker { joint: 0, offset: vec3(0.0, -0.25, 0.0), tolerance: 0.001 }

fn lone_joint(frame_count: Size, rotation: fn(Int) -> Rotation) -> Animation {
  animate(chain(1, 0.0), frame_count, (_, frame) => rotation(frame))
}

fn slow_turn() -> Animation {
  lone_joint(600, frame => turn(0.0, degrees(0.06 * F64(frame)), 0.0))
}

fn gentle_nod() -> Animation {
  lone_joint(600, frame => turn(degrees(1.5 * (tau * F64(frame) / 120.0).sin()), 0.0, 0.0))
}

fn turned_between(clip: Clip, from: Int, to: Int) -> F64 {
  angle_between(clip.pose(from)[0], clip.pose(to)[0])
}

fn expect_no_step_over(limit: F64, clip: Clip) {
  for frame in 1..clip.frame_count { expect turned_between(clip, frame - 1, frame) <= limit }
}

test "the angle that's left out is a quarter of a degree" {
  expect clipshrink.default_max_angle == degrees(0.25)
  expect shrink(gentle_nod(), []).to_bytes() == shrink(gentle_nod(), [], degrees(0.25)).to_bytes()
}

test "a slow turn that no marker sees doesn't pop" {
  markers: List<Marker> = if each(false, true) { [on_axis] } else { [] }
  clip = shrink(slow_turn(), markers)
  expect_faithful(clip, slow_turn(), markers, degrees(0.25))
  expect_no_step_over(degrees(0.56), clip)
}

test "a gentle nod doesn't vanish" {
  clip = shrink(gentle_nod(), [])
  expect_faithful(clip, gentle_nod(), [], degrees(0.25))
  expect clip.constant_count() == 0
  expect degrees(2.5) <= turned_between(clip, 30, 90) <= degrees(3.5)
}

test "a tremble is found constant at the default angle" {
  trembling = lone_joint(600, frame => turn(0.0, degrees([0.02, -0.02][frame % 2]), 0.0))
  clip = shrink(trembling, [])
  expect clip.constant_count() == 1 and clip.to_bytes().size == 42
}

// A joint can be held for a segment if it turns by up to twice the angle in those 64 frames. These
// speeds are on both sides of that.
test "a slow turn keeps its steps at any angle, whether or not a marker sees it" (seed: Int) {
  var rng = random.new(seed)
  max_angle = F64(10.0).pow(0.5 - 7.0 * rng.float())
  (start, speed) = (tau * rng.float(), max_angle * rng.normal() / 32.0)
  turning = lone_joint(130, frame => turn(0.0, start + speed * F64(frame), 0.0))
  off_axis = Marker { joint: 0, offset: vec3(1.0, 0.0, 0.0), tolerance: max_angle * rng.float() }
  choices: List<List<Marker>> = [[], [on_axis], [off_axis]]
  markers = choices[rng.below(choices.size)]
  expect_faithful(shrink(turning, markers, max_angle), turning, markers, max_angle)
}

test "a jump from one segment to the next can come close to twice the angle, but not over" {
  max_angle = degrees(each(0.25, 2.0, 10.0))
  turning = lone_joint(128, frame => turn(0.0, 1.99 * max_angle * F64(frame) / 63.0, 0.0))
  jump = largest_jump(shrink(turning, [], max_angle), turning)
  expect 1.98 * max_angle <= jump <= 2.0 * max_angle
}

test "at 2 degrees, a slow turn is held for each segment, and a gentle nod is dropped" {
  turned = shrink(slow_turn(), [], two_degrees)
  expect turned.to_bytes().size == 196
  expect_no_step_over(degrees(4.06), turned)

  nodded = shrink(gentle_nod(), [], two_degrees)
  expect nodded.constant_count() == 1 and nodded.to_bytes().size == 42
}

test "a quarter of the way through a fast turn, the blend is a little behind" {
  (step, expected) = each((90.0, 21.598), (30.0, 7.468))
  clip = shrink(lone_joint(2, frame => turn(0.0, degrees(step * F64(frame)), 0.0)), [], 0.0)
  var pose = clip.pose(0)
  clip.sample_between(0.25, edit pose)
  expect angle_between(pose[0], turn(0.0, degrees(expected), 0.0)) <= degrees(0.0005)
}
