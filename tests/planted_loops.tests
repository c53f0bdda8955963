// Loops in which a marker is planted at one end. Each has 101 frames, numbered f.

import clipshrink {
  Animation, Clip, Joint, Marker, Offset, Plant, Skeleton, Slide, default_max_angle, shrink,
  shrink_loop,
}
import math { pi, tau }
import vectors { vec3 }
import ./helpers/checked { looped }
import ./helpers/loop_rigs {
  gapped, gapped_walk, hand, sway, turning, walk_markers, walk_with_two_gaps,
}
import ./helpers/rigs { animate, degrees, origin, turn, two_degrees, with_slides }
import ./plain { angle_between }

// The frames on both sides of the seam, in the order that they're played.
const coming_round = [99, 100, 0, 1]

fn early(tolerance: F64) -> Plant { Plant { start: 0, end: 20, tolerance } }

fn late(tolerance: F64) -> Plant { Plant { start: 81, end: 101, tolerance } }

// A marker that's 1 from its joint, with a tolerance of 0.001.
fn foot(joint: Int, plants: [Plant] = []) -> Marker {
  Marker { ..hand(0.001), joint, plants: copy plants }
}

// How far it is through a swing of 20 frames, from 0 to 1. It's 0 if none is under way.
fn progress(starts: [F64], f: F64) -> F64 {
  starts.sum(start => if start < f < start + 20.0 { (f - start) / 20.0 } else { 0.0 })
}

fn swing(starts: [F64], f: F64) -> F64 { 0.4 * (pi * progress(starts, f)).sin() }

// A root that repeats exactly, and a child that only turns in its swings.
fn resting_pair(starts: [F64]) -> Animation {
  turning(2, (joint, f) => if joint == 0 { sway(f) } else { swing(starts, f) })
}

fn step(clip: Clip, joint: Int, from: Int, to: Int) -> F64 {
  angle_between(clip.pose(from)[joint], clip.pose(to)[joint])
}

fn expect_still(clip: Clip, joint: Int) {
  for from in coming_round {
    for to in coming_round { expect step(clip, joint, from, to) <= degrees(0.001) }
  }
}

test "a resting joint doesn't flick for a plant above it" {
  max_angle = each(default_max_angle, two_degrees)
  expect_still(looped(resting_pair([20.0, 70.0]), [foot(0, [early(0.0001)])], max_angle), 1)
}

test "the walker's resting head doesn't flick for its planted foot" {
  head = 5
  walk = gapped_walk([(0, vec3(0.0005, 0.0, 0.0))])
  glancing = animate(walk.skeleton, 101, (joint, f) => {
    if joint == head { turn(0.0, swing([20.0, 70.0], F64(f)), 0.0) } else { walk.pose(f)[joint] }
  })

  expect_still(looped(glancing, walk_markers()), head)
}

test "a resting slide doesn't flick for a plant above it" {
  offsets: List<Offset> = List.filled_by(101, f => {
    vec3(0.03 * (tau * progress([20.0, 70.0], F64(f))).sin(), 0.0, 0.0).to_f32()
  })

  pair = resting_pair([])
  sliding = with_slides(pair, [Slide { joint: 1, offsets, limit: 0.001 }])
  markers = [foot(0, [early(0.0001)])]
  for clip in [looped(sliding, markers), shrink(sliding, markers)] {
    for frame in coming_round { expect clip.offset(frame, 1).x.is_near(0.000968, 0.0000005) }
  }
}

test "a resting joint whose pivot has no tolerance doesn't flick for a plant above it" {
  pivot = Marker { joint: 1, offset: vec3(0.0, 0.0, 0.0), tolerance: 0.0 }
  expect_still(looped(resting_pair([20.0, 70.0]), [foot(0, [early(0.0001)]), pivot]), 1)
}

test "a jump between the shrunk ends becomes two half steps" {
  clip = looped(resting_pair([20.0]), [foot(0, [early(0.0001)])])
  expect step(clip, 1, 99, 100).is_near(degrees(0.098), degrees(0.0005))
  expect step(clip, 1, 0, 1).is_near(degrees(0.098), degrees(0.0005))
}

test "travel stays as it's shrunk, though the other end's plant has no tolerance" {
  root = gapped([0.0004])
  offsets: List<Offset> =
    List.filled_by(101, f => vec3(0.0, 0.0, 0.01 * F32(f) + 0.3 * (0.3 * F32(f)).sin()))
  hips = with_slides(root, [Slide { joint: 0, offsets, limit: 0.001 }])
  markers = [foot(0, [early(0.0)])]
  shrunk = shrink(hips, markers).offset(100, 0)
  expect shrunk != offsets[100] and looped(hips, markers).offset(100, 0) == shrunk
}

// An F64 position can't show that halfway would move this marker by 1.5 mm.
test "a joint stays with its plant far from the origin" {
  far = Skeleton.new([Joint { parent: none, offset: vec3(1e15, 0.0, 0.0) }])
  apart = Animation.new(far, gapped([0.003]).rotations)
  marker = Marker {
    joint: 0,
    offset: vec3(0.0, 0.0, 1.0),
    tolerance: 100.0,
    plants: [early(0.0001)],
  }

  expect looped(apart, [marker]).pose(0) == apart.pose(0)
}

test "the hips can stay with a planted foot while a wrist comes halfway" {
  _ = looped(walk_with_two_gaps(), walk_markers())
}

test "a root can stay with its plant while its child comes halfway" {
  _ = looped(gapped([0.0004, 0.0008]), [foot(0, [each(early(0.00001), late(0.00001))]), foot(1)])
}

test "a plant under one root leaves another root's seam as it would be without it" {
  roots = Skeleton.new(List.filled(2, Joint { parent: none, offset: origin }))
  pair = Animation.new(roots, gapped([0.0004, 0.0004]).rotations)
  planted = looped(pair, [foot(0, [early(0.0)]), foot(1)])
  free = looped(pair, [foot(0), foot(1)])
  for frame in [0, 100] {
    expect planted.pose(frame) == [turn(0.0, 0.0, 0.0), free.pose(frame)[1]]
  }
}

test "a refusal names the joint whose own ends are too far apart" {
  marker = Marker { ..foot(1, [late(0.0001)]), offset: vec3(0.03, 0.0, 0.0) }
  expect shrink_loop(gapped([degrees(0.4), degrees(2.0)]), [marker]) fails :loop_breaks_max_angle(1)
}

test "a refusal names the marker whose own ends are too far apart" {
  walk = gapped_walk([(0, vec3(0.0005, 0.0, 0.0)), (35, vec3(degrees(0.3), 0.0, 0.0))])
  expect shrink_loop(walk, walk_markers()) fails :loop_breaks_tolerance(10)

  markers = [foot(0, [early(0.0001)]), foot(1)]
  expect shrink_loop(gapped([0.0005, 0.003]), markers) fails :loop_breaks_tolerance(1)
}

test "travel doesn't count toward a marker's gap" {
  pair = gapped([0.0005, 0.003])
  offsets: List<Offset> = List.filled_by(101, f => vec3(0.0, 0.0, 0.02 * F32(f)))
  hips = Slide { joint: 0, offsets, limit: 0.001 }
  traveling = with_slides(pair, [hips])
  expect shrink_loop(traveling, [foot(0), foot(1)]) fails :loop_breaks_tolerance(1)
}

test "markers that could each meet alone are said to conflict" {
  pair = gapped([0.0006, 0.0])
  markers = [foot(0, [early(0.0001)]), foot(0, [late(0.0001)])]
  for marker in markers { _ = looped(pair, [marker]) }
  expect shrink_loop(pair, markers) fails :loop_limits_conflict(0 | 1)
  expect shrink_loop(pair, [foot(1)] + markers + [foot(1)]) fails :loop_limits_conflict(1 | 2)
}

// The left heel is the first marker that a halfway seam breaks, but the hips can stay with it.
test "a planted foot isn't named for a conflict in a hand" {
  walk = gapped_walk([(0, vec3(0.0003, 0.0, 0.0)), (36, vec3(0.004, 0.0, 0.0))])
  var markers = walk_markers()
  thumb = markers[10]
  markers.push(Marker { ..thumb, tolerance: 0.01, plants: [early(0.0001)] })
  _ = looped(walk, markers)

  markers[10] = Marker { ..thumb, tolerance: 0.01, plants: [late(0.0001)] }
  expect shrink_loop(walk, markers) fails :loop_limits_conflict(10 | 15)
}
