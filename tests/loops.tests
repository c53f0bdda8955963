// Whole clips that are shrunk as loops. Each is saved and loaded before it's sampled.

import clipshrink {
  Animation, Clip, Joint, Marker, Plant, Rotation, Skeleton, Slide, default_max_angle, shrink,
  shrink_loop,
}
import math { pi, tau }
import vectors { vec3 }
import ../demo/walker { walker }
import ./helpers/checked { looped }
import ./helpers/loop_rigs { gapped, hand, sliding_root, sway, swaying, there_and_back, turning }
import ./helpers/rigs { animate, chain, degrees, origin, turn, with_slides }
import ./helpers/slide_rigs { on_joint, only_sliding, slide }
import ./plain { angle_between }

fn root_at(clip: Clip, time: F64) -> Rotation {
  var pose = clip.pose(0)
  clip.sample_between(time, edit pose)
  pose[0]
}

test "a sway that repeats its first frame is closed, but only when that's asked for" {
  expect looped(swaying(0.0), [hand()]).to_bytes().size <= 150

  open = shrink(swaying(0.0), [hand()])
  expect angle_between(open.pose(0)[0], open.pose(100)[0]).is_near(degrees(0.21), degrees(0.005))
}

test "a loop of two frames has one rotation throughout, and its exact travel" {
  turned = turning(1, (_, f) => 0.3 + 0.006 * f, 2)
  clip = looped(with_slides(turned, [slide(0, 0.0, f => (f, 0.0, 0.0), 2)]), [hand(0.004)])
  var offsets = clip.offsets(0)
  for time in [0.0, 0.25, 1.0] {
    expect angle_between(root_at(clip, time), turn(0.0, 0.303, 0.0)) <= 1e-6
    clip.sample_offsets_between(time, edit offsets)
    expect offsets[0].x == F32(time)
  }
}

test "a whole turn is closed, though its quaternion ends as its negative" {
  clip = looped(turning(1, (_, f) => tau * f / 100.0), [hand()])
  expect angle_between(root_at(clip, 99.5), turn(0.0, degrees(358.2), 0.0)) <= degrees(0.3)
  expect angle_between(root_at(clip, 0.5), turn(0.0, degrees(1.8), 0.0)) <= degrees(0.3)
}

test "ends that differ a little are closed" { _ = looped(swaying(0.0001), [hand()]) }

test "the walker's walk there and back is closed, for a few more bytes" {
  walk = walker(101)
  cycle = there_and_back(walk.animation)
  markers = walk.markers.map(marker => Marker { ..marker, plants: [] })
  expect looped(cycle, markers).to_bytes().size <= 6200
}

test "hips bob in a loop while they move forward" {
  hips = sliding_root(0.001, f => {
    (0.03 * (tau * f / 100.0).sin(), 0.95 + 0.02 * (tau * f / 50.0 + 1.0).sin(), 0.02 * f)
  })

  clip = looped(hips)
  (first, last) = (clip.offset(0, 0), clip.offset(100, 0))
  expect first.xy() == last.xy() and first.z.is_near(0.0, 0.001) and last.z.is_near(2.0, 0.001)

  open = shrink(hips, [])
  expect (open.offset(0, 0).x - open.offset(100, 0).x).abs().is_near(0.00036, 0.000005)
}

test "a joint that ends far from where it began is refused, even if no limit minds" {
  drifting = turning(2, (joint, f) => if joint == 1 { 0.005 * f } else { 0.0 })
  expect shrink_loop(drifting, [], pi) fails :not_a_loop(1)
}

test "no frames, or one, are a loop already" {
  short = turning(1, (_, f) => sway(f), each(0, 1))
  expect looped(short, [hand()]).to_bytes() == shrink(short, [hand()]).to_bytes()
}

test "the lowest joint that's over 5 degrees is named, ahead of any other reason" {
  gaps = [4.99, 0.0, -5.01, 170.0]
  drifting = turning(4, (joint, f) => sway(f) + degrees(gaps[joint]) * f / 100.0)
  expect shrink_loop(drifting, [hand()], each(default_max_angle, pi)) fails :not_a_loop(2)
  expect shrink_loop(drifting, [hand(-1.0)]) fails :bad_tolerance(0)
  expect shrink_loop(drifting, [], -1.0) fails :bad_max_angle
  _ = looped(swaying(degrees(4.99)), [], each(degrees(2.5), pi))
}

// A root's x rises to 1000 and comes back to this.
fn out_and_back(end: F64, limit: F64) -> Slide {
  slide(0, limit, f => (if f == 100.0 { end } else { 20.0 * min(f, 100.0 - f) }, 0.0, 0.0), 101)
}

fn returning(end: F64, limit: F64) -> Animation { only_sliding(out_and_back(end, limit)) }

test "ends meet while each can come halfway, and otherwise the limit is named" {
  _ = looped(swaying(degrees(0.499)))
  expect shrink_loop(swaying(degrees(0.501)), []) fails :loop_breaks_max_angle(0)

  _ = looped(swaying(0.00199), [hand(), hand(0.001)])
  expect shrink_loop(swaying(0.00201), [hand(), hand(0.001)]) fails :loop_breaks_tolerance(1)

  _ = looped(returning(0.5, 0.251))
  expect shrink_loop(returning(0.5, 0.249), []) fails :loop_breaks_slide_limit(0)
  expect shrink_loop(returning(0.5, 1.0), [hand(0.249)]) fails :loop_breaks_tolerance(0)
}

test "a refusal names an angle ahead of a slide, and a slide ahead of a marker" {
  markers = [hand(0.001)]
  (bent, straight) = (gapped([0.0, degrees(1.0)]), gapped([0.0, 0.0]))
  (tight, loose) = (out_and_back(0.5, 0.2), out_and_back(0.5, 0.3))
  expect shrink_loop(with_slides(bent, [tight]), markers) fails :loop_breaks_max_angle(1)
  expect shrink_loop(with_slides(straight, [tight]), markers) fails :loop_breaks_slide_limit(0)
  expect shrink_loop(with_slides(straight, [loose]), markers) fails :loop_breaks_tolerance(0)
}

// The root's gap moves the marker by 0.0015 at an x of 1, and by three times that at 3.
test "a marker's gap is measured with travel taken back to its value at the first frame" {
  (pair, markers) = (gapped([0.0015, 0.0]), [on_joint(1, 0.001)])
  outward = slide(1, 0.001, f => (1.0 + 0.02 * f, 0.0, 0.0), 101)
  inward = slide(1, 0.001, f => (3.0 - 0.02 * f, 0.0, 0.0), 101)
  expect shrink_loop(with_slides(pair, [outward]), markers) fails :loop_limits_conflict(0)
  expect shrink_loop(with_slides(pair, [inward]), markers) fails :loop_breaks_tolerance(0)
}

// No F32 is between these ends, so neither can come halfway.
test "a joint that only rounding keeps from meeting is named, and not a marker" {
  gap = 1.0 / 1024.0
  hips = sliding_root(
    0.6 * gap,
    f => (10_000.0 + if f == 100.0 { gap } else { min(f, 100.0 - f) }, 0.0, 0.0),
  )
  expect shrink_loop(hips, []) fails :loop_breaks_slide_limit(0)
  expect shrink_loop(hips, [hand(1.0)]) fails :loop_breaks_slide_limit(0)
}

fn planted(marker: Marker, frame: Int, tolerance: F64) -> Marker {
  Marker { ..marker, plants: [Plant { start: frame, end: frame + 1, tolerance }] }
}

test "an end that's planted comes less of the way, or none of it" {
  frame = each(0, 100)
  _ = looped(swaying(0.0004), [planted(hand(), frame, each(0.0, 1e-9, 0.0001))])
  _ = looped(returning(0.5, 1.0), [planted(hand(1.0), frame, 0.0)])

  foot = planted(hand(0.001), frame, 0.0002)
  _ = looped(swaying(0.00119), [foot])
  expect shrink_loop(swaying(0.00121), [foot]) fails :loop_breaks_tolerance(0)
}

test "one foot may be planted at the first frame, and the other at the last" {
  legs = Skeleton.new([none, some(0), some(0)].map(parent => Joint { parent, offset: origin }))
  stride = animate(legs, 101, (joint, f) => {
    turn(0.0, sway(F64(f)) + if joint > 0 { 0.00001 * F64(f) } else { 0.0 }, 0.0)
  })

  (left, right) = (Marker { ..hand(), joint: 1 }, Marker { ..hand(), joint: 2 })
  _ = looped(stride, [planted(left, 0, 0.0), planted(right, 100, 0.0)])
}

test "a planted foot stays put if its leg makes up for the hips' gap" {
  stride = turning(2, (joint, f) => sway(f) + 0.00004 * if joint == 0 { f } else { -f })
  swinging = planted(hand(0.01), 100, 0.0001)
  foot = Marker { ..hand(0.0001), joint: 1 }
  _ = looped(stride, [swinging, foot])
}

// An F64 position can't show a millimeter along the axis that this root is so far along.
test "a gap isn't hidden by the rounding far from the origin" {
  far = Skeleton.new([Joint { parent: none, offset: vec3(each(F32(1e15), 3e38), 0.0, 0.0) }])
  marker = Marker { joint: 0, offset: vec3(0.0, 0.0, 1.0), tolerance: 0.001 }
  apart = animate(far, 101, (_, f) => turn(0.0, 0.00003 * F64(f - 50), 0.0))
  expect shrink_loop(apart, [marker]) fails :loop_breaks_tolerance(0)

  cycle = there_and_back(apart)
  expect looped(cycle, [marker]).pose(100) == cycle.pose(100)
}

test "a pivot with no tolerance doesn't keep its joint's ends from meeting" {
  arm = Animation.new(chain(1), swaying(0.0001).rotations)
  _ = looped(arm, [Marker { joint: 0, offset: origin, tolerance: 0.0 }])
}

// Each segment holds one rotation, which is 0.2 degrees from the true ends.
test "a seam adds no twitch to a joint that's at rest on both sides of it" {
  idle = turning(
    1,
    (_, f) => degrees(if f % 191.0 == 0.0 { 0.0 } else if 64.0 <= f < 128.0 { 30.0 } else { 0.4 }),
    192,
  )
  clip = looped(idle)
  expect angle_between(clip.pose(0)[0], idle.pose(0)[0]) > degrees(0.19)
  expect clip.pose(190) == clip.pose(191) and clip.pose(0) == clip.pose(1)
}

test "a joint that only trembles is constant in a loop" {
  trembling = turning(2, (joint, f) => if joint == 0 { sway(f) } else { 0.0001 * f.sin() })
  clip = looped(trembling, [Marker { ..planted(hand(), 100, 0.0005), joint: 1 }])
  expect clip.constant_count() == 1
  for frame in 0..101 { expect clip.pose(frame)[1] == clip.pose(50)[1] }
}

test "a part is travel once its ends are over a thousandth of its range apart" {
  (met, traveled) = (looped(returning(1.0, 0.6)), looped(returning(1.001, 0.6)))
  expect met.offset(0, 0) == met.offset(100, 0)
  expect traveled.offset(0, 0).x < traveled.offset(100, 0).x
  _ = looped(returning(1.001, 0.0))
}
