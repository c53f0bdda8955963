// Whole clips whose joints slide. Each is saved and loaded before it's sampled.

import clipshrink { Animation, Clip, Offset, Slide }
import math { tau }
import random
import vectors { vec3 }
import ../demo/walker { walker }
import ./helpers/checked { shrunk }
import ./helpers/random_rigs { Motions, random_rig }
import ./helpers/rigs { animate, chain, origin, tip, turn, with_slides }
import ./helpers/slide_rigs { boom, extension, on_joint, only_sliding, slide }
import ./plain

fn root_offset_at(clip: Clip, time: F64) -> Offset {
  var offsets = clip.offsets(0)
  clip.sample_offsets_between(time, edit offsets)
  offsets[0]
}

test "a root that travels stays on its line, in a ninth of the space" {
  clip = shrunk(only_sliding(slide(0, 0.001, f => (0.0, 0.0, 0.02 * f))))
  expect clip.to_bytes().size <= 800
  for frame in 0..600 { expect clip.offset(frame, 0).xy() == origin.xy() }

  between = root_offset_at(clip, 100.25)
  expect between.z.is_near(2.005, 0.0011) and between.xy() == origin.xy()
}

test "the tip of a boom that extends is held to its tolerance" {
  hook = on_joint(1, 0.001)
  clip = shrunk(boom([extension()]), [hook])
  expect clip.skeleton.joints[1].offset == vec3(0.1, 0.0, 0.0) and clip.sliding_joints() == [1]

  drift = clipshrink.measure(clip, boom([]), [hook])
  expect drift.distances[0].is_near(2.995, 0.0011) and drift.offset_distance.is_near(2.995, 0.0011)
}

test "a walker whose hips travel keeps its markers and plants, even far from the origin" {
  (start, max_size) = each((0.0, 35_000), (1000.0, 40_000))
  hips = slide(0, 0.001, f => {
    (0.03 * (tau * f / 66.0).sin(), 0.95 + 0.02 * (tau * f / 33.0).sin(), start + 0.02 * f)
  })

  walk = walker(600)
  expect shrunk(with_slides(walk.animation, [hips]), walk.markers).to_bytes().size <= max_size
}

test "joints that are given their fixed offsets cost nothing" {
  walk = walker(600)
  slides = List.filled_by(52, joint => {
    Slide {
      joint,
      offsets: List.filled(600, walk.animation.skeleton.joints[joint].offset),
      limit: 0.001,
    }
  })

  clip = shrunk(with_slides(walk.animation, slides), walk.markers)
  expect clip.sliding_joints() == []
  expect clip.to_bytes() == clipshrink.shrink(walk.animation, walk.markers).to_bytes()
}

fn tremble(limit: F64, frame_count: Size = 600) -> Animation {
  only_sliding(
    slide(0, limit, f => (0.0, if f % 2.0 == 0.0 { 1.00002 } else { 0.99998 }, 0.0), frame_count)
  )
}

test "an offset that only trembles is stored once" {
  clip = Clip.from_bytes(clipshrink.shrink(tremble(0.001, each(600, 60_000)), []).to_bytes())
  expect clip.to_bytes().size <= 80 and clip.offset(0, 0).y.is_near(1.0, 0.00098)
  for frame in 0..clip.frame_count { expect clip.offset(frame, 0) == clip.offset(0, 0) }
}

test "a limit or a tolerance of 0 gives back the very same offsets" {
  (limit, marker_count) = each((0.0, 0), (F64.infinity(), 1))
  trembling = tremble(limit)
  clip = shrunk(trembling, List.filled(marker_count, on_joint(0, 0.0)))
  for frame in 0..600 { expect clip.offsets(frame) == trembling.offsets(frame) }
}

test "a camera cut takes one frame" {
  clip = shrunk(only_sliding(slide(0, 0.001, f => (if f < 100.0 { 0.0 } else { 50.0 }, 0.0, 0.0))))
  expect root_offset_at(clip, 99.5).x.is_near(25.0, 0.0011)
}

test "an eyelid that no marker sees keeps its motion" {
  eyelid = slide(1, 0.0001, f => (0.0, 0.0015 * (tau * f / 120.0).sin(), 0.0))
  clip = shrunk(only_sliding(eyelid), [on_joint(0, 0.005)])
  expect 0.0028 <= plain.offset_distance(clip.offset(30, 1), clip.offset(90, 1)) <= 0.0032
}

// Far enough out, an F64 position can't show a millimeter. So the walker is also judged with the
// root's true offset taken from both it and its clip.
test "markers hold at distances where rounding would hide their drift" {
  start = each(1e5, 1e9, 1e13, 3e38)
  walk = walker(70)
  hips = slide(0, 1e30, f => (0.03 * (f / 10.0).sin(), 0.95, start + 0.02 * f), 70)
  clip = shrunk(with_slides(walk.animation, [hips]), walk.markers)

  var placed = List.filled(52, clipshrink.Placement.identity()), truly_placed = copy placed
  for frame in 0..70 {
    var offsets = clip.offsets(frame), true_offsets = copy offsets
    (offsets[0], true_offsets[0]) = (offsets[0] - hips.offsets[frame], origin)
    clip.skeleton.place_with_offsets(clip.pose(frame), offsets, edit placed)
    clip.skeleton.place_with_offsets(walk.animation.pose(frame), true_offsets, edit truly_placed)
    for marker in walk.markers {
      distance = (marker.position(placed) - marker.position(truly_placed)).length()
      expect distance <= marker.tolerances(frame, 1)[0]
    }
  }
}

test "a chain in which every joint turns and slides spends most of its tolerance, and no more" {
  tail = animate(chain(20), 70, (joint, frame) => {
    turn(0.1 * (0.1 * F64(frame + 3 * joint)).sin(), 0.0, 0.05 * (0.07 * F64(frame)).cos())
  })

  slides = List.filled_by(20, joint => {
    slide(
      joint,
      F64.infinity(),
      f => (0.1 * (f / 9.0).cos(), 1.0 + 0.3 * (f / 7.0 + F64(joint)).sin(), 0.0),
      70,
    )
  })

  (stretching, markers) = (with_slides(tail, slides), [tip(19, 0.01)])
  clip = shrunk(stretching, markers)
  expect clipshrink.measure(clip, stretching, markers).distances[0] > 0.009
  expect clip.to_bytes().size * 4 < 70 * 20 * (16 + 12)
}

test "offsets are kept at the edges of a segment" {
  frame_count = each(0, 1, 2, 63, 64, 65, 66, 128, 129)
  waving = only_sliding(slide(1, 0.01, f => (f.sin(), 0.2, 0.1 * f), frame_count))
  expect shrunk(waving, [tip(1, 0.001)]).sliding_joints().size == Int(frame_count > 0)
}

test "any rig holds when one of its joints slides far from its parent" (
  motions: Motions,
  seed: Int,
) {
  var rng = random.new(seed)
  rig = random_rig(motions, 1 + rng.below(80), 1.0, edit rng).with_slides(1.0, edit rng)
  var slides = rig.animation.slides.filter_map(given => given)
  if slides.is_empty() { return }

  away = vec3(0.0, 0.0, F32(F64(10.0).pow(18.0 * rng.float())))
  for edit offset in slides[rng.below(slides.size)].offsets { offset += away }
  _ = shrunk(with_slides(rig.animation, slides), rig.markers)
}
