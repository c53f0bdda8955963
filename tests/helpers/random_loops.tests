// Generated rigs, which are made to end at or near where they began.

import clipshrink { Animation, Marker, Plant, Rotation, default_max_angle }
import math { pi }
import random { Rng }
import vectors { vec3 }
import extra/space
import ../plain
import ../plain_loops { Trial }
import ./random_rigs { Motion, random_rig }
import ./rigs { turn, two_degrees }

// Each joint ends about `gap` radians from where it began, with either sign. Each part of an offset
// ends about `gap` of the rig's scale away, unless it's left to travel.
pub fn random_trial(motions: [Motion], gap: F64, edit rng: Rng) -> Trial {
  frame_count = if rng.chance(0.3) { [2, 3, 64, 65, 66][rng.below(5)] } else { 2 + rng.below(139) }
  scale = [1.0, 1.0, 100.0, 1e-30, 1e30][rng.below(5)]
  var rig = random_rig(motions, frame_count, scale, edit rng)
  if rng.chance(0.5) { rig = rig.with_slides(scale, edit rng) }

  var rotations = copy rig.animation.rotations
  for joint, first in rig.animation.pose(0) {
    rotations[rotations.size - motions.size + joint] = nudged(first, gap, edit rng)
  }

  var slides = rig.animation.slides.filter_map(given => given)
  for edit slide in slides {
    (first, last) = (slide.offsets[0], slide.offsets[frame_count - 1])
    parts = List.filled_by(3, axis => {
      travels = rng.chance(0.3) and not plain.meets(rig.animation, slide.joint, axis)
      if travels {
        last.component(axis)
      } else {
        first.component(axis) + F32(gap * scale * rng.normal())
      }
    })

    slide.offsets[frame_count - 1] = vec3(parts[0], parts[1], parts[2])
  }

  angles = [default_max_angle, default_max_angle, two_degrees, 0.0, 1e-5, pi]
  Trial {
    animation: Animation.new(rig.animation.skeleton, rotations, slides),
    markers: rig.markers,
    max_angle: angles[rng.below(angles.size)],
  }
}

// Like `random_trial`, but with limits that are about as large as the gaps, and many plants at the
// ends. Some of its joints repeat their first rotation exactly.
pub fn planted_trial(motions: [Motion], edit rng: Rng) -> Trial {
  gap = F64(10.0).pow(-2.5 - 1.5 * rng.float())
  Trial { animation: gapped, markers: given, .. } = random_trial(motions, gap, edit rng)
  last = gapped.frame_count - 1

  var rotations = copy gapped.rotations
  for joint, first in gapped.pose(0) {
    if rng.chance(0.3) { rotations[last * motions.size + joint] = first }
  }

  var slides = gapped.slides.filter_map(own => own)
  for edit slide in slides {
    slide.limit = plain_loops.slide_gap(gapped, slide.joint) * near_half(edit rng)
    if rng.chance(0.5) {
      slide.limit += 10.0 * gap * slide.offsets[0].to_f64().length()
    }
  }

  animation = Animation.new(gapped.skeleton, rotations, slides)
  markers = given.map(marker => {
    apart = plain_loops.marker_gap(animation, marker)
    tolerance = if apart > 0.0 { apart * near_half(edit rng) } else { marker.tolerance }
    plants = [0, last].filter(_ => rng.chance(0.35)).map(frame => {
      share = [0.0, 0.01, 0.1, 0.5, 1.0][rng.below(5)]
      Plant { start: frame, end: frame + 1, tolerance: min(tolerance, F64.max_value()) * share }
    })

    Marker { ..marker, tolerance, plants }
  })

  Trial { animation, markers, max_angle: 3.0 * gap * near_half(edit rng) }
}

// A limit needs to be half of a gap, and this is from a little under that to well over it.
fn near_half(edit rng: Rng) -> F64 { 0.4 * F64(10.0).pow(rng.float()) }

fn nudged(rotation: Rotation, gap: F64, edit rng: Rng) -> Rotation {
  [x, y, z, w] =
    rotation.times(turn(gap * rng.normal(), gap * rng.normal(), gap * rng.normal())).parts
  sign: F32 = if rng.chance(0.5) { -1.0 } else { 1.0 }
  space.Quat { parts: [x * sign, y * sign, z * sign, w * sign] }
}
