// Rigs whose joints slide, made by hand.

import clipshrink { Animation, Joint, Marker, Skeleton, Slide }
import vectors { vec3 }
import ./rigs { animate, chain, origin, turn, with_slides }

// `offset_at` is given a frame.
pub fn slide(
  joint: Int,
  limit: F64,
  offset_at: fn(F64) -> (F64, F64, F64),
  frame_count: Size = 600,
) -> Slide {
  offsets = List.filled_by(frame_count, frame => {
    (x, y, z) = offset_at(F64(frame))
    vec3(x, y, z).to_f32()
  })

  Slide { joint, offsets, limit }
}

// A chain of joints that don't turn, and ends at the one that slides.
pub fn only_sliding(given: Slide) -> Animation {
  still = animate(chain(given.joint + 1, 0.0), given.offsets.size, (_, _) => turn(0.0, 0.0, 0.0))
  with_slides(still, [given])
}

pub fn on_joint(joint: Int, tolerance: F64) -> Marker {
  Marker { joint, offset: origin, tolerance }
}

// A root that sways, and a child that only slides.
pub fn boom(slides: List<Slide>) -> Animation {
  joints = [
    Joint { parent: none, offset: origin },
    Joint { parent: 0, offset: vec3(0.1, 0.0, 0.0) },
  ]
  with_slides(
    animate(Skeleton.new(joints), 600, (joint, frame) => {
      turn(0.0, if joint == 0 { 0.5 * (F64(frame) / 10.0).sin() } else { 0.0 }, 0.0)
    }),
    slides,
  )
}

pub fn extension() -> Slide { slide(1, 0.01, f => (0.1 + 0.005 * f, 0.0, 0.0)) }
