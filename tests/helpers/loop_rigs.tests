// Rigs that end at or near where they began, made by hand. They have 101 frames, numbered f.

import clipshrink { Animation, Marker }
import math { tau }
import vectors { Vec3, vec3 }
import ../../demo/walker { walker }
import ./rigs { animate, chain, degrees, turn }
import ./slide_rigs { only_sliding, slide }

// A chain of joints at the origin. `angle` is given a joint and a frame, and turns it about y.
pub fn turning(
  joint_count: Size,
  angle: fn(Int, F64) -> F64,
  frame_count: Size = 101,
) -> Animation {
  animate(chain(joint_count, 0.0), frame_count, (joint, f) => turn(0.0, angle(joint, F64(f)), 0.0))
}

pub fn sway(f: F64) -> F64 { 0.5 * (tau * (f % 100.0) / 100.0 + 1.0).sin() }

// A root that sways, and ends this far from where it began.
pub fn swaying(gap: F64) -> Animation { turning(1, (_, f) => sway(f) + gap * f / 100.0) }

pub fn hand(tolerance: F64 = 0.005) -> Marker {
  Marker { joint: 0, offset: vec3(1.0, 0.0, 0.0), tolerance }
}

// A root that doesn't turn.
pub fn sliding_root(limit: F64, offset_at: fn(F64) -> (F64, F64, F64)) -> Animation {
  only_sliding(slide(0, limit, offset_at, 101))
}

pub fn there_and_back(animation: Animation) -> Animation {
  last = animation.frame_count - 1
  animate(animation.skeleton, last + 1, (joint, f) => animation.pose(min(f, last - f))[joint])
}

// A chain whose joints each end their own gap from where they began.
pub fn gapped(gaps: [F64]) -> Animation {
  turning(gaps.size, (joint, f) => 0.5 * (tau * f / 100.0).sin() + gaps[joint] * f / 100.0)
}

// The walker, there and back. Each gap is a joint, and how much further it has turned by the end.
pub fn gapped_walk(gaps: [(Int, Vec3<F64>)]) -> Animation {
  cycle = there_and_back(walker(101).animation)
  animate(cycle.skeleton, 101, (joint, f) => {
    some((_, gap)) = gaps.first_where(own => own.0 == joint) else return cycle.pose(f)[joint]
    further = gap * (F64(f) / 100.0)
    cycle.pose(f)[joint].times(turn(further.x, further.y, further.z))
  })
}

// Its hips and its left wrist each have a gap.
pub fn walk_with_two_gaps() -> Animation {
  gapped_walk([(0, vec3(0.0008, 0.0, 0.0)), (13, vec3(0.0, 0.0, degrees(0.4)))])
}

// The left foot is planted at the first frame, and neither is at the last.
pub fn walk_markers() -> List<Marker> {
  walker(101).markers.map(marker => {
    Marker { ..marker, plants: marker.plants.filter(plant => plant.start < 99) }
  })
}
