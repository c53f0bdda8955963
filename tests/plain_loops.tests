// The rules for a loop's seam, written out slowly from the words of README.md and NOTES.md.

import clipshrink { Animation, Marker, Offset }
import vectors { vec3 }
import ./plain

// Takes the parts that meet from one offset, and travel from another.
fn mixed(animation: Animation, joint: Int, meeting: Offset, travel: Offset) -> Offset {
  parts = List.filled_by(3, axis => {
    (if plain.meets(animation, joint, axis) { meeting } else { travel }).component(axis)
  })

  vec3(parts[0], parts[1], parts[2])
}

// A joint's last offset, with its travel left out.
fn untraveled(animation: Animation, joint: Int) -> Offset {
  last = animation.frame_count - 1
  mixed(animation, joint, animation.offset(last, joint), animation.offset(0, joint))
}

// How far apart the parts that meet are at the two ends.
pub fn slide_gap(animation: Animation, joint: Int) -> F64 {
  plain.offset_distance(animation.offset(0, joint), untraveled(animation, joint))
}

// How far apart a marker's ends are, with travel left out.
pub fn marker_gap(animation: Animation, marker: Marker) -> F64 {
  offsets = List.filled_by(animation.skeleton.joints.size, joint => untraveled(animation, joint))
  plain.distance_from(animation.pose(animation.frame_count - 1), offsets, animation, marker, 0)
}
