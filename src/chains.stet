// Which markers each joint moves, and by how long a lever.

import ./marker { Marker }
import ./skeleton { Skeleton }

// Well over what rounding can add to an F64 position, for each joint and each unit of length.
const rounding_per_joint = 1e-14

pub type Chains {
  // For each joint, the markers on it or on any of its descendants.
  pub readonly markers_below: List<List<Int>>,
  // For each marker, how far off a measurement of it could be. That much of its tolerance is kept.
  pub readonly rounding: List<F64>,
  // The total length of the bones from the origin to each joint, and to each marker.
  joint_lengths: List<F64>,
  marker_lengths: List<F64>,
}

pub fn Chains.new(skeleton: Skeleton, markers: [Marker]) -> Chains {
  var joint_lengths = List.filled(skeleton.joints.size, 0.0)
  for index in skeleton.order {
    joint = skeleton.joints[index]
    above = if joint.parent is some(parent) { joint_lengths[parent] } else { 0.0 }
    joint_lengths[index] = above + joint.offset.to_f64().length()
  }

  marker_lengths =
    markers.map(marker => joint_lengths[marker.joint] + marker.offset.to_f64().length())
  var markers_below = List.filled(skeleton.joints.size, List<Int>()), rounding = List<F64>()
  for index, marker in markers {
    var next: Int? = marker.joint, depth = 0
    while next is some(joint) {
      markers_below[joint].push(index)
      depth += 1
      next = skeleton.joints[joint].parent
    }

    rounding.push(rounding_per_joint * F64(depth) * marker_lengths[index])
  }

  Chains { markers_below, rounding, joint_lengths, marker_lengths }
}

// The farthest that a marker can be from a joint above it, in any pose.
pub fn Chains.reach(self, joint: Int, marker: Int) -> F64 {
  @marker_lengths[marker] - @joint_lengths[joint] + @rounding[marker]
}
