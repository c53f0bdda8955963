// Which markers each joint moves, and by how long a lever.

import ./animation { Animation }
import ./marker { Marker }
import ./skeleton { Skeleton }

// Well over what rounding can add to an F64 position, for each joint and each unit of length.
const rounding_per_joint = 1e-14

// Some items in a row.
pub data Run { start: Size = 0, size: Size = 0 }

// Lists items that are each on a joint, so that a joint's own come just before all its
// descendants'.
pub type Listing {
  pub readonly items: List<Int>,
  // For each joint, where its items and its descendants' are.
  pub readonly below: List<Run>,
}

pub type Chains {
  pub readonly joints: Listing,
  pub readonly markers: Listing,
  // For each marker, how far off a measurement of it could be. That much of its tolerance is kept.
  pub readonly rounding: List<F64>,
  // The total length of the bones from the origin to each joint, and to each marker. A bone that
  // slides counts at its longest.
  joint_lengths: List<F64>,
  marker_lengths: List<F64>,
}

pub fn Chains.new(animation: Animation, markers: [Marker]) -> Chains {
  skeleton = animation.skeleton
  joint_count = skeleton.joints.size
  var joint_lengths = List.filled(joint_count, 0.0), depths = List.filled(joint_count, 1)
  for index in skeleton.order {
    joint = skeleton.joints[index]
    joint_lengths[index] = longest_bone(animation, index)
    if joint.parent is some(parent) {
      joint_lengths[index] += joint_lengths[parent]
      depths[index] += depths[parent]
    }
  }

  marker_lengths =
    markers.map(marker => joint_lengths[marker.joint] + marker.offset.to_f64().length())
  Chains {
    joints: Listing.new(skeleton, List.filled_by(joint_count, joint => joint)),
    markers: Listing.new(skeleton, markers.map(marker => marker.joint)),
    rounding: List.filled_by(markers.size, index => {
      rounding_per_joint * F64(depths[markers[index].joint]) * marker_lengths[index]
    }),
    joint_lengths,
    marker_lengths,
  }
}

fn longest_bone(animation: Animation, joint: Int) -> F64 {
  some(slide) =
    animation.slides[joint] else return animation.skeleton.joints[joint].offset.to_f64().length()

  var longest = 0.0
  for offset in slide.offsets { longest = max(longest, offset.to_f64().length()) }
  longest
}

// `owners` has each item's joint.
fn Listing.new(skeleton: Skeleton, owners: [Int]) -> Listing {
  var below = List.filled(skeleton.joints.size, Run {})
  for joint in owners { below[joint].size += 1 }
  for joint in reverse skeleton.order {
    if skeleton.joints[joint].parent is some(parent) { below[parent].size += below[joint].size }
  }

  // Each run is handed out from its end: first to the joint's children, and then to its own items.
  var free_ends = List.filled(skeleton.joints.size, 0), roots_end = owners.size
  for joint in skeleton.order {
    edit end = if skeleton.joints[joint].parent is some(parent) {
      free_ends[parent]
    } else {
      roots_end
    }

    end -= below[joint].size
    below[joint].start = end
    free_ends[joint] = below[joint].end()
  }

  var items = List.filled(owners.size, 0)
  for item, joint in owners {
    free_ends[joint] -= 1
    items[free_ends[joint]] = item
  }

  Listing { items, below }
}

pub fn Run.end(self) -> Int { @start + @size }

// The markers on a joint or on any of its descendants.
pub fn Chains.markers_below(self, joint: Int) -> [Int] {
  run = @markers.below[joint]
  @markers.items[run.start..run.end()]
}

// Splits whole branches that are listed one after another.
pub fn Chains.branches(self, joints: [Int]) -> List<[Int]> {
  var branches = List<[Int]>(), rest = joints
  while rest.first() is some(top) {
    size = @joints.below[top].size
    branches.push(rest[..size])
    rest = rest[size..]
  }

  branches
}

// The farthest that a marker can be from a joint above it, in any pose.
pub fn Chains.reach(self, joint: Int, marker: Int) -> F64 {
  @marker_lengths[marker] - @joint_lengths[joint] + @rounding[marker]
}
