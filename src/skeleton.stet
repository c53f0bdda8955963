// A tree of joints, and where a pose puts each of them.

import extra/space
import ./geometry { Offset, Placement, Rotation }
import ./problem { Problem }
import ./wide { Placements, Turns, placement_in, turn_in }

// `parent` is the position of another joint in the same list, or none for a root. `offset` is where
// the joint sits in its parent's space.
pub data Joint { parent: Int?, offset: Offset }

pub type Skeleton {
  pub readonly joints: List<Joint>,
  // Each joint's index once, with every parent before its children.
  pub readonly order: List<Int>,
}

// The joints may come in any order, and keep their positions.
pub fn Skeleton.new(joints: [Joint]) -> Skeleton fails Problem {
  claim if succeeds { identical(result.joints, joints) }

  if joints.is_empty() { fail :no_joints }
  for index, joint in joints {
    if not joint.offset.is_finite() { fail :bad_joint_offset(index) }
    if joint.parent is some(parent) and not (0 <= parent < joints.size) {
      fail :unknown_parent(index)
    }
  }

  Skeleton { joints: copy joints, order: parents_first(joints) }
}

fn parents_first(joints: [Joint]) -> List<Int> fails Problem {
  var order = List<Int>(), is_ordered = List.filled(joints.size, false)
  order.reserve_exact(joints.size)
  for start in 0..joints.size {
    // Climb to a root or to a joint that's done, and then turn that path the right way up.
    path_start = order.size
    var next: Int? = start
    while next is some(joint) and not is_ordered[joint] {
      if order.size >= joints.size { fail :no_root_above(start) }
      order.push(joint)
      next = joints[joint].parent
    }

    order[path_start..].reverse()
    for joint in order[path_start..] { is_ordered[joint] = true }
  }

  order
}

// Works out where each joint is in the character's space, from each one's rotation in its parent's.
pub fn Skeleton.place(self, pose: [Rotation], edit placements: [Placement]) {
  require pose.size == @joints.size, placements.size == @joints.size

  for index in @order {
    joint = @joints[index]
    local = space.Pose { turn: geometry.widen(pose[index]), at: joint.offset.to_f64() }
    placements[index] = if joint.parent is some(parent) {
      placements[parent].times(local)
    } else {
      local
    }
  }
}

// One step of `place`, with a pose in each lane. The joint's parent has to have been placed.
internal inline fn Skeleton.place_lanes(
  self,
  index: Int,
  turns: Turns,
  edit placements: [Placements],
) {
  joint = @joints[index]
  at = joint.offset.to_f64()
  if joint.parent is some(parent) {
    above = placements[parent]
    points = wide.points_by_lane(k => placement_in(above, k).transform_point(at))
    turned =
      wide.turns_by_lane(k => geometry.product(placement_in(above, k).turn, turn_in(turns, k)))
    wide.store(turned, points, edit placements[index])
  } else {
    wide.store(turns, wide.points_by_lane(_ => at), edit placements[index])
  }
}
