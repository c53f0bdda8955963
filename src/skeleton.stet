// A tree of joints, and where a pose puts each of them.

import extra/space
import ./geometry { Offset, Placement, Rotation }
import ./lanes/wide { Placements, Points, Turns, placement_in, point_in, turn_in }
import ./problem { Problem }

// `parent` is the position of another joint in the same list, or none for a root. `offset` is where
// the joint sits in its parent's space.
pub data Joint { parent: Int?, offset: Offset }

pub type Skeleton { pub readonly joints: List<Joint>, pub readonly order: List<Int> }
  claim @joints.size > 0 and @joints.all(joint => joint.offset.is_finite())
  claim lists_each_once(@order, @joints.size) and has_parents_first(@order, @joints)

pub spec fn lists_each_once(order: [Int], joint_count: Int) -> Bool {
  order.size == joint_count
    and order.all(joint => 0 <= joint < joint_count)
    and order.all_distinct(joint => joint)
    and every joint in 0..joint_count { order.has(joint) }
}

pub spec fn has_parents_first(order: [Int], joints: [Joint]) -> Bool {
  every at, joint in order {
    0 <= joint < joints.size and if joints[joint].parent is some(parent) { order[..at].has(parent) }
  }
}

// Joints form trees just if they can be put in such an order.
pub spec fn form_trees(joints: [Joint]) -> Bool {
  any order: List<Int> {
    lists_each_once(order, joints.size) and has_parents_first(order, joints)
  }
}

// The joints may come in any order, and keep their positions.
pub fn Skeleton.new(joints: [Joint]) -> Skeleton fails Problem {
  claim if succeeds { identical(result.joints, joints) }
  claim succeeds
    == (joints.size > 0 and joints.all(joint => joint.offset.is_finite()) and form_trees(joints))

  if joints.is_empty() { fail :no_joints }
  for index, joint in joints {
    if not joint.offset.is_finite() { fail :bad_joint_offset(index) }
    if joint.parent is some(parent) and not (0 <= parent < joints.size) {
      fail :unknown_parent(index)
    }
  }

  Skeleton { joints: copy joints, order: parents_first(joints) }
}

fn parents_first(joints: [Joint]) -> List<Int> fails Problem {
  claim if succeeds {
    lists_each_once(result, joints.size) and has_parents_first(result, joints)
  }

  claim if form_trees(joints) { succeeds }

  var order = List<Int>(), is_ordered = List.filled(joints.size, false)
  order.reserve_exact(joints.size)
  for start in 0..joints.size {
    invariant order.size <= joints.size and is_ordered.size == joints.size
    invariant has_parents_first(order, joints)
    invariant every joint in 0..joints.size { is_ordered[joint] == order.has(joint) }
    invariant if form_trees(joints) { order.all_distinct(joint => joint) }
    invariant every joint in 0..start { is_ordered[joint] }

    // Climb to a root or to a joint that's done, and then turn that path the right way up.
    path_start = order.size
    spec done = order
    var next: Int? = start
    while next is some(joint) and not is_ordered[joint] {
      invariant path_start <= order.size <= joints.size and order[..path_start] == done
      invariant every at in path_start..order.size {
        0 <= order[at] < joints.size
          and joints[order[at]].parent
            == if at + 1 < order.size { some(order[at + 1]) } else { next }
      }

      invariant if order.size == path_start { next == start } else { order[path_start] == start }
      invariant every at in path_start..order.size { not is_ordered[order[at]] }
      invariant if form_trees(joints) { order.all_distinct(listed => listed) }

      proof a_climb_never_returns(joints, order[path_start..] + [joint])
      prove if form_trees(joints) { order.size < joints.size } by {
        prove not order.has(joint)
        pigeonhole_in_range(order + [joint], listed => listed, 0, joints.size)
      }

      if order.size >= joints.size { fail :no_root_above(start) }
      order.push(joint)
      next = joints[joint].parent
    }

    spec climbed = order
    order[path_start..].reverse()
    prove order[..path_start] == done
    prove every at in path_start..order.size {
      order[at] == climbed[order.size - 1 - at + path_start]
    }

    prove every at in path_start + 1..order.size { joints[order[at]].parent == order[at - 1] }
    prove has_parents_first(order, joints)
    for joint in order[path_start..] { is_ordered[joint] = true }
  }

  // Every joint is there, and there's no room for one to be there twice.
  proof pigeonhole(range_list(0, joints.size), joint => joint, order)
  order
}

proof fn a_climb_never_returns(joints: [Joint], path: [Int]) {
  require path.all(joint => 0 <= joint < joints.size)
  require every at in 1..path.size { joints[path[at - 1]].parent == path[at] }

  claim if form_trees(joints) { path.all_distinct(joint => joint) }

  prove every order: List<Int> {
    if lists_each_once(order, joints.size) and has_parents_first(order, joints) {
      path.all_distinct(joint => joint)
    }
  } by {
    prove every at in 1..path.size {
      position(order, path[at]) < position(order, path[at - 1])
    } by {
      a_parent_comes_first(order, joints, path[at - 1], path[at])
    }

    prove every at in 0..path.size {
      every below in 0..at { position(order, path[at]) < position(order, path[below]) }
    }
  }
}

proof fn a_parent_comes_first(order: [Int], joints: [Joint], child: Int, parent: Int) {
  require has_parents_first(order, joints), order.has(child), joints[child].parent == parent

  claim position(order, parent) < position(order, child)
}

spec fn position(order: [Int], joint: Int) -> Int { order.find(joint) else order.size }

pub spec fn Skeleton.fixed_offsets(self) -> [Offset] { @joints.map(joint => joint.offset) }

// Where a pose puts a joint: by its own rotation and offset, and then by those of each ancestor.
pub spec fn Skeleton.placement_with_offsets(
  self,
  pose: [Rotation],
  offsets: [Offset],
  index: Int,
) -> Placement {
  require 0 <= index < @joints.size, pose.size == @joints.size, offsets.size == @joints.size
  decreases position(@order, index)

  local = space.Pose { turn: geometry.widen(pose[index]), at: offsets[index].to_f64() }
  if @joints[index].parent is some(parent) {
    geometry.carried_by(@placement_with_offsets(pose, offsets, parent), local)
  } else {
    local
  }
}

pub spec fn Skeleton.placement(self, pose: [Rotation], index: Int) -> Placement {
  require 0 <= index < @joints.size, pose.size == @joints.size

  @placement_with_offsets(pose, @fixed_offsets(), index)
}

// Works out where each joint is in the character's space, from each one's rotation in its parent's.
// It ignores sliding, and gives each joint its fixed offset.
pub fn Skeleton.place(self, pose: [Rotation], edit placements: [Placement]) {
  require pose.size == @joints.size, placements.size == @joints.size

  claim never panics
  claim every index, placed in placements { identical(placed, @placement(pose, index)) }

  @place_joints(pose, none, edit placements)
}

// Like `place`, with each joint's offset taken from `offsets`.
pub fn Skeleton.place_with_offsets(
  self,
  pose: [Rotation],
  offsets: [Offset],
  edit placements: [Placement],
) {
  require pose.size == @joints.size, offsets.size == @joints.size, placements.size == @joints.size

  claim never panics
  claim every index, placed in placements {
    identical(placed, @placement_with_offsets(pose, offsets, index))
  }

  @place_joints(pose, offsets, edit placements)
}

// If no offsets are given, the fixed ones are read from the joints, so that no list is made.
inline fn Skeleton.place_joints(
  self,
  pose: [Rotation],
  given: [Offset]?,
  edit placements: [Placement],
) {
  spec offsets = given else @fixed_offsets()
  proved require pose.size == @joints.size
    and offsets.size == @joints.size
    and placements.size == @joints.size

  claim every index, placed in placements {
    identical(placed, @placement_with_offsets(pose, offsets, index))
  }

  for at, index in @order {
    invariant every done in @order[..at] {
      identical(placements[done], @placement_with_offsets(pose, offsets, done))
    }

    joint = @joints[index]
    offset = if given is some(own) { own[index] } else { joint.offset }
    local = space.Pose { turn: geometry.widen(pose[index]), at: offset.to_f64() }
    placements[index] = if joint.parent is some(parent) {
      geometry.carried_by(placements[parent], local)
    } else {
      local
    }
  }
}

// One step of `place_with_offsets`, with a pose in each lane. The joint's parent has to have been
// placed.
internal inline fn Skeleton.place_lanes(
  self,
  index: Int,
  turns: Turns,
  offsets: Points,
  edit placements: [Placements],
) {
  claim every other in 0..placements.size {
    other == index or identical(placements[other], (old placements)[other])
  }

  claim every k in 0..wide.lanes {
    local = space.Pose { turn: turn_in(turns, k), at: point_in(offsets, k) }
    identical(placement_in(placements[index], k), match @joints[index].parent {
      some(parent) => geometry.carried_by(placement_in((old placements)[parent], k), local)
      none => local
    })
  }

  if @joints[index].parent is some(parent) {
    above = placements[parent]
    points = wide.points_by_lane(k => placement_in(above, k).transform_point(point_in(offsets, k)))
    turned =
      wide.turns_by_lane(k => geometry.product(placement_in(above, k).turn, turn_in(turns, k)))
    wide.store(turned, points, edit placements[index])
  } else {
    wide.store(turns, offsets, edit placements[index])
  }
}
