// Whether a seam keeps every limit, at both the first frame and the last.
//
// That's asked in two ways. `allows` judges a whole seam, and `allows_move` judges a change to one
// joint of a seam that's in bounds, without placing every joint again. They have the same limits,
// and both keep a margin of each marker's tolerance for the drift that rounding could hide.
//
// They also have the same exception, without which a tolerance of 0 could never be met. A marker
// needs no margin if it's placed by the very numbers of one that's in bounds. For a whole seam
// that's the animation's, and for a move it's the one from before the move.

import ../animation { Animation }
import ../chains { Chains }
import ../geometry { Offset, Placement, Point, Rotation, angle_between }
import ../marker { Marker }
import ./stance { Ends, Local, Stance }

pub type Bounds {
  pub readonly animation: read Animation,
  pub readonly markers: [Marker],
  pub readonly max_angle: F64,
  pub readonly chains: Chains,
  pub readonly first: Goal,
  pub readonly last: Goal,
}

// What one end of a seam has to stay near. It has a target for each marker.
pub type Goal { truth: Stance, pub readonly targets: List<Target> }

// Where a marker truly is at one end, and how far it may be from there.
pub type Target { position: Point, pub readonly tolerance: F64, margin: F64 }

// A marker as some joint above it sees it. It's on the pivot if there's no bone between them.
pub data Tip { at: Point, is_on_pivot: Bool }

// What a joint has in common with the one that it's compared with, number for number.
type Sameness { of_position: Bool = true, of_facing: Bool = true }

pub fn Bounds.new(animation: Animation, markers: [Marker], max_angle: F64) -> Bounds {
  chains = Chains.new(animation, markers)
  first = Goal.new(animation, markers, chains, 0)
  last = Goal.new(animation, markers, chains, animation.frame_count - 1)
  Bounds { animation, markers, max_angle, chains, first, last }
}

fn Goal.new(animation: Animation, markers: [Marker], chains: Chains, frame: Size) -> Goal {
  truth = Stance.animated(animation, frame)
  placed = truth.placements(animation.skeleton)
  targets = List.filled_by(markers.size, index => Target {
    position: markers[index].position(placed),
    tolerance: markers[index].tolerances(frame, 1)[0],
    // Half of the search's margin is still ample, and with it, what constants cost always fits.
    margin: chains.rounding[index] / 2.0,
  })

  Goal { truth, targets }
}

// Whether a point in the joint's space is the same too. A turn can't even round one on its pivot.
fn Sameness.holds_for(self, is_on_pivot: Bool) -> Bool {
  @of_position and (@of_facing or is_on_pivot)
}

pub fn Bounds.allows(self, seam: Ends) -> Bool {
  @allows_stance(@first, seam.first) and @allows_stance(@last, seam.last)
}

fn Bounds.allows_stance(self, goal: Goal, stance: Stance) -> Bool {
  for joint in 0..stance.pose.size {
    if not @allows_joint(goal, joint, stance.local(joint)) { return false }
  }

  for index, error in @marker_errors(goal, stance) {
    if not (error <= goal.targets[index].tolerance) { return false }
  }

  true
}

// `parent` is where the joint's parent is, and `tips` has the markers below it in the joint's
// space.
pub fn Bounds.allows_move(
  self,
  goal: Goal,
  joint: Int,
  now: Local,
  next: Local,
  parent: Placement?,
  tips: [Tip],
) -> Bool {
  if next == now { return true }
  if not @allows_joint(goal, joint, next) { return false }

  placed = if parent is some(above) {
    geometry.carried_by(above, next.placement())
  } else {
    next.placement()
  }

  sameness = Sameness {
    of_position: next.offset == now.offset,
    of_facing: next.rotation == now.rotation,
  }

  @chains.markers_below(joint).all(index => {
    (tip, target) = (tips[index], goal.targets[index])

    // Adding the margin to the distance, as `marker_errors` does, would round differently, and
    // change a few loops' bytes.
    sameness.holds_for(tip.is_on_pivot)
      or target.distance(placed.transform_point(tip.at)) <= target.tolerance - target.margin
  })
}

fn Bounds.allows_joint(self, goal: Goal, joint: Int, local: Local) -> Bool {
  @allows_turn(goal, joint, local.rotation) and @allows_slide(goal, joint, local.offset)
}

pub fn Bounds.allows_turn(self, goal: Goal, joint: Int, rotation: Rotation) -> Bool {
  goal.turn_error(joint, rotation) <= @max_angle
}

pub fn Bounds.allows_slide(self, goal: Goal, joint: Int, offset: Offset) -> Bool {
  goal.slide_error(joint, offset) <= @animation.limit(joint)
}

pub fn Goal.turn_error(self, joint: Int, rotation: Rotation) -> F64 {
  angle_between(rotation, @truth.pose[joint])
}

pub fn Goal.slide_error(self, joint: Int, offset: Offset) -> F64 {
  geometry.offset_distance(offset, @truth.offsets[joint])
}

// How far a stance puts each marker from its target, with the margin added where it's needed.
pub fn Bounds.marker_errors(self, goal: Goal, stance: Stance) -> List<F64> {
  placed = stance.placements(@animation.skeleton)
  sameness = @sameness_by_joint(goal, stance)
  List.filled_by(@markers.size, index => {
    (point, target) = (@markers[index], goal.targets[index])
    distance = target.distance(point.position(placed))
    is_true = sameness[point.joint].holds_for(point.offset == Offset.zero())
    if is_true { distance } else { distance + target.margin }
  })
}

// Compares each joint with the animation's, in the character's space.
fn Bounds.sameness_by_joint(self, goal: Goal, stance: Stance) -> List<Sameness> {
  skeleton = @animation.skeleton
  var sameness = List.filled(skeleton.joints.size, Sameness {})
  for joint in skeleton.order {
    above = if skeleton.joints[joint].parent is some(parent) {
      sameness[parent]
    } else {
      Sameness {}
    }

    Local { rotation, offset } = stance.local(joint)
    sameness[joint] = Sameness {
      of_position: above.holds_for(offset == Offset.zero())
        and goal.slide_error(joint, offset) == 0.0,
      of_facing: above.of_facing and goal.turn_error(joint, rotation) == 0.0,
    }
  }

  sameness
}

fn Target.distance(self, position: Point) -> F64 { (position - @position).length() }
