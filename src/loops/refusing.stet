// Says why a loop couldn't be closed. The reason comes from the animation's own ends, since a seam
// that failed may break a limit just because of where it was tried.

import ../geometry { Point, angle_between }
import ../problem { Problem }
import ./bounds { Bounds, Goal }
import ./candidates
import ./cycle { Cycle }
import ./stance { Ends, Stance }

// Only for a loop that none of the candidates closes. It may still close with a marker's ends too
// far apart, as shrunk travel can make up for a gap, so these aren't tested beforehand.
pub fn reason(cycle: Cycle, bounds: Bounds) -> Problem {
  claim result is not :not_a_loop(_)

  too_far_apart(cycle.without_travel(), bounds)
    else stuck_joint(cycle, bounds)
    else :loop_limits_conflict(conflicting_marker(cycle, bounds))
}

// Finds the first joint or marker whose own limits can't bring its ends together.
fn too_far_apart(ends: Ends, bounds: Bounds) -> Problem? {
  claim result is not some(:not_a_loop(_))

  for joint, rotation in ends.first.pose {
    if angle_between(rotation, ends.last.pose[joint]) > 2.0 * bounds.max_angle {
      return :loop_breaks_max_angle(joint)
    }
  }

  for joint, offset in ends.first.offsets {
    gap = geometry.offset_distance(offset, ends.last.offsets[joint])
    if gap > 2.0 * bounds.animation.limit(joint) { return :loop_breaks_slide_limit(joint) }
  }

  for index, gap in marker_gaps(ends, bounds) {
    if gap > bounds.first.targets[index].tolerance + bounds.last.targets[index].tolerance {
      return :loop_breaks_tolerance(index)
    }
  }

  none
}

// How far apart each marker's ends are. It adds up how each bone has changed, because positions
// that are far from the origin would round a small gap away.
fn marker_gaps(ends: Ends, bounds: Bounds) -> List<F64> {
  skeleton = bounds.animation.skeleton
  (first, last) = (ends.first.placements(skeleton), ends.last.placements(skeleton))
  var shifts = List.filled(skeleton.joints.size, Point.zero())
  for joint in skeleton.order {
    (from, to) = (ends.first.offsets[joint].to_f64(), ends.last.offsets[joint].to_f64())
    shifts[joint] = if skeleton.joints[joint].parent is some(parent) {
      shifts[parent] + (last[parent].turn.rotate(to) - first[parent].turn.rotate(from))
    } else {
      to - from
    }
  }

  bounds.markers.map(point => {
    (joint, lever) = (point.joint, point.offset.to_f64())
    (shifts[joint] + (last[joint].turn.rotate(lever) - first[joint].turn.rotate(lever))).length()
  })
}

// A joint whose ends are only just close enough may have no F32s to meet at. Then the loop can't be
// closed even without its markers, and none of them is to blame.
fn stuck_joint(cycle: Cycle, bounds: Bounds) -> Problem? {
  claim result is not some(:not_a_loop(_))

  middle = cycle.animated_seam(_ => 0.5)
  found = joint_over_limit(bounds.first, middle.first, bounds)
    else joint_over_limit(bounds.last, middle.last, bounds)
  if found is none or closes_with(0, cycle, bounds) { none } else { found }
}

fn joint_over_limit(goal: Goal, stance: Stance, bounds: Bounds) -> Problem? {
  claim result is not some(:not_a_loop(_))

  for joint, rotation in stance.pose {
    if not bounds.allows_turn(goal, joint, rotation) { return :loop_breaks_max_angle(joint) }
  }

  for joint, offset in stance.offsets {
    if not bounds.allows_slide(goal, joint, offset) { return :loop_breaks_slide_limit(joint) }
  }

  none
}

// Finds a marker such that a seam suits all those before it, but none suits it as well.
fn conflicting_marker(cycle: Cycle, bounds: Bounds) -> Int {
  var closing_count = 0, failing_count = bounds.markers.size
  while failing_count - closing_count > 1 {
    count = (closing_count + failing_count) / 2
    if closes_with(count, cycle, bounds) { closing_count = count } else { failing_count = count }
  }

  closing_count
}

// Whether the loop would close with only its first few markers.
fn closes_with(marker_count: Int, cycle: Cycle, bounds: Bounds) -> Bool {
  fewer = Bounds.new(bounds.animation, bounds.markers[..marker_count], bounds.max_angle)
  candidates.first_in_bounds(cycle, fewer) is not none
}
