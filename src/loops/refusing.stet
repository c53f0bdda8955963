// Says why a loop couldn't be closed. The reason comes from the animation's own ends, since a seam
// that failed may break a limit just because of where it was tried.

part of closing

// Only for a loop that none of the seams closes. It may still close with a marker's ends too far
// apart, as shrunk travel can make up for a gap, so these aren't tested beforehand.
fn Job.refusal(self, cycle: Cycle) -> Problem {
  claim result is not :not_a_loop(_)

  @too_far_apart(cycle.without_travel()) else @conflict(cycle)
}

// Finds the first joint or marker whose own limits can't bring its ends together.
fn Job.too_far_apart(self, ends: Ends) -> Problem? {
  claim result is not some(:not_a_loop(_))

  for joint, rotation in ends.first.pose {
    if angle_between(rotation, ends.last.pose[joint]) > 2.0 * @max_angle {
      return :loop_breaks_max_angle(joint)
    }
  }

  for joint, offset in ends.first.offsets {
    if geometry.offset_distance(offset, ends.last.offsets[joint]) > 2.0 * @animation.limit(joint) {
      return :loop_breaks_slide_limit(joint)
    }
  }

  for index, gap in @marker_gaps(ends) {
    point = @markers[index]
    if gap > tolerance_at(point, 0) + tolerance_at(point, @animation.frame_count - 1) {
      return :loop_breaks_tolerance(index)
    }
  }

  none
}

// How far apart each marker's ends are. It adds up how each bone has changed, because positions
// that are far from the origin would round a small gap away.
fn Job.marker_gaps(self, ends: Ends) -> List<F64> {
  (first, last) =
    (ends.first.placements(@animation.skeleton), ends.last.placements(@animation.skeleton))
  skeleton = @animation.skeleton
  var shifts = List.filled(skeleton.joints.size, Point.zero())
  for joint in skeleton.order {
    (from, to) = (ends.first.offsets[joint].to_f64(), ends.last.offsets[joint].to_f64())
    shifts[joint] = if skeleton.joints[joint].parent is some(parent) {
      shifts[parent] + (last[parent].turn.rotate(to) - first[parent].turn.rotate(from))
    } else {
      to - from
    }
  }

  @markers.map(point => {
    (joint, lever) = (point.joint, point.offset.to_f64())
    (shifts[joint] + (last[joint].turn.rotate(lever) - first[joint].turn.rotate(lever))).length()
  })
}

// Finds a marker such that a seam suits all those before it, but none suits it as well.
fn Job.conflict(self, cycle: Cycle) -> Problem {
  claim result is not :not_a_loop(_)

  // With no markers, the last seam is halfway. A joint only fails there if its ends are within
  // rounding of too far apart.
  unmarked = Job.new(@animation, [], @max_angle)
  if unmarked.breach(cycle.animated_seam(_ => 0.5)) is some(reason)
      and unmarked.try_seams(cycle) is none {
    return reason
  }

  var closing_count = 0, failing_count = @markers.size
  while failing_count - closing_count > 1 {
    count = (closing_count + failing_count) / 2
    if Job.new(@animation, @markers[..count], @max_angle).try_seams(cycle) is not none {
      closing_count = count
    } else {
      failing_count = count
    }
  }

  :loop_limits_conflict(closing_count)
}
