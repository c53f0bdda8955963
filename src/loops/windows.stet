// Estimates where between its animated ends each joint of a loop could meet.

import ./bounds { Bounds }
import ./cycle { Cycle }

// The fractions of the way from a loop's first frame to its last at which its ends could meet. It's
// only an estimate, and `low` is above `high` if there seem to be none.
pub data Window { low: F64 = 0.0, high: F64 = 1.0 }

// Returns a window for each joint, which suits its own limits and those of the markers below it.
// They're measured by how far off each end would be if it went all the way to the other.
pub fn by_joint(cycle: Cycle, bounds: Bounds) -> List<Window> {
  (first, last) = (bounds.first, bounds.last)
  (at_first, at_last) = (cycle.animated_seam(_ => 1.0).first, cycle.animated_seam(_ => 0.0).last)
  skeleton = bounds.animation.skeleton
  var windows = List.filled(skeleton.joints.size, Window {})

  first_errors = bounds.marker_errors(first, at_first)
  last_errors = bounds.marker_errors(last, at_last)
  for index, point in bounds.markers {
    windows[point.joint].narrow(
      reach(first_errors[index], first.targets[index].tolerance),
      reach(last_errors[index], last.targets[index].tolerance),
    )
  }

  for joint in reverse skeleton.order {
    if skeleton.joints[joint].parent is some(parent) {
      windows[parent] = windows[parent].overlap(windows[joint])
    }
  }

  for joint, edit window in windows {
    window.narrow(
      reach(first.turn_error(joint, at_first.pose[joint]), bounds.max_angle),
      reach(last.turn_error(joint, at_last.pose[joint]), bounds.max_angle),
    )

    limit = bounds.animation.limit(joint)
    window.narrow(
      reach(first.slide_error(joint, at_first.offsets[joint]), limit),
      reach(last.slide_error(joint, at_last.offsets[joint]), limit),
    )
  }

  windows
}

// How much of the way one end can go toward the other, if all of the way gives this error.
fn reach(error: F64, limit: F64) -> F64 {
  if error <= limit { 1.0 } else { limit / error }
}

fn Window.narrow(edit self, first_reach: F64, last_reach: F64) {
  self = @overlap(Window { low: 1.0 - last_reach, high: first_reach })
}

pub fn Window.overlap(self, other: Window) -> Window {
  Window { low: max(@low, other.low), high: min(@high, other.high) }
}

// An end's own stance is preferred, since it was measured and needs no rounding.
pub fn Window.fraction(self) -> F64 {
  if @low == 0.0 { 0.0 } else if @high == 1.0 { 1.0 } else { (@low + @high) / 2.0 }
}
