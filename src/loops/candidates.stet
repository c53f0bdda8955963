// The few seams that are tried for a loop. Their order decides which one a loop starts from, and so
// its bytes.

import ./bounds { Bounds, Goal }
import ./cycle { Cycle }
import ./stance { Ends }
import ./windows { Window }

// Returns none if no candidate is in bounds, though some other seam may be.
pub fn first_in_bounds(cycle: Cycle, bounds: Bounds) -> Ends? {
  if_allowed(cycle.halfway(), bounds)
    else within_windows(cycle, bounds)
    else if_allowed(planted_pose(cycle, bounds), bounds)
}

fn if_allowed(take seam: Ends, bounds: Bounds) -> Ends? {
  if bounds.allows(seam) { seam } else { none }
}

fn within_windows(cycle: Cycle, bounds: Bounds) -> Ends? {
  by_joint = windows.by_joint(cycle, bounds)
  if_allowed(at_one_fraction(cycle, by_joint), bounds)
    else if_allowed(at_own_fractions(cycle, by_joint), bounds)
}

// One fraction for all joints lets gaps cancel out, as a leg's do above a planted foot.
fn at_one_fraction(cycle: Cycle, by_joint: [Window]) -> Ends {
  var shared = Window {}
  for window in by_joint { shared = shared.overlap(window) }
  cycle.animated_seam(_ => shared.fraction())
}

// A fraction for each joint lets one foot be planted at the first frame, and the other at the last.
fn at_own_fractions(cycle: Cycle, by_joint: [Window]) -> Ends {
  cycle.animated_seam(joint => by_joint[joint].fraction())
}

// The pose that README.md promises to try. It can be in bounds where the windows find nothing,
// since they take a marker's gap to be shared evenly by the joints above it.
fn planted_pose(cycle: Cycle, bounds: Bounds) -> Ends {
  cycle.animated_seam(joint => {
    planted_fraction(is_held(joint, bounds.first, bounds), is_held(joint, bounds.last, bounds))
  })
}

// Whether a plant holds a marker on or below the joint tighter at this end.
fn is_held(joint: Int, goal: Goal, bounds: Bounds) -> Bool {
  bounds.chains.markers_below(joint).any(index => {
    goal.targets[index].tolerance < bounds.markers[index].tolerance
  })
}

table planted_fraction(is_held_at_first: Bool, is_held_at_last: Bool) -> F64 {
  true  | false => 0.0
  false | true  => 1.0
  _     | _     => 0.5
}
