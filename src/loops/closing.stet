// Closes a loop, by finding one pose that's in bounds at both its first frame and its last.

part refusing, proofs/closing

import ../animation { Animation }
import ../check/drift
import ../clip/clip { Clip, join_ends }
import ../clip/stored_seam { OffsetEnds }
import ../geometry { Point, angle_between }
import ../marker { Marker }
import ../problem { Problem }
import ./bounds { Bounds, Goal }
import ./cycle { Cycle }
import ./easing
import ./stance { Ends, Stance }
import ./travel { Travel }

// A joint that ends farther than this from where it began isn't in a cycle, whatever the limits.
const max_gap: F64 = F64(5.0).to_radians()

// The fractions of the way from a loop's first frame to its last at which its ends could meet. It's
// only an estimate, and `low` is above `high` if there seem to be none.
type Window { low: F64 = 0.0, high: F64 = 1.0 }

// Changes only the first and last frames of a clip that was shrunk from the animation.
pub fn close(edit clip: Clip, animation: Animation, markers: [Marker], max_angle: F64)
    fails Problem {
  proved require drift.can_measure(clip, animation, markers)

  claim has_shape_of(clip, old clip)
  claim if succeeds {
    is_closed(clip, animation) and drift.is_faithful(clip, animation, markers, max_angle)
  }

  claim if animation.frame_count < 2 { succeeds }
  claim every joint in 0..animation.skeleton.joints.size {
    if ends_far_off(animation, joint) { fails :not_a_loop(named) and named <= joint }
  }

  claim if fails :not_a_loop(named) { ends_far_off(animation, named) }

  if animation.frame_count >= 2 {
    check_gaps(animation)
    cycle = Cycle.new(clip, animation)
    seam = best_seam(cycle, Bounds.new(animation, markers, max_angle))
    store(seam, cycle.travel, edit clip, animation)
  }

  // As in approval.stet, no rule rests on the search.
  if not drift.is_faithful(clip, animation, markers, max_angle) {
    panic("a seam that's in bounds at both ends can't drift")
  }
}

// Refuses the lowest joint that ends too far from where it began.
fn check_gaps(animation: Animation) fails Problem {
  (first, last) = (animation.pose(0), animation.pose(animation.frame_count - 1))
  for joint in 0..first.size {
    if angle_between(first[joint], last[joint]) > max_gap { fail :not_a_loop(joint) }
  }
}

// The last end is only asked for its travel, so the ends match whatever seam was found.
fn store(seam: Ends, travel: Travel, edit clip: Clip, animation: Animation) {
  proved require drift.are_alike(clip, animation) and travel.is_of(animation)

  claim has_shape_of(clip, old clip) and is_closed(clip, animation)

  offsets = List.filled_by(animation.slides.size, joint => {
    first = seam.first.offsets[joint]
    OffsetEnds { first, last: travel.mixed(joint, first, seam.last.offsets[joint]) }
  })

  join_ends(edit clip, seam.first.pose, offsets)
}

fn best_seam(cycle: Cycle, bounds: Bounds) -> Ends fails Problem {
  claim never fails :not_a_loop(_)

  found = try_seams(cycle, bounds) else fail refusal(cycle, bounds)
  easing.eased(found, cycle.halfway(), bounds)
}

// Returns the first of a few seams that's in bounds.
fn try_seams(cycle: Cycle, bounds: Bounds) -> Ends? {
  halfway = cycle.halfway()
  if bounds.allows(halfway) { return halfway }

  // One fraction for all joints lets gaps cancel out, as a leg's do above a planted foot.
  windows = windows_by_joint(cycle, bounds)
  var shared = Window {}
  for window in windows { shared = shared.overlap(window) }
  together = cycle.animated_seam(_ => shared.fraction())
  if bounds.allows(together) { return together }

  // But one foot may be planted at the first frame, and the other at the last.
  apart = cycle.animated_seam(joint => windows[joint].fraction())
  if bounds.allows(apart) { return apart }

  // Windows take a marker's gap to be shared evenly by the joints above it, and it needn't be.
  (at_first, at_last) = (held_joints(bounds.first, bounds), held_joints(bounds.last, bounds))
  planted = cycle.animated_seam(joint => planted_fraction(at_first[joint], at_last[joint]))
  if bounds.allows(planted) { planted } else { none }
}

// For each joint, whether a plant holds a marker on or below it tighter at this end.
fn held_joints(goal: Goal, bounds: Bounds) -> List<Bool> {
  List.filled_by(bounds.animation.skeleton.joints.size, joint => {
    bounds.chains.markers_below(joint).any(index => {
      goal.targets[index].tolerance < bounds.markers[index].tolerance
    })
  })
}

table planted_fraction(is_held_at_first: Bool, is_held_at_last: Bool) -> F64 {
  true  | false => 0.0
  false | true  => 1.0
  _     | _     => 0.5
}

// Returns a window for each joint, which suits its own limits and those of the markers below it.
// They're measured by how far off each end would be if it went all the way to the other.
fn windows_by_joint(cycle: Cycle, bounds: Bounds) -> List<Window> {
  (first, last) = (bounds.first, bounds.last)
  (at_first, at_last) = (cycle.animated_seam(_ => 1.0).first, cycle.animated_seam(_ => 0.0).last)
  skeleton = bounds.animation.skeleton
  var windows = List.filled(skeleton.joints.size, Window {})

  first_errors = bounds.marker_errors(first, at_first)
  last_errors = bounds.marker_errors(last, at_last)
  for index, point in bounds.markers {
    windows[point.joint].narrow(
      reach(first_errors[index], first.targets[index].tolerance),
      reach(last_errors[index], last.targets[index].tolerance),
    )
  }

  for joint in reverse skeleton.order {
    if skeleton.joints[joint].parent is some(parent) {
      windows[parent] = windows[parent].overlap(windows[joint])
    }
  }

  for joint, edit window in windows {
    window.narrow(
      reach(first.turn_error(joint, at_first.pose[joint]), bounds.max_angle),
      reach(last.turn_error(joint, at_last.pose[joint]), bounds.max_angle),
    )

    limit = bounds.animation.limit(joint)
    window.narrow(
      reach(first.slide_error(joint, at_first.offsets[joint]), limit),
      reach(last.slide_error(joint, at_last.offsets[joint]), limit),
    )
  }

  windows
}

// How much of the way one end can go toward the other, if all of the way gives this error.
fn reach(error: F64, limit: F64) -> F64 {
  if error <= limit { 1.0 } else { limit / error }
}

fn Window.narrow(edit self, first_reach: F64, last_reach: F64) {
  self = @overlap(Window { low: 1.0 - last_reach, high: first_reach })
}

fn Window.overlap(self, other: Window) -> Window {
  Window { low: max(@low, other.low), high: min(@high, other.high) }
}

// An end's own stance is preferred, since it was measured and needs no rounding.
fn Window.fraction(self) -> F64 {
  if @low == 0.0 { 0.0 } else if @high == 1.0 { 1.0 } else { (@low + @high) / 2.0 }
}
