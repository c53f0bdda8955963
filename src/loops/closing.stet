// Closes a loop, by finding one pose that's in bounds at both its first frame and its last.
//
// That pose is the seam. It starts as the first of a few candidates that's in bounds, and is then
// eased back toward the clip's own ends. The clip isn't touched until the seam is settled.

part proofs/closing

import ../animation { Animation }
import ../check/drift
import ../clip/clip { Clip, join_ends }
import ../clip/stored_seam { OffsetEnds }
import ../geometry { angle_between }
import ../marker { Marker }
import ../problem { Problem }
import ./bounds { Bounds }
import ./candidates
import ./cycle { Cycle }
import ./easing
import ./refusing
import ./stance { Ends }
import ./travel { Travel }

// A joint that ends farther than this from where it began isn't in a cycle, whatever the limits.
const max_gap: F64 = F64(5.0).to_radians()

// Changes only the first and last frames of a clip that was shrunk from the animation.
pub fn close(edit clip: Clip, animation: Animation, markers: [Marker], max_angle: F64)
    fails Problem {
  proved require drift.can_measure(clip, animation, markers)

  claim has_shape_of(clip, old clip)
  claim if succeeds {
    is_closed(clip, animation) and drift.is_faithful(clip, animation, markers, max_angle)
  }

  claim if animation.frame_count < 2 { succeeds }
  claim every joint in 0..animation.skeleton.joints.size {
    if ends_far_off(animation, joint) { fails :not_a_loop(named) and named <= joint }
  }

  claim if fails :not_a_loop(named) { ends_far_off(animation, named) }

  if animation.frame_count >= 2 {
    check_gaps(animation)
    cycle = Cycle.new(clip, animation)
    seam = find_seam(cycle, Bounds.new(animation, markers, max_angle))
    store(seam, cycle.travel, edit clip, animation)
  }

  // As in approval.stet, no rule rests on the search.
  if not drift.is_faithful(clip, animation, markers, max_angle) {
    panic("a seam that's in bounds at both ends can't drift")
  }
}

// Refuses the lowest joint that ends too far from where it began.
fn check_gaps(animation: Animation) fails Problem {
  (first, last) = (animation.pose(0), animation.pose(animation.frame_count - 1))
  for joint in 0..first.size {
    if angle_between(first[joint], last[joint]) > max_gap { fail :not_a_loop(joint) }
  }
}

fn find_seam(cycle: Cycle, bounds: Bounds) -> Ends fails Problem {
  claim never fails :not_a_loop(_)

  found = candidates.first_in_bounds(cycle, bounds) else fail refusing.reason(cycle, bounds)
  easing.eased(found, cycle.halfway(), bounds)
}

// The last end is only asked for its travel, so the ends match whatever seam was found.
fn store(seam: Ends, travel: Travel, edit clip: Clip, animation: Animation) {
  proved require drift.are_alike(clip, animation) and travel.is_of(animation)

  claim has_shape_of(clip, old clip) and is_closed(clip, animation)

  offsets = List.filled_by(animation.slides.size, joint => {
    first = seam.first.offsets[joint]
    OffsetEnds { first, last: travel.mixed(joint, first, seam.last.offsets[joint]) }
  })

  join_ends(edit clip, seam.first.pose, offsets)
}
