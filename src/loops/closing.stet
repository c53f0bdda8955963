// Closes a loop, by finding one pose that's in bounds at both its first frame and its last.

part easing, refusing, proofs/closing

import ../animation { Animation }
import ../chains { Chains }
import ../check/drift
import ../clip/clip { Clip, join_ends }
import ../clip/stored_seam { OffsetEnds }
import ../geometry { Offset, Placement, Point, angle_between }
import ../marker { Marker }
import ../problem { Problem }
import ./cycle { Cycle }
import ./stance { Ends, Local, Stance }
import ./travel { Travel }

// A joint that ends farther than this from where it began isn't in a cycle, whatever the limits.
const max_gap: F64 = F64(5.0).to_radians()

type Job { animation: read Animation, markers: [Marker], max_angle: F64, chains: Chains }

// How far each joint's rotation, each joint's offset and each marker is off at one frame.
type Errors { angles: List<F64>, offsets: List<F64>, markers: List<F64> }

// Whether a joint is just where it should be, and faces just that way, so that no drift can hide.
type Exactness { of_position: Bool = true, of_facing: Bool = true }

// The fractions of the way from a loop's first frame to its last at which its ends could meet. It's
// only an estimate, and `low` is above `high` if there seem to be none.
type Window { low: F64 = 0.0, high: F64 = 1.0 }

// Changes only the first and last frames of a clip that was shrunk from the animation.
pub fn close(edit clip: Clip, animation: Animation, markers: [Marker], max_angle: F64)
    fails Problem {
  proved require drift.can_measure(clip, animation, markers)

  claim has_shape_of(clip, old clip)
  claim if succeeds {
    is_closed(clip, animation) and drift.is_faithful(clip, animation, markers, max_angle)
  }

  claim if animation.frame_count < 2 { succeeds }
  claim every joint in 0..animation.skeleton.joints.size {
    if ends_far_off(animation, joint) { fails :not_a_loop(named) and named <= joint }
  }

  claim if fails :not_a_loop(named) { ends_far_off(animation, named) }

  if animation.frame_count >= 2 {
    check_gaps(animation)
    cycle = Cycle.new(clip, animation)
    seam = Job.new(animation, markers, max_angle).best_seam(cycle)
    store(seam, cycle.travel, edit clip, animation)
  }

  // As in approval.stet, no rule rests on the search.
  if not drift.is_faithful(clip, animation, markers, max_angle) {
    panic("a seam that's in bounds at both ends can't drift")
  }
}

// Refuses the lowest joint that ends too far from where it began.
fn check_gaps(animation: Animation) fails Problem {
  (first, last) = (animation.pose(0), animation.pose(animation.frame_count - 1))
  for joint in 0..first.size {
    if angle_between(first[joint], last[joint]) > max_gap { fail :not_a_loop(joint) }
  }
}

// The last end is only asked for its travel, so the ends match whatever seam was found.
fn store(seam: Ends, travel: Travel, edit clip: Clip, animation: Animation) {
  proved require drift.are_alike(clip, animation) and travel.is_of(animation)

  claim has_shape_of(clip, old clip) and is_closed(clip, animation)

  offsets = List.filled_by(animation.slides.size, joint => {
    first = seam.first.offsets[joint]
    OffsetEnds { first, last: travel.mixed(joint, first, seam.last.offsets[joint]) }
  })

  join_ends(edit clip, seam.first.pose, offsets)
}

fn Job.new(animation: Animation, markers: [Marker], max_angle: F64) -> Job {
  Job { animation, markers, max_angle, chains: Chains.new(animation, markers) }
}

// How much drift the rounding of a marker's position could hide. Half of the search's margin is
// still ample, and with it, what constants cost always fits.
fn Job.margin(self, marker: Int) -> F64 { @chains.rounding[marker] / 2.0 }

fn Job.best_seam(self, cycle: Cycle) -> Ends fails Problem {
  claim never fails :not_a_loop(_)

  found = @try_seams(cycle) else fail @refusal(cycle)
  @eased(found, cycle.halfway())
}

// Returns the first of a few seams that's in bounds.
fn Job.try_seams(self, cycle: Cycle) -> Ends? {
  halfway = cycle.halfway()
  if @breach(halfway) is none { return halfway }

  // One fraction for all joints lets gaps cancel out, as a leg's do above a planted foot.
  windows = @windows(cycle)
  var shared = Window {}
  for window in windows { shared = shared.overlap(window) }
  together = cycle.animated_seam(_ => shared.fraction())
  if @breach(together) is none { return together }

  // But one foot may be planted at the first frame, and the other at the last.
  apart = cycle.animated_seam(joint => windows[joint].fraction())
  if @breach(apart) is none { return apart }

  // Windows take a marker's gap to be shared evenly by the joints above it, and it needn't be.
  (at_first, at_last) = (@held_joints(0), @held_joints(@animation.frame_count - 1))
  planted = cycle.animated_seam(joint => planted_fraction(at_first[joint], at_last[joint]))
  if @breach(planted) is none { planted } else { none }
}

// For each joint, whether a plant holds a marker on or below it tighter at this frame.
fn Job.held_joints(self, frame: Size) -> List<Bool> {
  is_held = @markers.map(point => tolerance_at(point, frame) < point.tolerance)
  List.filled_by(
    @animation.slides.size,
    joint => @chains.markers_below(joint).any(index => is_held[index]),
  )
}

table planted_fraction(is_held_at_first: Bool, is_held_at_last: Bool) -> F64 {
  true  | false => 0.0
  false | true  => 1.0
  _     | _     => 0.5
}

// Returns a window for each joint, which suits its own limits and those of the markers below it.
// They're measured by how far off each end would be with the other's stance.
fn Job.windows(self, cycle: Cycle) -> List<Window> {
  last_frame = @animation.frame_count - 1
  at_first = @errors(cycle.animated_seam(_ => 1.0).first, 0)
  at_last = @errors(cycle.animated_seam(_ => 0.0).last, last_frame)

  var windows = List.filled(@animation.slides.size, Window {})
  for index, point in @markers {
    windows[point.joint].narrow(
      reach(at_first.markers[index], tolerance_at(point, 0)),
      reach(at_last.markers[index], tolerance_at(point, last_frame)),
    )
  }

  skeleton = @animation.skeleton
  for joint in reverse skeleton.order {
    if skeleton.joints[joint].parent is some(parent) {
      windows[parent] = windows[parent].overlap(windows[joint])
    }
  }

  for joint, edit window in windows {
    limit = @animation.limit(joint)
    window.narrow(
      reach(at_first.angles[joint], @max_angle),
      reach(at_last.angles[joint], @max_angle),
    )
    window.narrow(reach(at_first.offsets[joint], limit), reach(at_last.offsets[joint], limit))
  }

  windows
}

// How much of the way one end can go toward the other, if all of the way gives this error.
fn reach(error: F64, limit: F64) -> F64 {
  if error <= limit { 1.0 } else { limit / error }
}

fn Window.narrow(edit self, first_reach: F64, last_reach: F64) {
  self = @overlap(Window { low: 1.0 - last_reach, high: first_reach })
}

fn Window.overlap(self, other: Window) -> Window {
  Window { low: max(@low, other.low), high: min(@high, other.high) }
}

// An end's own stance is preferred, since it was measured and needs no rounding.
fn Window.fraction(self) -> F64 {
  if @low == 0.0 { 0.0 } else if @high == 1.0 { 1.0 } else { (@low + @high) / 2.0 }
}

fn tolerance_at(point: Marker, frame: Size) -> F64 { point.tolerances(frame, 1)[0] }

// Returns none if both ends are in bounds.
fn Job.breach(self, seam: Ends) -> Problem? {
  @breach_at(seam.first, 0) else @breach_at(seam.last, @animation.frame_count - 1)
}

fn Job.breach_at(self, shrunk: Stance, frame: Size) -> Problem? {
  claim result is not some(:not_a_loop(_))

  errors = @errors(shrunk, frame)
  for joint, angle in errors.angles {
    if not (angle <= @max_angle) { return :loop_breaks_max_angle(joint) }
  }

  for joint, distance in errors.offsets {
    if not (distance <= @animation.limit(joint)) { return :loop_breaks_slide_limit(joint) }
  }

  for index, distance in errors.markers {
    if not (distance <= tolerance_at(@markers[index], frame)) {
      return :loop_breaks_tolerance(index)
    }
  }

  none
}

fn Job.errors(self, shrunk: Stance, frame: Size) -> Errors {
  skeleton = @animation.skeleton
  joint_count = skeleton.joints.size
  truth = Stance.animated(@animation, frame)
  angles =
    List.filled_by(joint_count, joint => angle_between(shrunk.pose[joint], truth.pose[joint]))
  offsets = List.filled_by(joint_count, joint => {
    geometry.offset_distance(shrunk.offsets[joint], truth.offsets[joint])
  })

  var exactness = List.filled(joint_count, Exactness {})
  for joint in skeleton.order {
    above = if skeleton.joints[joint].parent is some(parent) {
      exactness[parent]
    } else {
      Exactness {}
    }

    exactness[joint] = Exactness {
      of_position: above.holds_at(truth.offsets[joint]) and offsets[joint] == 0.0,
      of_facing: above.of_facing and angles[joint] == 0.0,
    }
  }

  (placed, truly_placed) =
    (shrunk.placements(@animation.skeleton), truth.placements(@animation.skeleton))
  markers = List.filled_by(@markers.size, index => {
    point = @markers[index]
    distance = (point.position(placed) - point.position(truly_placed)).length()
    if exactness[point.joint].holds_at(point.offset) { distance } else { distance + @margin(index) }
  })

  Errors { angles, offsets, markers }
}

// Whether a point in the joint's space is exact too.
fn Exactness.holds_at(self, offset: Offset) -> Bool {
  @of_position and (@of_facing or offset == Offset.zero())
}
