// A loop's ends, both as animated and as shrunk, and the seams that lie between them.

import ../animation { Animation }
import ../clip/clip { Clip, Tracked }
import ../geometry { Rotation }
import ./stance { Ends }
import ./travel { Travel }

pub type Cycle {
  pub readonly animated: Ends,
  pub readonly travel: Travel,
  shrunk: Ends,
  tracked: List<Tracked>,
}

// `open` was shrunk from the animation, and has no seam yet.
pub fn Cycle.new(open: Clip, animation: Animation) -> Cycle {
  claim result.travel.is_of(animation)

  Cycle {
    animated: Ends.animated(animation),
    travel: Travel.of(animation),
    shrunk: Ends.shrunk(open),
    tracked: clip.tracked_by_joint(open),
  }
}

// The seam that's halfway between the shrunk ends. They're off in the same way as the frames beside
// them, so it's the smoothest.
pub fn Cycle.halfway(self) -> Ends { @seam_between(@shrunk, _ => 0.5) }

// The seam in which each joint is some fraction of the way from its first animated end to its last.
pub fn Cycle.animated_seam(self, fraction_of: fn(Int) -> F64) -> Ends {
  @seam_between(@animated, fraction_of)
}

// What has no tracks stays as it's shrunk, since a clip's seam has no place for it.
fn Cycle.seam_between(self, ends: Ends, fraction_of: fn(Int) -> F64) -> Ends {
  var seam = copy @shrunk
  for joint, tracked in @tracked {
    (from, to, fraction) = (ends.first.local(joint), ends.last.local(joint), fraction_of(joint))
    if tracked.rotation {
      met = rotation_between(from.rotation, to.rotation, fraction)
      (seam.first.pose[joint], seam.last.pose[joint]) = (met, met)
    }

    if tracked.offset {
      met = geometry.offset_between(from.offset, to.offset, fraction)
      seam.first.offsets[joint] = @travel.mixed(joint, met, from.offset)
      seam.last.offsets[joint] = @travel.mixed(joint, met, to.offset)
    }
  }

  seam
}

// Scaling a blend would round it, and a tolerance of 0 needs a rotation's very numbers.
fn rotation_between(from: Rotation, to: Rotation, fraction: F64) -> Rotation {
  if fraction == 0.0 or geometry.aligned(to, from) == from { return from }
  if fraction == 1.0 { to } else { geometry.between(from, to, F32(fraction)) }
}

// The animated ends, with each part that travels taken back to its value at the first frame.
pub fn Cycle.without_travel(self) -> Ends {
  var ends = copy @animated
  for joint, edit offset in ends.last.offsets {
    offset = @travel.mixed(joint, offset, ends.first.offsets[joint])
  }

  ends
}
