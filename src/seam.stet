// The pose at which a loop's ends meet.
//
// Two tracks can't be made to give the very same numbers, since each has its own grid. So a seam
// is kept apart from the tracks, and stands in for them at the first frame and the last.

import ./geometry { Offset, Rotation }

// A sliding joint's offsets at a loop's two ends, which only differ by travel.
pub data OffsetEnds { first: Offset, last: Offset }

fn OffsetEnds.is_finite(self) -> Bool { @first.is_finite() and @last.is_finite() }

// What's constant is the same at both ends already, and has no place here.
pub data Seam {
  // One for each joint that moves, in order.
  rotations: List<Rotation>,
  // At each joint's position, or none if its offsets have no tracks.
  offsets: List<OffsetEnds?>,
}

// Whether there's a rotation for each of so many moving joints, and finite offsets or none for
// each of so many others.
pub fn Seam.fits(self, moving_count: Size, slide_count: Size) -> Bool {
  @rotations.size == moving_count
    and @offsets.size == slide_count
    and @offsets.all(ends => ends?.is_finite() else true)
}
