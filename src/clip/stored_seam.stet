// The pose at which a loop's ends meet, and the bytes that store it.
//
// Two tracks can't be made to give the very same numbers, since each has its own grid. So a seam
// is kept apart from the tracks, and stands in for them at the first frame and the last.
//
//   each joint that moves          its rotation, as four F32s
//   each joint with offset tracks  its first offset, as three F32s
//                                  a byte with a bit for each of x, y and z that ends elsewhere
//                                  where each of those parts ends, as an F32

import cursor { Cursor }
import vectors { vec3 }
import ../geometry { Offset, Rotation }
import ./encoding { Malformed, read_offset, write_offset }
import ./stored_offsets { StoredOffsets }
import ./track

// A sliding joint's offsets at a loop's two ends, which only differ by travel.
pub data OffsetEnds { first: Offset, last: Offset }

// What's constant is the same at both ends already, and has no place here.
pub data Seam {
  // One for each joint that moves, in order.
  rotations: List<Rotation>,
  // At each joint's position, or none if its offsets have no tracks.
  offsets: List<OffsetEnds?>,
}

// Whether there's a rotation for each of so many moving joints, and finite offsets or none for
// each of so many others.
pub fn Seam.is_valid_for(self, moving_count: Size, slide_count: Size) -> Bool {
  @rotations.size == moving_count
    and @offsets.size == slide_count
    and @offsets.all(ends => ends?.is_finite() else true)
}

fn OffsetEnds.is_finite(self) -> Bool { @first.is_finite() and @last.is_finite() }

pub fn Seam.write(self, edit out: List<u8>) {
  claim never panics
  claim (old out).is_prefix_of(out)

  for rotation in @rotations { track.write_rotation(rotation, edit out) }
  for ends in @offsets {
    if ends is some(own) { own.write(edit out) }
  }
}

fn OffsetEnds.write(self, edit out: List<u8>) {
  write_offset(@first, edit out)

  var open_parts = u8(0)
  for axis in 0..3 {
    open_parts |= u8(@last.component(axis).bits() != @first.component(axis).bits()) << axis
  }

  out.push(open_parts)
  for axis in 0..3 {
    if (open_parts >> axis) & 1 == 1 { out.put_le32(@last.component(axis).bits()) }
  }
}

pub fn Seam.read(edit input: Cursor, moving_count: Size, slides: [StoredOffsets?]) -> Seam {
  claim never panics

  var rotations = List<Rotation>(), offsets = List<OffsetEnds?>()
  for _ in 0..moving_count {
    bytes = input.bytes(track.rotation_size)
    rotations.push(track.checked_rotation(bytes, 0) else fail Malformed {})
  }

  for stored in slides {
    offsets.push(if stored is some(:tracks(_)) { OffsetEnds.read(edit input) } else { none })
  }

  Seam { rotations, offsets }
}

fn OffsetEnds.read(edit input: Cursor) -> OffsetEnds {
  first = read_offset(edit input)
  open_parts = input.u8()
  if open_parts >> 3 != 0 { fail Malformed {} }

  var parts = [first.x, first.y, first.z]
  for axis, edit part in parts {
    if (open_parts >> axis) & 1 == 1 { part = F32.from_bits(input.le32()) }
  }

  OffsetEnds { first, last: vec3(parts[0], parts[1], parts[2]) }
}
