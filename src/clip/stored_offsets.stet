// A sliding joint's offsets over a whole clip, and the bytes that store them.
//
//   constant  1, and then the one offset as three F32s
//   tracks    0, and then a track for every 64 frames or what's left (offset_track.stet)

import cursor { Cursor }
import ../geometry { Offset }
import ./encoding { Malformed, read_offset, write_offset }
import ./offset_track { OffsetTrack }
import ./track { segment_size }

pub type StoredOffsets = constant(Offset) | tracks(List<OffsetTrack>)

// Whether there's a finite offset for each of so many frames.
pub fn StoredOffsets.is_valid_for(self, frame_count: Size) -> Bool {
  match self {
    :constant(offset) => offset.is_finite()
    :tracks(tracks) => tracks.size == frame_count.ceil_div(segment_size)
  }
}

pub inline fn StoredOffsets.at(self, frame: Size) -> Offset {
  match self {
    :constant(offset) => offset
    :tracks(tracks) => tracks[frame / segment_size].at(frame % segment_size)
  }
}

pub fn StoredOffsets.write(self, edit out: List<u8>) {
  claim never panics
  claim (old out).is_prefix_of(out)

  match self {
    :constant(offset) => {
      out.push(1)
      write_offset(offset, edit out)
    }
    :tracks(tracks) => {
      out.push(0)
      for own in tracks { own.write(edit out) }
    }
  }
}

pub fn StoredOffsets.read(edit input: Cursor, frame_count: Size) -> StoredOffsets {
  claim never panics

  match input.u8() {
    0 => {
      // The list only grows as bytes are read, so a false count can't fill the memory.
      var tracks = List<OffsetTrack>()
      for start in 0..frame_count by segment_size {
        tracks.push(OffsetTrack.read(edit input, min(frame_count - start, segment_size)))
      }

      :tracks(tracks)
    }
    1 => :constant(read_offset(edit input))
    else => fail Malformed {}
  }
}
