// Removes bits and keys from one joint's offsets in one segment.
//
// An error in an offset moves every marker below the joint by just that distance. So all that a
// frame needs is its "room", which is how far its offset may be from the true one. The true offset
// itself is in bounds even where there's no room.

import ../clip/offset_track { Grid, OffsetTrack, Scale, Width, exact_width }
import ../clip/track { Frame, segment_size }
import ../geometry { Offset }

// How many widths in a row may fail to save anything before the search stops.
const patience = 2

// This much of a room is left unused, for the sake of a game that measures in F32s.
const rounding_fraction = 1e-5

// The box around some offsets.
pub type Extent { low: Offset, high: Offset }

// A segment's offsets, and what they'd be as keys of one grid.
type Draft { offsets: [Offset], rooms: [F64], rounded: [Offset] }

type Trial { grid: Grid, key_frames: u64, bits: Int }

pub fn Extent.of(offsets: [Offset]) -> Extent {
  require not offsets.is_empty()

  var low = offsets[0], high = offsets[0]
  for offset in offsets { (low, high) = (low.min(offset), high.max(offset)) }
  Extent { low, high }
}

// A part that doesn't change has its very value here.
pub fn Extent.center(self) -> Offset { geometry.offset_between(@low, @high, 0.5) }

// The part with the longest range gets `width` bits, and the others what they need for steps of
// about the same size. At the exact width, every part that changes is exact.
fn Extent.grid(self, width: Width) -> Grid {
  ranges = @high.to_f64() - @low.to_f64()
  step = ranges.max_abs_component() / (F64(1 << width) - 0.5)
  var scales = [Scale { width: exact_width }; 3]
  for axis, edit scale in scales {
    range = ranges.component(axis)
    if range == 0.0 or (range < step and width < exact_width) {
      scale = Scale { width: 0, low: @center().component(axis) }
    } else if width < exact_width {
      step_count = u32((range / step).to_int() else panic("offsets are finite"))
      (low, high) = (@low.component(axis), @high.component(axis))
      scale = Scale { width: step_count.bit_width(), low, high }
    }
  }

  Grid { scales }
}

pub inline fn is_within(distance: F64, room: F64) -> Bool {
  distance == 0.0 or distance <= room * (1.0 - rounding_fraction)
}

// Tries ever finer grids, and removes keys afresh on each, until that no longer saves bits.
pub fn smallest_track(offsets: [Offset], rooms: [F64]) -> OffsetTrack {
  require 1 <= offsets.size <= segment_size, rooms.size == offsets.size

  extent = Extent.of(offsets)
  var best: Trial? = none, misses = 0, rounded = copy offsets
  for width in 0..=exact_width {
    grid = extent.grid(width)
    for frame, offset in offsets { rounded[frame] = grid.rounded(offset) }
    draft = Draft { offsets, rooms, rounded }
    if draft.key_frames(grid.key_bits(), best?.bits else Int.max_value()) is some(key_frames) {
      best = Trial { grid, key_frames, bits: key_frames.count_ones() * grid.key_bits() }
      misses = 0
    } else if best is not none {
      misses += 1
      if misses == patience { break }
    }
  }

  found = best else panic("exact keys are always in bounds")
  OffsetTrack.new(offsets, found.grid, found.key_frames)
}

// Puts each key as far as it can be from the one before. Returns none if there's no way to stay in
// bounds, or if the keys would take as many as `bits_to_beat`.
fn Draft.key_frames(self, key_bits: Int, bits_to_beat: Int) -> u64? {
  var fit_for_keys = u64(0)
  for frame, key in @rounded { fit_for_keys |= u64(@accepts(frame, key)) << frame }

  last = @offsets.size - 1
  if fit_for_keys & (fit_for_keys >> last) & 1 == 0 { return none }

  var key = 0, kept = u64(1)
  while kept.count_ones() * key_bits < bits_to_beat {
    if key == last { return kept }

    var next = last
    while next > key and not ((fit_for_keys >> next) & 1 == 1 and @can_span(key, next)) {
      next -= 1
    }

    if next == key { break }
    key = next
    kept |= u64(1) << key
  }

  none
}

// Whether the frames between two keys are in bounds. The middle one is the likeliest not to be.
inline fn Draft.can_span(self, key: Frame, next: Frame) -> Bool {
  gap = next - key
  if gap > 2 and not @accepts_blend(key, gap / 2, gap) { return false }
  for since in 1..gap {
    if not @accepts_blend(key, since, gap) { return false }
  }

  true
}

inline fn Draft.accepts_blend(self, key: Frame, since: Int, gap: Int) -> Bool {
  @accepts(key + since, offset_track.blend(@rounded[key], @rounded[key + gap], since, gap))
}

inline fn Draft.accepts(self, frame: Frame, candidate: Offset) -> Bool {
  is_within(geometry.offset_distance(candidate, @offsets[frame]), @rooms[frame])
}
