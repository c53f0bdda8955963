// One joint's rotations over one segment, laid out for working on many frames at once.

import extra/space
import ../clip/track { Keys, Track, segment_size }
import ../geometry { Rotation, by_part }
import ../lanes/rows { Quats, Row, by_lane, lanes }

pub type FrameCount = Int where 1 <= it <= segment_size

// A number for each frame. In a short segment, the last one is repeated to the end of its row.
pub type Frames = [F32; segment_size]

// The frames' x, y, z and w.
pub type Series = [Frames; 4]

pub const empty: Series = [[0.0; segment_size]; 4]

pub inline fn fill(edit series: Series, frame_count: FrameCount, rotation_at: fn(Int) -> Rotation) {
  for first in 0..frame_count by lanes {
    put_quats(
      edit series,
      first,
      rows.quats_by_lane(k => rotation_at(min(first + k, frame_count - 1))),
    )
  }
}

// Writes what sampling a track would give at each frame.
pub simd fn sample(joint_track: Track, frame_count: FrameCount, edit series: Series) {
  match joint_track {
    :held(held) => fill(edit series, frame_count, _ => held)
    :exact(rotations) => fill(edit series, frame_count, frame => rotations[frame])
    :keyed(keys) => sample_keys(keys, frame_count, edit series)
  }
}

inline fn sample_keys(keys: Keys, frame_count: FrameCount, edit series: Series) {
  // Each span writes whole rows, and the next span writes over what's too much.
  var blends = [[F32(0); segment_size + lanes]; 4], before = keys.parts(0), key = 0
  for index in 1..keys.codes.size {
    after = keys.parts(index)
    gap = (keys.key_frames >> key >> 1).trailing_zeros() + 1
    for first in 0..gap by lanes {
      since = by_lane(k => F32(first) + rows.lane_numbers[k])
      for part in 0..4 {
        blended =
          by_lane(k => track.blend(before[part], after[part], since[k], F32(gap) - since[k]))
        put_row(edit blends[part], key + first, blended)
      }
    }

    (before, key) = (after, key + gap)
  }

  for part in 0..4 {
    put_row(edit blends[part], key, [before[part] * track.last_key_weight; lanes])
  }

  for first in 0..frame_count by lanes {
    blended = by_part(part => row(blends[part], first))
    put_quats(
      edit series,
      first,
      rows.quats_by_lane(k => geometry.scale_to_unit(rows.quat_in(blended, k).parts)),
    )
  }
}

pub inline fn rotation(series: Series, frame: Int) -> Rotation {
  space.Quat { parts: by_part(part => series[part][frame]) }
}

pub inline fn quats(series: Series, first: Int) -> Quats {
  by_part(part => row(series[part], first))
}

pub inline fn put_quats(edit series: Series, first: Int, parts: Quats) {
  for part in 0..4 { put_row(edit series[part], first, parts[part]) }
}

pub inline fn row(numbers: [F32], first: Int) -> Row {
  require 0 <= first <= numbers.size - lanes

  by_lane(k => numbers[first + k])
}

pub inline fn put_row(edit numbers: [F32], first: Int, values: Row) {
  require 0 <= first <= numbers.size - lanes

  for k in 0..lanes { numbers[first + k] = values[k] }
}
