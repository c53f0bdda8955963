// A track's true rotations in the form that keys store, and how they're rounded to a grid.

import masks
import ../clip/track { Grid, Keys, Precision, Width, base_unit, segment_size }
import ../geometry { by_part }
import ../lanes/rows { by_lane, lanes }
import ./series { FrameCount, Series }

// Dividing by a smaller part could take the other parts out of the range of a base, which is 4.
const min_pivot: F32 = 0.3

pub type Part = Int where 0 <= it < 4
pub type PartCount = Int where 3 <= it <= 4

// A curve's parts as keys would have them. The spare items let a row be loaded from any frame.
pub type Rounded = [[F32; segment_size + lanes]; 4]

// The pivot has changed places with w, so that only the first `part_count` parts vary.
pub type Curve {
  pub readonly parts: Series = series.empty,
  pub readonly part_count: PartCount = 4,
  pivot: Part = 3,
  frame_count: FrameCount = 1,
  low: [F32; 4] = [0.0; 4],
  high: [F32; 4] = [0.0; 4],
  // How far the box around the parts that vary reaches from 0, and from corner to corner.
  pub readonly size: F32 = 0.0,
  pub readonly width: F32 = 0.0,
}

pub fn Curve.new() -> Curve { Curve {} }

// Divides each rotation by the part that stays farthest from 0, which makes that part 1 throughout,
// so that it takes no bits. If the joint turns so far that no part will do, all four are stored.
pub simd fn Curve.follow(edit self, rotations: Series, frame_count: FrameCount) {
  var sizes = [[F32(1); lanes]; 4]
  for first in 0..frame_count by lanes {
    quats = series.quats(rotations, first)
    for part in 0..4 {
      sizes[part] = rows.lower(sizes[part], by_lane(k => quats[part][k].abs()))
    }
  }

  smallest = by_part(part => rows.lowest(sizes[part]))
  pivot = smallest.find_max_by(size => size) else panic("there are four parts")
  @frame_count = frame_count
  if smallest[pivot] >= min_pivot {
    (@pivot, @part_count) = (pivot, 3)
    for first in 0..frame_count by lanes {
      quats = by_part(part => series.row(rotations[@place_of(part)], first))
      for part in 0..3 {
        series.put_row(edit @parts[part], first, by_lane(k => quats[part][k] / quats[3][k]))
      }

      series.put_row(edit @parts[3], first, [1.0; lanes])
    }
  } else {
    // A blend only takes the short way round if neighbors have the same sign.
    (@pivot, @part_count, @parts) = (3, 4, rotations)
    for frame in 1..frame_count.round_up(lanes) {
      aligned = geometry.aligned(series.rotation(@parts, frame), series.rotation(@parts, frame - 1))
      for part in 0..4 { @parts[part][frame] = aligned.parts[part] }
    }
  }

  @find_box()
}

inline fn Curve.find_box(edit self) {
  var low = series.quats(@parts, 0), high = series.quats(@parts, 0)
  for first in lanes..@frame_count by lanes {
    quats = series.quats(@parts, first)
    for part in 0..4 {
      low[part] = rows.lower(low[part], quats[part])
      high[part] = rows.higher(high[part], quats[part])
    }
  }

  @low = by_part(part => rows.lowest(low[part]))
  @high = by_part(part => rows.highest(high[part]))
  var size_squared = F32(0), width_squared = F32(0)
  for part in 0..@part_count {
    size_squared += max(@low[part] * @low[part], @high[part] * @high[part])
    width_squared += (@high[part] - @low[part]) * (@high[part] - @low[part])
  }

  (@size, @width) = (size_squared.sqrt(), width_squared.sqrt())
}

// Where one of a quaternion's parts is among the curve's, or the other way round.
pub inline fn Curve.place_of(self, part: Part) -> Part {
  if part == 3 { @pivot } else if part == @pivot { 3 } else { part }
}

// Centers each part's codes on its range, so a part that varies by less than a step takes no bits.
// These are whole numbers of `base_unit`.
inline fn Curve.bases(self, step: F32) -> [F32; 4] {
  var bases = [F32(0); 4]
  for part in 0..4 {
    range = @high[part] - @low[part]
    lowest = @low[part] + (range - (range / step).floor() * step) / 2.0
    bases[part] = (lowest / base_unit).floor()
  }

  bases
}

inline fn Curve.widths(self, step: F32) -> [Width; 4] {
  bases = @bases(step)
  var highest = [F32(0); 4]
  for part in 0..4 { highest[part] = code_of(@high[part], bases[part], step) }
  by_part(part => Width(u32(whole_number(highest[part])).bit_width()))
}

// Rounds every frame to the grid of this precision, and returns how many bits a key takes there.
pub inline fn Curve.round(self, precision: Precision, edit rounded: Rounded) -> Int {
  step = track.step_at(precision)
  bases = @bases(step)
  for part in 0..@part_count {
    for first in 0..@frame_count by lanes {
      values = series.row(@parts[part], first)
      nearest = by_lane(k => bases[part] * base_unit + code_of(values[k], bases[part], step) * step)
      series.put_row(edit rounded[part], first, nearest)
    }
  }

  @widths(step).sum()
}

pub simd fn Curve.keys(self, precision: Precision, key_frames: u64) -> Keys {
  step = track.step_at(precision)
  (bases, widths) = (@bases(step), @widths(step))

  // No code is ever clamped, since `widths` has checked that the highest ones fit.
  var all_codes = [[i32(0); 4]; segment_size]
  for first in 0..@frame_count by lanes {
    codes = by_part(part => {
      (values, base) = (series.row(@parts[@place_of(part)], first), bases[@place_of(part)])
      by_lane(k => i32(code_of(values[k], base, step).to_int_clamped(0, 1 << 24)))
    })

    for k in 0..lanes { all_codes[first + k] = by_part(part => codes[part][k]) }
  }

  var rest = key_frames
  codes = List.filled_by(key_frames.count_ones(), _ => {
    frame = masks.first_set_bit(rest)
    rest = masks.clear_first_set_bit(rest)
    all_codes[frame]
  })

  grid = Grid {
    precision,
    bases: by_part(part => i16(whole_number(bases[@place_of(part)]))),
    widths: by_part(part => widths[@place_of(part)]),
  }

  Keys { grid, key_frames, codes }
}

// The nearest code. The lowest value can be half a step under the base, and that tie goes to 0.
inline fn code_of(value: F32, base: F32, step: F32) -> F32 {
  code = ((value - base * base_unit) / step).round_half_even()
  if code > 0.0 { code } else { 0.0 }
}

inline fn whole_number(number: F32) -> Int { number.to_int() else panic("a curve is finite") }
