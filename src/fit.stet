// Removes bits and keys from one joint's track in one segment, for as long as a judge allows.
//
// The two trade against each other, since a coarser key leaves less room to blend across a gap. So
// bits are removed half a bit at a time, keys are removed afresh at each precision, and the
// smallest result wins.

import ./geometry { by_part }
import ./judge { Judge }
import ./rows { by_lane, lanes }
import ./series { FrameCount, Series }
import ./spread { Spread }
import ./track { Grid, Keys, Precision, Track, Width, base_unit, max_precision, segment_size }

// How many precisions in a row may fail to save anything before the search stops going that way.
const patience = 2

// Dividing by a smaller part could take the other parts out of the range of a base, which is 4.
const min_pivot: F32 = 0.3

// Rows of x, y, z and w, with an item for each frame. The spare items let a whole vector be loaded
// from any frame.
type Rows = [[F32; segment_size + lanes]; 4]

// A track's true rotations in the form that keys store, with the range of each part.
type Curve { parts: Series, low: [F32; 4], high: [F32; 4] }

// The keys that are needed at one precision, and how many bits they take in all.
type Trial { grid: Grid, key_frames: u64, bits: Int }

// `spread` is that of the judge's rotations.
pub simd fn smallest_track(judge: Judge, spread: Spread) -> Track {
  center = spread.center()
  if spread.is_still() or judge.accepts_held(center) { return :held(center) }

  curve = Curve.of(judge.rotations, judge.frame_count)
  best = best_trial(judge, curve) else return exact_track(judge)
  if track.keyed_size(best.key_frames.count_ones(), best.grid.key_bits())
      >= track.exact_size(judge.frame_count) {
    return exact_track(judge)
  }

  :keyed(curve.keys(best))
}

pub fn exact_track(judge: Judge) -> Track {
  :exact(List.filled_by(judge.frame_count, frame => series.rotation(judge.rotations, frame)))
}

// Divides each rotation by the part that stays farthest from 0, which makes that part 1 throughout,
// so that it takes no bits. If the joint turns so far that no part will do, all four are stored.
inline fn Curve.of(rotations: Series, frame_count: FrameCount) -> Curve {
  var sizes = [[F32(1); lanes]; 4]
  for first in 0..frame_count by lanes {
    quats = series.quats(rotations, first)
    for part in 0..4 {
      sizes[part] = rows.lower(sizes[part], by_lane(k => quats[part][k].abs()))
    }
  }

  smallest = by_part(part => rows.lowest(sizes[part]))
  pivot = smallest.find_max_by(size => size) else panic("there are four parts")
  var parts = rotations
  if smallest[pivot] >= min_pivot {
    for first in 0..frame_count by lanes {
      quats = series.quats(rotations, first)
      divisors = series.row(rotations[pivot], first)
      series.put_quats(
        edit parts,
        first,
        by_part(part => by_lane(k => quats[part][k] / divisors[k])),
      )
    }
  } else {
    // A blend only takes the short way round if neighbors have the same sign.
    for frame in 1..frame_count.round_up(lanes) {
      aligned = geometry.aligned(series.rotation(parts, frame), series.rotation(parts, frame - 1))
      for part in 0..4 { parts[part][frame] = aligned.parts[part] }
    }
  }

  var low = series.quats(parts, 0), high = copy low
  for first in lanes..frame_count by lanes {
    quats = series.quats(parts, first)
    for part in 0..4 {
      low[part] = rows.lower(low[part], quats[part])
      high[part] = rows.higher(high[part], quats[part])
    }
  }

  Curve {
    parts,
    low: by_part(part => rows.lowest(low[part])),
    high: by_part(part => rows.highest(high[part])),
  }
}

// Starts at a precision that's nearly safe for every frame, and goes each way while that saves
// bits. Returns none if even the finest precision is out of bounds.
inline fn best_trial(judge: Judge, curve: Curve) -> Trial? {
  // Rounding to a step turns a rotation by about one step, and by at most two.
  safe_angle = judge.safe_angle()
  var start: Precision = 0
  while start < max_precision and track.step_at(start) > safe_angle { start += 1 }

  var best: Trial? = none
  for direction in [-1, 1] {
    var next = if direction < 0 { start } else { start + 1 }, misses = 0
    while misses < patience and Precision.of(next) is some(precision) {
      if try_precision(judge, curve, precision) is some(trial)
          and trial.bits < (best?.bits else Int.max_value()) {
        best = trial
        misses = 0
      } else if direction < 0 or best is not none {
        misses += 1
      }

      next += direction
    }
  }

  best
}

// Returns none if there's no way to stay in bounds at this precision.
simd fn try_precision(judge: Judge, curve: Curve, precision: Precision) -> Trial? {
  grid = curve.grid(precision)
  step = track.step_at(precision)
  var rounded: Rows = [[0.0; segment_size + lanes]; 4]
  for part in 0..4 {
    base = grid.bases[part]
    for frame in 0..segment_size {
      rounded[part][frame] =
        track.key_part(base, code_of(curve.parts[part][frame], base, step), step)
    }
  }

  if judge.accepted(0, by_part(part => [rounded[part][0]; lanes])) == 0 { return none }
  var key = 0, key_frames = u64(1)
  while key < judge.frame_count - 1 {
    key = try next_key(judge, rounded, key)
    key_frames |= u64(1) << key
  }

  Trial { grid, key_frames, bits: key_frames.count_ones() * grid.key_bits() }
}

// Returns the farthest frame found that can be the next key, with all the keys in between removed.
inline fn next_key(judge: Judge, rounded: Rows, key: Int) -> Int? {
  // There's a bit for each later frame, until it's ruled out.
  var ends = (u64(1) << (judge.frame_count - 1 - key)) - 1, skipped = 0
  while longest_gap(ends) > skipped {
    tried = (ends >> skipped) & 0xffff
    ends ^= (tried ^ reachable(judge, rounded, key, key + 1 + skipped, tried)) <<% skipped
    skipped += lanes
  }

  gap = longest_gap(ends)
  if gap > 0 { key + gap } else { none }
}

// Takes frames eight at a time, and gives up at the first eight of which none can be the next key.
inline fn longest_gap(ends: u64) -> Int {
  empty_bytes = (ends -% 0x0101_0101_0101_0101) & ~ends & 0x8080_8080_8080_8080
  (ends & (empty_bytes ^ (empty_bytes -% 1))).bit_width()
}

// Returns the bits of `tried` whose frames, counted from `first_end`, can be the next key. Each
// lane tries one of them, and drops out at the first frame that's out of bounds.
inline fn reachable(judge: Judge, rounded: Rows, key: Int, first_end: Int, tried: u64) -> u64 {
  ends = by_part(part => series.row(rounded[part], first_end))
  var open = tried, reached = u64(0), frame = key + 1
  while open != 0 {
    (since, first_until) = (F32(frame - key), F32(first_end - frame))
    open &= judge.accepted(frame, by_part(part => {
      by_lane(
        k => track.blend(
          rounded[part][key],
          ends[part][k],
          since,
          first_until + rows.lane_numbers[k],
        )
      )
    }))

    if frame >= first_end {
      ending = open & (u64(1) << (frame - first_end))
      reached |= ending
      open ^= ending
    }

    frame += 1
  }

  reached
}

// Centers each part's codes on its range, so a part that varies by less than a step takes no bits.
inline fn Curve.grid(self, precision: Precision) -> Grid {
  step = track.step_at(precision)
  var bases = [i16(0); 4], widths: [Width; 4] = [0; 4]
  for part in 0..4 {
    range = @high[part] - @low[part]
    lowest = @low[part] + (range - (range / step).floor() * step) / 2.0
    bases[part] = i16(whole_number((lowest / base_unit).floor()))
    widths[part] = u64(whole_number(code_of(@high[part], bases[part], step))).bit_width()
  }

  Grid { precision, bases, widths }
}

inline fn Curve.keys(self, trial: Trial) -> Keys {
  step = track.step_at(trial.grid.precision)
  var codes = List<[i32; 4]>()
  for frame in 0..segment_size {
    if (trial.key_frames >> frame) & 1 == 0 { continue }
    codes.push(by_part(part => {
      i32(whole_number(code_of(@parts[part][frame], trial.grid.bases[part], step)))
    }))
  }

  Keys { grid: trial.grid, key_frames: trial.key_frames, codes }
}

// The nearest code. The lowest value can be half a step under the base, and that tie goes to 0.
inline fn code_of(value: F32, base: i16, step: F32) -> F32 {
  code = ((value - F32(base) * base_unit) / step).round_half_even()
  if code > 0.0 { code } else { 0.0 }
}

inline fn whole_number(number: F32) -> Int { number.to_int() else panic("a curve is finite") }
