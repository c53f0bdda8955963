// Removes bits and keys from one joint's track in one segment, for as long as a judge allows.
//
// The two trade against each other, since a coarser key leaves less room to blend across a gap. So
// bits are removed half a bit at a time, keys are removed afresh at each precision, and the
// smallest result wins.

import ./geometry { Rotation }
import ./judge { Candidates, Judge, lanes }
import ./spread { Spread }
import ./track { Grid, Keys, Precision, Track, Width, base_unit, max_precision, segment_size }

// How many precisions in a row may fail to save anything before the search stops going that way.
const patience = 2

// Dividing by a smaller part could take the other parts out of the range of a base, which is 4.
const min_pivot: F32 = 0.3

// Rows of x, y, z and w, with an item for each frame. The spare items let a whole vector be loaded
// from any frame.
type Rows = [[F32; segment_size + lanes]; 4]

// A track's true rotations in the form that keys store, with the range of each part.
type Curve { rows: Rows, low: [F32; 4], high: [F32; 4] }

// The keys that are needed at one precision, and how many bits they take in all.
type Trial { grid: Grid, key_frames: u64, bits: Int }

pub simd fn smallest_track(judge: Judge) -> Track {
  rotations = judge.rotations[..]
  spread = Spread.of(rotations)
  center = spread.center()
  if spread.is_still() or every frame in 0..rotations.size { judge.accepts(frame, center.parts) } {
    return :held(center)
  }

  curve = Curve.of(rotations)
  best = best_trial(judge, curve) else return :exact(copy rotations)
  if track.keyed_size(best.key_frames.count_ones(), best.grid.key_bits())
      >= track.exact_size(rotations.size) {
    return :exact(copy rotations)
  }

  :keyed(curve.keys(best))
}

// Divides each rotation by the part that stays farthest from 0, which makes that part 1 throughout,
// so that it takes no bits. If the joint turns so far that no part will do, all four are stored.
inline fn Curve.of(rotations: [Rotation]) -> Curve {
  var smallest = [F32(1); 4]
  for rotation in rotations {
    for part in 0..4 {
      smallest[part] = min(smallest[part], rotation.parts[part].abs())
    }
  }

  pivot = smallest.find_max_by(size => size) else panic("there are four parts")
  var curve = Curve {
    rows: [[0.0; segment_size + lanes]; 4],
    low: [F32.infinity(); 4],
    high: [-F32.infinity(); 4],
  }

  var previous = rotations[0]
  for frame, rotation in rotations {
    // A blend only takes the short way round if neighbors have the same sign.
    previous = geometry.aligned(rotation, previous)
    divisor = if smallest[pivot] >= min_pivot { previous.parts[pivot] } else { 1.0 }
    for part in 0..4 {
      value = previous.parts[part] / divisor
      curve.rows[part][frame] = value
      curve.low[part] = min(curve.low[part], value)
      curve.high[part] = max(curve.high[part], value)
    }
  }

  curve
}

// Starts at a precision that's nearly safe for every frame, and goes each way while that saves
// bits. Returns none if even the finest precision is out of bounds.
inline fn best_trial(judge: Judge, curve: Curve) -> Trial? {
  // Rounding to a step turns a rotation by about one step, and by at most two.
  safe_angle = judge.safe_angle()
  var start: Precision = 0
  while start < max_precision and track.step_at(start) > safe_angle { start += 1 }

  var best: Trial? = none
  for direction in [-1, 1] {
    var next = if direction < 0 { start } else { start + 1 }, misses = 0
    while misses < patience and Precision.of(next) is some(precision) {
      if try_precision(judge, curve, precision) is some(trial)
          and trial.bits < (best?.bits else Int.max_value()) {
        best = trial
        misses = 0
      } else if direction < 0 or best is not none {
        misses += 1
      }

      next += direction
    }
  }

  best
}

// Returns none if there's no way to stay in bounds at this precision.
simd fn try_precision(judge: Judge, curve: Curve, precision: Precision) -> Trial? {
  grid = curve.grid(precision)
  step = track.step_at(precision)
  var rounded: Rows = [[0.0; segment_size + lanes]; 4]
  for part in 0..4 {
    base = grid.bases[part]
    for frame in 0..segment_size {
      rounded[part][frame] =
        track.key_part(base, code_of(curve.rows[part][frame], base, step), step)
    }
  }

  if not judge.accepts(0, geometry.by_part(part => rounded[part][0])) { return none }
  var key = 0, key_frames = u64(1)
  while key < judge.rotations.size - 1 {
    key = try next_key(judge, rounded, key)
    key_frames |= u64(1) << key
  }

  Trial { grid, key_frames, bits: key_frames.count_ones() * grid.key_bits() }
}

// Returns the farthest frame found that can be the next key, with all the keys in between removed.
// Each lane tries another frame as that key, and drops out at the first frame that's out of bounds.
inline fn next_key(judge: Judge, rounded: Rows, key: Int) -> Int? {
  frame_count = judge.rotations.size
  var farthest: Int? = none
  for first_end in key + 1..frame_count by lanes {
    var ends: Candidates = [[0.0; lanes]; 4]
    for part in 0..4 {
      ends[part].copy_from(rounded[part][first_end..first_end + lanes])
    }

    // A lane is `open` until it drops out, or has been accepted at every frame up to its own.
    var open = (u32(1) << min(frame_count - first_end, lanes)) - 1, frame = key + 1
    var is_reached = false
    while open != 0 {
      var blended: Candidates = [[0.0; lanes]; 4]
      (since, first_until) = (F32(frame - key), F32(first_end - frame))
      for part in 0..4 {
        before = rounded[part][key]
        for k in 0..lanes {
          blended[part][k] =
            track.blend(before, ends[part][k], since, first_until + lane_numbers[k])
        }
      }

      open &= judge.accepted(frame, blended)
      if frame >= first_end {
        ending = open & (u32(1) << (frame - first_end))
        if ending != 0 { (farthest, is_reached) = (frame, true) }
        open ^= ending
      }

      frame += 1
    }

    if not is_reached { break }
  }

  farthest
}

const lane_numbers: [F32; lanes] = [0.0, 1.0, 2.0, 3.0, 4.0, 5.0, 6.0, 7.0]

// Centers each part's codes on its range, so a part that varies by less than a step takes no bits.
inline fn Curve.grid(self, precision: Precision) -> Grid {
  step = track.step_at(precision)
  var bases = [i16(0); 4], widths: [Width; 4] = [0; 4]
  for part in 0..4 {
    range = @high[part] - @low[part]
    lowest = @low[part] + (range - (range / step).floor() * step) / 2.0
    bases[part] = i16(whole_number((lowest / base_unit).floor()))
    widths[part] = u64(whole_number(code_of(@high[part], bases[part], step))).bit_width()
  }

  Grid { precision, bases, widths }
}

inline fn Curve.keys(self, trial: Trial) -> Keys {
  step = track.step_at(trial.grid.precision)
  var codes = List<[i32; 4]>()
  for frame in 0..segment_size {
    if (trial.key_frames >> frame) & 1 == 0 { continue }
    codes.push(geometry.by_part(part => {
      i32(whole_number(code_of(@rows[part][frame], trial.grid.bases[part], step)))
    }))
  }

  Keys { grid: trial.grid, key_frames: trial.key_frames, codes }
}

// The nearest code. The lowest value can be half a step under the base, and that tie goes to 0.
inline fn code_of(value: F32, base: i16, step: F32) -> F32 {
  code = ((value - F32(base) * base_unit) / step).round_half_even()
  if code > 0.0 { code } else { 0.0 }
}

inline fn whole_number(number: F32) -> Int { number.to_int() else panic("a curve is finite") }
