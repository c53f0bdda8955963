// How one joint's track is fitted, written out one frame and one candidate at a time. The tuned
// version has to make the very same choices.

import math { pi }
import vectors { vec3 }
import ../src/clip/track { Grid, Keys, Precision, Track, Width, base_unit, max_precision }
import ../src/geometry { Offset, Point, Rotation, by_part }
import ../src/search/spread { Spread }

pub type Lever { arm: Offset, drift: Offset }

// `levers` has a list for each frame.
pub data Judge { rotations: List<Rotation>, levers: List<List<Lever>>, max_sine: F32 }

type Parts = [F32; 4]

pub fn lever_of(arm: Point, drift: Point, limit: F64) -> Lever? {
  safe_limit = (limit - 2e-6 * arm.length()) * (1.0 - 1e-5)
  if not (drift.length() < safe_limit) { return none }
  Lever { arm: (arm * (1.0 / safe_limit)).to_f32(), drift: (drift * (1.0 / safe_limit)).to_f32() }
}

pub fn max_sine(max_angle: F64) -> F32 {
  sine = if max_angle >= pi { 2.0 } else { (max(max_angle - 2e-6, 0.0) / 2.0).sin() }
  F32(sine * (1.0 - 1e-5))
}

pub fn spread_of(rotations: [Rotation]) -> Spread {
  var spread = Spread.new(rotations[0])
  for rotation in rotations { spread.add(rotation) }
  spread
}

fn determinant(a: F32, b: F32, c: F32, d: F32) -> F32 { a.mul_add(b, -(c * d)) }

fn cross(a: Offset, b: Offset) -> Offset {
  vec3(
    determinant(a.y, b.z, a.z, b.y),
    determinant(a.z, b.x, a.x, b.z),
    determinant(a.x, b.y, a.y, b.x),
  )
}

fn scaled_sum(a: Offset, scale: F32, b: Offset) -> Offset {
  vec3(a.x.mul_add(scale, b.x), a.y.mul_add(scale, b.y), a.z.mul_add(scale, b.z))
}

fn squared(a: Offset) -> F32 { a.x.mul_add(a.x, a.y.mul_add(a.y, a.z * a.z)) }

fn Judge.accepts(self, frame: Int, candidate: Parts) -> Bool {
  [px, py, pz, pw] = candidate
  [qx, qy, qz, qw] = @rotations[frame].parts
  axis = vec3(
    determinant(px, qw, pw, qx) + determinant(pz, qy, py, qz),
    determinant(py, qw, pw, qy) + determinant(px, qz, pz, qx),
    determinant(pz, qw, pw, qz) + determinant(py, qx, px, qy),
  )

  w = px.mul_add(qx, py * qy) + pz.mul_add(qz, pw * qw)
  length_squared = w.mul_add(w, squared(axis))
  squared(axis) < @max_sine * @max_sine * length_squared and not @levers[frame].any(lever => {
    across = cross(axis, lever.arm)
    squared(
      scaled_sum(scaled_sum(across, w, cross(axis, across)), 2.0 / length_squared, lever.drift)
    ) > 1.0
  })
}

pub fn smallest_track(judge: Judge) -> Track {
  center = spread_of(judge.rotations).center()
  if every frame in 0..judge.rotations.size { judge.accepts(frame, center.parts) } {
    return :held(center)
  }

  best = best_keys(judge, curve_of(judge.rotations)) else return :exact(judge.rotations)
  size = track.keyed_size(best.codes.size, best.grid.key_bits())
  if size < track.exact_size(judge.rotations.size) { :keyed(best) } else { :exact(judge.rotations) }
}

fn least(numbers: [F32]) -> F32 { numbers.min() else panic("there's a frame") }

fn curve_of(rotations: [Rotation]) -> List<Parts> {
  smallest = by_part(part => least(rotations.map(rotation => rotation.parts[part].abs())))
  pivot = smallest.find_max_by(size => size) else panic("there are four parts")
  var previous = rotations[0], curve = List<Parts>()
  for rotation in rotations {
    previous = geometry.aligned(rotation, previous)
    divisor = if smallest[pivot] >= 0.3 { previous.parts[pivot] } else { 1.0 }
    curve.push(by_part(part => previous.parts[part] / divisor))
  }

  curve
}

fn best_keys(judge: Judge, curve: [Parts]) -> Keys? {
  var safe_angle = 2.0 * judge.max_sine, start: Precision = 0
  for lever in judge.levers.flatten() {
    room = (1.0 - lever.drift.length()) / lever.arm.length()
    if room < safe_angle { safe_angle = room }
  }

  while start < max_precision and track.step_at(start) > safe_angle { start += 1 }

  var best: Keys? = none, fewest_bits = Int.max_value()
  for direction in [-1, 1] {
    var next = if direction < 0 { start } else { start + 1 }, misses = 0
    while misses < 2 and Precision.of(next) is some(precision) {
      if keys_at(judge, curve, precision) is some(keys)
          and keys.codes.size * keys.grid.key_bits() < fewest_bits {
        (fewest_bits, misses) = (keys.codes.size * keys.grid.key_bits(), 0)
        best = keys
      } else if direction < 0 or best is not none {
        misses += 1
      }

      next += direction
    }
  }

  best
}

fn whole(number: F32) -> Int { number.to_int() else panic("a curve is finite") }

fn code_of(value: F32, base: i16, step: F32) -> i32 {
  i32(max(whole(((value - F32(base) * base_unit) / step).round_half_even()), 0))
}

fn grid_at(curve: [Parts], precision: Precision) -> Grid {
  step = track.step_at(precision)
  var bases = [i16(0); 4], widths: [Width; 4] = [0; 4]
  for part in 0..4 {
    (low, high) = (least(curve.map(parts => parts[part])), -least(curve.map(parts => -parts[part])))
    lowest = low + (high - low - ((high - low) / step).floor() * step) / 2.0
    bases[part] = i16(whole((lowest / base_unit).floor()))
    widths[part] = code_of(high, bases[part], step).bit_width()
  }

  Grid { precision, bases, widths }
}

fn keys_at(judge: Judge, curve: [Parts], precision: Precision) -> Keys? {
  (grid, step) = (grid_at(curve, precision), track.step_at(precision))
  all_codes = curve.map(parts => by_part(part => code_of(parts[part], grid.bases[part], step)))
  rounded = all_codes.map(
    codes => by_part(part => track.key_part(grid.bases[part], F32(codes[part]), step))
  )
  if not judge.accepts(0, rounded[0]) { return none }

  var keys = Keys { grid, key_frames: 1, codes: [all_codes[0]] }, key = 0
  while key < curve.size - 1 {
    key = try next_key(judge, rounded, key)
    keys.key_frames |= u64(1) << key
    keys.codes.push(all_codes[key])
  }

  keys
}

// Tries frames eight at a time, until it comes to eight of which none can be the next key.
fn next_key(judge: Judge, rounded: [Parts], key: Int) -> Int? {
  var farthest = key
  for first_end in key + 1..rounded.size by 8 {
    for end in first_end..min(first_end + 8, rounded.size) {
      if can_span(judge, rounded, key, end) { farthest = end }
    }

    if farthest < first_end { break }
  }

  if farthest > key { farthest } else { none }
}

fn can_span(judge: Judge, rounded: [Parts], key: Int, end: Int) -> Bool {
  for frame in key + 1..=end {
    (since, until) = (F32(frame - key), F32(end - frame))
    blended = by_part(part => track.blend(rounded[key][part], rounded[end][part], since, until))
    if not judge.accepts(frame, blended) { return false }
  }

  true
}
