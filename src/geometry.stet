// Rotations are stored as F32s. Positions are worked out in F64s, so that the rounding in a
// measurement is far smaller than any that storing a rotation can cause.

import math { pi }
import vectors
import extra/space

pub type Rotation = space.Quat<F32>
pub type Offset = vectors.Vec3<F32>
pub type Point = vectors.Vec3<F64>

// Where a joint is, and which way it faces, in the character's space.
pub type Placement = space.Pose<F64>

// Makes the x, y, z and w of a quaternion, given their positions.
pub inline fn by_part<T: Plain>(make: fn(Int) -> T) -> [T; 4] {
  [make(0), make(1), make(2), make(3)]
}

// Returns the same rotation, with a length that's 1 to an F64's precision.
pub inline fn widen(rotation: Rotation) -> space.Quat<F64> {
  parts = by_part(part => F64(rotation.parts[part]))
  scale = 1.0 / length_squared(parts).sqrt()
  space.Quat { parts: by_part(part => parts[part] * scale) }
}

// Scales a quaternion to a length of 1, or returns none if it's 0 or isn't finite. One that's only
// off by rounding keeps its bits, so that a track can be stored without any loss.
pub inline fn to_unit(rotation: Rotation) -> Rotation? {
  squared = length_squared(by_part(part => F64(rotation.parts[part])))
  if (squared - 1.0).abs() <= 1e-6 { return rotation }
  if squared > 0.0 and squared.is_finite() { widen(rotation).to_f32() } else { none }
}

// The quick way, for a blend of rotations.
pub inline fn scale_to_unit(parts: [F32; 4]) -> Rotation {
  [x, y, z, w] = parts
  scale = 1.0 / ((x * x + y * y) + (z * z + w * w)).sqrt()
  space.Quat { parts: [x * scale, y * scale, z * scale, w * scale] }
}

// q and -q are the same rotation. This returns the one that's nearer to `reference`.
pub inline fn aligned(rotation: Rotation, reference: Rotation) -> Rotation {
  (a, b) = (rotation.parts, reference.parts)
  sign = F32(1).copysign((a[0] * b[0] + a[1] * b[1]) + (a[2] * b[2] + a[3] * b[3]))
  space.Quat { parts: by_part(part => a[part] * sign) }
}

// Returns the rotation that's a fraction of the short way from one to another.
pub inline fn between(from: Rotation, to: Rotation, fraction: F32) -> Rotation {
  near = aligned(to, from).parts
  scale_to_unit(by_part(part => from.parts[part] * (1.0 - fraction) + near[part] * fraction))
}

// Returns the offset that's a fraction of the way along the straight line from one to another.
pub inline fn offset_between(from: Offset, to: Offset, fraction: F64) -> Offset {
  claim if from.is_finite() and to.is_finite() and 0.0 <= fraction <= 1.0 { result.is_finite() }

  vectors.vec3(
    part_between(from.x, to.x, fraction),
    part_between(from.y, to.y, fraction),
    part_between(from.z, to.z, fraction),
  )
}

// In F64s this can't overflow, and its rounding is too small to move a part that doesn't change.
pub inline fn part_between(from: F32, to: F32, fraction: F64) -> F32 {
  claim if from.is_finite() and to.is_finite() and 0.0 <= fraction <= 1.0 { result.is_finite() }

  proof if from.is_finite() and to.is_finite() and 0.0 <= fraction <= 1.0 {
    blend_fits(F64(from), F64(to), fraction)
  }

  F32(F64(from) * (1.0 - fraction) + F64(to) * fraction)
}

// A blend is no larger than its ends, apart from rounding that's too small to overflow an F32.
proof fn blend_fits(from: F64, to: F64, fraction: F64) {
  require -1e39 <= from <= 1e39, -1e39 <= to <= 1e39, 0.0 <= fraction <= 1.0

  claim (from * (1.0 - fraction) + to * fraction).abs()
    <= max(from.abs(), to.abs()) * 1.000000001 + 1.0
}

pub inline fn offset_distance(a: Offset, b: Offset) -> F64 { (a.to_f64() - b.to_f64()).length() }

// This gives just what `a.times(b)` does, but can be vectorized across lanes.
pub inline fn product<T: Float>(a: space.Quat<T>, b: space.Quat<T>) -> space.Quat<T> {
  [ax, ay, az, aw] = a.parts
  [bx, by, bz, bw] = b.parts
  space.Quat {
    parts: [
      aw * bx + ax * bw + ay * bz - az * by,
      aw * by - ax * bz + ay * bw + az * bx,
      aw * bz + ax * by - ay * bx + az * bw,
      aw * bw - ax * bx - ay * by - az * bz,
    ],
  }
}

// This gives just what `parent.times(local)` does. It goes by `product`, as the lanes do, so that
// the two can be proved to agree.
pub inline fn carried_by(parent: Placement, local: Placement) -> Placement {
  space.Pose { turn: product(parent.turn, local.turn), at: parent.transform_point(local.at) }
}

// A chord is the straight distance between two unit quaternions. Unlike a dot product, it keeps its
// precision for tiny angles. This takes the shorter of the chords to b and to -b.
pub inline fn chord_squared(a: Rotation, b: Rotation) -> F64 {
  unit_chord_squared(widen(a), widen(b))
}

pub inline fn unit_chord_squared(a: space.Quat<F64>, b: space.Quat<F64>) -> F64 {
  (from, to) = (a.parts, b.parts)
  differences = by_part(part => from[part] - to[part])
  sums = by_part(part => from[part] + to[part])
  min(length_squared(differences), length_squared(sums))
}

// Returns the angle between two rotations, from 0 to pi, given their chord.
pub fn angle_of_chord(chord: F64) -> F64 { min(4.0 * min(chord / 2.0, 1.0).asin(), pi) }

pub fn angle_between(a: Rotation, b: Rotation) -> F64 { angle_of_chord(chord_squared(a, b).sqrt()) }

inline fn length_squared(parts: [F64; 4]) -> F64 {
  parts[0] * parts[0] + parts[1] * parts[1] + parts[2] * parts[2] + parts[3] * parts[3]
}
