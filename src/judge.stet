// Decides whether other rotations could stand in for a joint's true ones, in one segment.
//
// This is the search's inner loop. It never walks a chain: each marker below the joint has been
// reduced to a lever for each frame, and several candidates are tried at once, one in each lane.

import math { pi }
import ./geometry { Offset, Point, Rotation }

pub const lanes = 8

// A quaternion in each lane, as rows of x, y, z and w. They may have any length.
pub type Candidates = [[F32; lanes]; 4]

// F32 rounding, here and in the sampler, can hide a turn of less than this many radians.
const rounding_angle = 2e-6

// And it can hide less than this much of a limit.
const rounding_fraction = 1e-5

// One marker at one frame, seen from the joint in its parent's space. The unit of length is the
// marker's limit, so it's in bounds if it ends up with a drift of at most 1.
pub type Lever {
  // From the joint to the marker, at the joint's true rotation.
  arm: Offset,
  // The drift that the savings on the joint's ancestors have already caused.
  drift: Offset,
}

// Returns none if the limit leaves this joint nothing to spend.
pub inline fn Lever.of(arm: Point, drift: Point, limit: F64) -> Lever? {
  safe_limit = (limit - rounding_angle * arm.length()) * (1.0 - rounding_fraction)
  if not (drift.length() < safe_limit) { return none }
  scale = 1.0 / safe_limit
  Lever { arm: (arm * scale).to_f32(), drift: (drift * scale).to_f32() }
}

pub type Judge {
  // The joint's true rotation at each frame.
  pub readonly rotations: List<Rotation>,
  // All the markers' levers for the first frame, then for the second, and so on.
  levers: List<Lever>,
  marker_count: Size,
  // The sine of half the largest angle that's allowed.
  max_sine: F32,
}

pub fn Judge.new(
  take rotations: List<Rotation>,
  take levers: List<Lever>,
  max_angle: F64,
) -> Judge {
  require rotations.size > 0, levers.size % rotations.size == 0

  // No two rotations are more than pi apart, and no sine reaches 2.
  sine = if max_angle >= pi { 2.0 } else { (max(max_angle - rounding_angle, 0.0) / 2.0).sin() }
  max_sine = F32(sine * (1.0 - rounding_fraction))
  Judge { rotations, levers, marker_count: levers.size / rotations.size, max_sine }
}

// Returns about the largest angle that the joint could be off by at every frame, in any direction.
pub simd fn Judge.safe_angle(self) -> F32 {
  var angle = 2.0 * @max_sine
  for lever in @levers {
    room = (1.0 - lever.drift.length()) / lever.arm.length()
    if room < angle { angle = room }
  }

  angle
}

// Returns a bit for each candidate that keeps the joint and all its markers in bounds at this
// frame.
pub inline fn Judge.accepted(self, frame: Int, candidates: Candidates) -> u32 {
  [qx, qy, qz, qw] = @rotations[frame].parts

  // (x, y, z, w) is the extra turn that each candidate makes after the true rotation. Working with
  // that small turn, and not with two large positions, is what lets F32s be precise enough.
  var x = [F32(0); lanes], y = [F32(0); lanes], z = [F32(0); lanes], w = [F32(0); lanes]
  var scale = [F32(0); lanes], worst = [F32(0); lanes]
  for k in 0..lanes {
    (px, py, pz, pw) = (candidates[0][k], candidates[1][k], candidates[2][k], candidates[3][k])
    x[k] = determinant(px, qw, pw, qx) + determinant(pz, qy, py, qz)
    y[k] = determinant(py, qw, pw, qy) + determinant(px, qz, pz, qx)
    z[k] = determinant(pz, qw, pw, qz) + determinant(py, qx, px, qy)
    w[k] = px.mul_add(qx, py * qy) + pz.mul_add(qz, pw * qw)

    // The test is strict so that it also refuses a candidate of length 0.
    axis_squared = sum_of_squares(x[k], y[k], z[k])
    length_squared = w[k].mul_add(w[k], axis_squared)
    worst[k] = if axis_squared < @max_sine * @max_sine * length_squared { 0.0 } else { 2.0 }
    scale[k] = 2.0 / length_squared
  }

  for lever in @levers.chunk(frame, @marker_count) {
    (arm, drift) = (lever.arm, lever.drift)
    for k in 0..lanes {
      cross_x = determinant(y[k], arm.z, z[k], arm.y)
      cross_y = determinant(z[k], arm.x, x[k], arm.z)
      cross_z = determinant(x[k], arm.y, y[k], arm.x)
      move_x = w[k].mul_add(cross_x, determinant(y[k], cross_z, z[k], cross_y))
      move_y = w[k].mul_add(cross_y, determinant(z[k], cross_x, x[k], cross_z))
      move_z = w[k].mul_add(cross_z, determinant(x[k], cross_y, y[k], cross_x))
      squared = sum_of_squares(
        move_x.mul_add(scale[k], drift.x),
        move_y.mul_add(scale[k], drift.y),
        move_z.mul_add(scale[k], drift.z),
      )

      worst[k] = if squared > worst[k] { squared } else { worst[k] }
    }
  }

  var bits = u32(0)
  for k in 0..lanes {
    bits |= if worst[k] <= 1.0 { u32(1) << k } else { 0 }
  }

  bits
}

// Like `accepted`, for one candidate.
pub inline fn Judge.accepts(self, frame: Int, parts: [F32; 4]) -> Bool {
  @accepted(frame, geometry.by_part(part => [parts[part]; lanes])) != 0
}

// a * b - c * d
inline fn determinant(a: F32, b: F32, c: F32, d: F32) -> F32 { a.mul_add(b, -(c * d)) }

inline fn sum_of_squares(x: F32, y: F32, z: F32) -> F32 { x.mul_add(x, y.mul_add(y, z * z)) }
