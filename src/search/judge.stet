// Decides whether other rotations could stand in for a joint's true ones, in one segment.
//
// It has the last word on what sieve.stet leaves in doubt. It never walks a chain: each marker
// below the joint has been reduced to a lever for each frame, and several candidates are tried at
// once, one in each lane.

import math { pi }
import vectors { vec3 }
import ../clip/track { Frame, segment_size }
import ../geometry { Rotation, by_part }
import ../lanes/rows { Quats, Row, by_lane, lanes }
import ../lanes/wide { Points, point_in }
import ./series { FrameCount, Frames, Series }

// F32 rounding, here and in the sampler, can hide a turn of less than this many radians.
const rounding_angle = 2e-6

// And it can hide less than this much of a limit.
const rounding_fraction = 1e-5

// One marker at each frame, seen from the joint in its parent's space. The unit of length is the
// marker's limit, so it's in bounds if it ends up with a drift of at most 1.
//
// First come the x, y and z of the arm from the joint to the marker, at the joint's true rotation.
// Then come those of the drift that the savings on the joint's ancestors have already caused.
pub type Lever = [Frames; 6]

// One judge serves many joints in turn, so that its memory is reused.
pub type Judge {
  // The joint's true rotation at each frame.
  pub readonly rotations: Series,
  pub readonly frame_count: FrameCount,
  pub readonly levers: List<Lever>,
  // The sine of half the largest angle that's allowed.
  pub readonly max_sine: F32,
}

pub fn Judge.new(frame_count: FrameCount, max_angle: F64) -> Judge {
  // No two rotations are more than pi apart, and no sine reaches 2.
  sine = if max_angle >= pi { 2.0 } else { (max(max_angle - rounding_angle, 0.0) / 2.0).sin() }
  max_sine = F32(sine * (1.0 - rounding_fraction))
  Judge { rotations: series.empty, frame_count, levers: [], max_sine }
}

// Turns to another joint, which has no markers yet.
pub inline fn Judge.start_joint(edit self, rotations: Series) {
  @rotations = rotations
  @levers.clear()
}

// `sight` gives a marker's arms, drifts and limits, for a row of frames from the one it's given.
// Returns false if a limit leaves this joint nothing to spend.
pub inline fn Judge.add_marker(edit self, sight: fn(Int) -> (Points, Points, wide.Row)) -> Bool {
  @levers.grow_by(1, [[0.0; segment_size]; 6])
  edit lever = @levers[@levers.size - 1]
  var spent = u64(0)
  for first in 0..@frame_count.round_up(lanes) by wide.lanes {
    (arms, drifts, limits) = sight(first)
    var scales = [0.0; wide.lanes]
    for k in 0..wide.lanes {
      safe_limit =
        (limits[k] - rounding_angle * point_in(arms, k).length()) * (1.0 - rounding_fraction)
      spent |= if point_in(drifts, k).length() < safe_limit { 0 } else { u64(1) << k }
      scales[k] = 1.0 / safe_limit
    }

    for axis in 0..3 {
      for k in 0..wide.lanes { lever[axis][first + k] = F32(arms[axis][k] * scales[k]) }
      for k in 0..wide.lanes {
        lever[3 + axis][first + k] = F32(drifts[axis][k] * scales[k])
      }
    }
  }

  spent == 0
}

// Returns about the largest angle that the joint could be off by at every frame, in any direction.
pub simd fn Judge.safe_angle(self) -> F32 {
  var angles = [2.0 * @max_sine; lanes]
  for lever in @levers {
    for first in 0..@frame_count by lanes {
      arms = lengths(lever[..3], first)
      drifts = lengths(lever[3..], first)
      angles = rows.lower(angles, by_lane(k => (1.0 - drifts[k]) / arms[k]))
    }
  }

  rows.lowest(angles)
}

inline fn lengths(axes: [Frames], first: Int) -> Row {
  (x, y, z) = (series.row(axes[0], first), series.row(axes[1], first), series.row(axes[2], first))
  by_lane(k => vec3(x[k], y[k], z[k]).length())
}

// Whether one rotation would do for every frame.
pub simd fn Judge.accepts_held(self, rotation: Rotation) -> Bool {
  candidates = by_part(part => [rotation.parts[part]; lanes])
  for first in 0..@frame_count by lanes {
    if @verdicts(candidates, frames => series.row(frames, first)).count_ones() < lanes {
      return false
    }
  }

  true
}

// Returns a bit for each candidate that keeps the joint and all its markers in bounds at this
// frame. The candidates may have any length.
pub inline fn Judge.accepted(self, frame: Frame, candidates: Quats) -> u64 {
  @verdicts(candidates, frames => [frames[frame]; lanes])
}

// `pick` says which frame each lane is judged at.
inline fn Judge.verdicts(self, candidates: Quats, pick: fn(Frames) -> Row) -> u64 {
  truth = by_part(part => pick(@rotations[part]))

  // (x, y, z, w) is the extra turn that each candidate makes after the true rotation. Working with
  // that small turn, and not with two large positions, is what lets F32s be precise enough.
  var x = [F32(0); lanes], y = [F32(0); lanes], z = [F32(0); lanes], w = [F32(0); lanes]
  var scale = [F32(0); lanes], worst = [F32(0); lanes]
  for k in 0..lanes {
    [px, py, pz, pw] = rows.quat_in(candidates, k).parts
    [qx, qy, qz, qw] = rows.quat_in(truth, k).parts
    x[k] = determinant(px, qw, pw, qx) + determinant(pz, qy, py, qz)
    y[k] = determinant(py, qw, pw, qy) + determinant(px, qz, pz, qx)
    z[k] = determinant(pz, qw, pw, qz) + determinant(py, qx, px, qy)
    w[k] = px.mul_add(qx, py * qy) + pz.mul_add(qz, pw * qw)

    // The test is strict so that it also refuses a candidate of length 0.
    axis_squared = sum_of_squares(x[k], y[k], z[k])
    length_squared = w[k].mul_add(w[k], axis_squared)
    worst[k] = if axis_squared < @max_sine * @max_sine * length_squared { 0.0 } else { 2.0 }
    scale[k] = 2.0 / length_squared
  }

  for lever in @levers {
    arms = [pick(lever[0]), pick(lever[1]), pick(lever[2])]
    drifts = [pick(lever[3]), pick(lever[4]), pick(lever[5])]
    for k in 0..lanes {
      arm = vec3(arms[0][k], arms[1][k], arms[2][k])
      drift = vec3(drifts[0][k], drifts[1][k], drifts[2][k])
      cross_x = determinant(y[k], arm.z, z[k], arm.y)
      cross_y = determinant(z[k], arm.x, x[k], arm.z)
      cross_z = determinant(x[k], arm.y, y[k], arm.x)
      move_x = w[k].mul_add(cross_x, determinant(y[k], cross_z, z[k], cross_y))
      move_y = w[k].mul_add(cross_y, determinant(z[k], cross_x, x[k], cross_z))
      move_z = w[k].mul_add(cross_z, determinant(x[k], cross_y, y[k], cross_x))
      squared = sum_of_squares(
        move_x.mul_add(scale[k], drift.x),
        move_y.mul_add(scale[k], drift.y),
        move_z.mul_add(scale[k], drift.z),
      )

      worst[k] = if squared > worst[k] { squared } else { worst[k] }
    }
  }

  rows.lanes_where(k => worst[k] <= 1.0)
}

// a * b - c * d
inline fn determinant(a: F32, b: F32, c: F32, d: F32) -> F32 { a.mul_add(b, -(c * d)) }

inline fn sum_of_squares(x: F32, y: F32, z: F32) -> F32 { x.mul_add(x, y.mul_add(y, z * z)) }
