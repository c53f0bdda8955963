// A row is a small array that stands for a vector register. Each of its items is a lane.

import extra/space
import ./geometry { Rotation }

pub const lanes = 16

pub type Lane = Int where 0 <= it < lanes
pub type Row = [F32; lanes]

// A quaternion in each lane, as rows of x, y, z and w.
pub type Quats = [Row; 4]

pub inline fn by_lane<T: Plain>(make: fn(Lane) -> T) -> [T; lanes] {
  var row = [make(0); lanes]
  for k in 0..lanes { row[k] = make(k) }
  row
}

pub inline fn quats_by_lane(make: fn(Lane) -> Rotation) -> Quats {
  var quats: Quats = [[0.0; lanes]; 4]
  for k in 0..lanes {
    [x, y, z, w] = make(k).parts
    (quats[0][k], quats[1][k], quats[2][k], quats[3][k]) = (x, y, z, w)
  }

  quats
}

pub inline fn quat_in(quats: Quats, k: Lane) -> Rotation {
  space.Quat { parts: [quats[0][k], quats[1][k], quats[2][k], quats[3][k]] }
}
