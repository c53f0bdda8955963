// A row is a small array that stands for a vector register. Each of its items is a lane.

import extra/space
import ../geometry { Rotation }

pub const lanes = 16

pub type Lane = Int where 0 <= it < lanes
pub type Row = [F32; lanes]

// A quaternion in each lane, as rows of x, y, z and w.
pub type Quats = [Row; 4]

pub const lane_numbers: Row = by_lane(k => F32(k))

pub inline fn by_lane<T: Plain>(make: fn(Lane) -> T) -> [T; lanes] {
  var row = [make(0); lanes]
  for k in 0..lanes {
    invariant every done in 0..k { identical(row[done], make(done)) }

    row[k] = make(k)
  }

  row
}

// Returns a bit for each lane that passes the test.
pub inline fn lanes_where(passes: fn(Lane) -> Bool) -> u64 {
  var bits = u32(0)
  for k in 0..lanes {
    bits |= if passes(k) { u32(1) << k } else { 0 }
  }

  bits
}

// These two keep the number from `known` in a tie, or if either is a NaN. Unlike `min` and `max`,
// each is one instruction.
pub inline fn lower(known: Row, next: Row) -> Row {
  by_lane(k => if next[k] < known[k] { next[k] } else { known[k] })
}

pub inline fn higher(known: Row, next: Row) -> Row {
  by_lane(k => if next[k] > known[k] { next[k] } else { known[k] })
}

pub inline fn lowest(row: Row) -> F32 { folded(row, (a, b) => lower(a, b)) }

pub inline fn highest(row: Row) -> F32 { folded(row, (a, b) => higher(a, b)) }

pub inline fn folded(row: Row, join: fn(Row, Row) -> Row) -> F32 {
  halves = join(row, by_lane(k => row[k ^ 8]))
  quarters = join(halves, by_lane(k => halves[k ^ 4]))
  eighths = join(quarters, by_lane(k => quarters[k ^ 2]))
  join(eighths, by_lane(k => eighths[k ^ 1]))[0]
}

pub inline fn quats_by_lane(make: fn(Lane) -> Rotation) -> Quats {
  var quats: Quats = [[0.0; lanes]; 4]
  for k in 0..lanes {
    [x, y, z, w] = make(k).parts
    (quats[0][k], quats[1][k], quats[2][k], quats[3][k]) = (x, y, z, w)
  }

  quats
}

pub inline fn quat_in(quats: Quats, k: Lane) -> Rotation {
  space.Quat { parts: [quats[0][k], quats[1][k], quats[2][k], quats[3][k]] }
}
