// Rows of F64s, for working out positions at several frames at once. They have half as many lanes
// as rows of F32s. They're arrays and not records, since only arrays stay in registers.

import vectors { vec3 }
import extra/space
import ../geometry { Offset, Placement, Point, Rotation }

pub const lanes = 8

pub type Lane = Int where 0 <= it < lanes
pub type Row = [F64; lanes]

// Each has a row for x, y, z and any w. A placement's turn comes before its point.
pub type Points = [Row; 3]
pub type Turns = [Row; 4]
pub type Placements = [Row; 7]

pub inline fn point_in(points: Points, k: Lane) -> Point {
  vec3(points[0][k], points[1][k], points[2][k])
}

pub inline fn turn_in(turns: Turns, k: Lane) -> space.Quat<F64> {
  space.Quat { parts: [turns[0][k], turns[1][k], turns[2][k], turns[3][k]] }
}

pub inline fn placement_in(placed: Placements, k: Lane) -> Placement {
  space.Pose {
    turn: space.Quat { parts: [placed[0][k], placed[1][k], placed[2][k], placed[3][k]] },
    at: vec3(placed[4][k], placed[5][k], placed[6][k]),
  }
}

pub inline fn points_by_lane(make: fn(Lane) -> Point) -> Points {
  claim every k in 0..lanes { identical(point_in(result, k), make(k)) }

  var points: Points = [[0.0; lanes]; 3]
  for k in 0..lanes {
    point = make(k)
    (points[0][k], points[1][k], points[2][k]) = (point.x, point.y, point.z)
  }

  points
}

pub inline fn turns_by_lane(make: fn(Lane) -> space.Quat<F64>) -> Turns {
  claim every k in 0..lanes { identical(turn_in(result, k), make(k)) }

  var turns: Turns = [[0.0; lanes]; 4]
  for k in 0..lanes {
    [x, y, z, w] = make(k).parts
    (turns[0][k], turns[1][k], turns[2][k], turns[3][k]) = (x, y, z, w)
  }

  turns
}

pub inline fn store(turns: Turns, points: Points, edit placed: Placements) {
  claim every k in 0..lanes {
    identical(placement_in(placed, k), space.Pose {
      turn: turn_in(turns, k),
      at: point_in(points, k),
    })
  }

  for part in 0..4 { placed[part] = turns[part] }
  for axis in 0..3 { placed[4 + axis] = points[axis] }
}

pub inline fn widened(rotation_in: fn(Lane) -> Rotation) -> Turns {
  claim every k in 0..lanes {
    identical(turn_in(result, k), geometry.widen(rotation_in(k)))
  }

  var narrow = [[F32(0); lanes]; 4]
  for k in 0..lanes {
    invariant every done in 0..k {
      every part in 0..4 { identical(narrow[part][done], rotation_in(done).parts[part]) }
    }

    [x, y, z, w] = rotation_in(k).parts
    (narrow[0][k], narrow[1][k], narrow[2][k], narrow[3][k]) = (x, y, z, w)
  }

  turns_by_lane(k => geometry.widen(space.Quat {
    parts: geometry.by_part(part => narrow[part][k]),
  }))
}

pub inline fn repeated(offset: Offset) -> Points {
  claim every k in 0..lanes { identical(point_in(result, k), offset.to_f64()) }

  point = offset.to_f64()
  points_by_lane(_ => point)
}
