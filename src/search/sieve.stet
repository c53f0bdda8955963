// A quick forecast of the judge's verdicts, so that only the close calls have to go to the judge.
//
// A turn t takes a marker's arm a to within 1 of its target b just when |t a - b t| <= |t|. The
// left side is linear in t, and t is linear in how far a candidate strays from the curve. So for
// each marker and frame, two dot products stand in for all of the judge's turning.
//
// The forecast is an "excess". If it's under -doubt the judge would accept, and if it's over
// `most_excess` the judge would refuse. So the sieve changes no answer.

import vectors { Vec3, vec3 }
import ../clip/track { segment_size }
import ../geometry { by_part }
import ../lanes/rows { Quats, Row, by_lane, lanes, quat_in, quats_by_lane }
import ./curve { Curve, PartCount }
import ./judge { Judge, Lever }
import ./series { Frames, Series }

// The most that one F32 operation's rounding can be, as a fraction of its result.
const rounding: F32 = 6e-8

// The excess of a perfect candidate is about -1, so a doubt near that would settle nothing.
const max_doubt: F32 = 0.25

// A marker's drift in one direction across its arm, where 1 is all that it has room for. These are
// the weights of a stray's four parts, and then the drift when there's no stray.
type Gauge = [Frames; 5]

// One sieve serves many joints in turn. Its parts are in the order of the curve's.
pub type Sieve {
  // The curve, divided by its length squared.
  normals: Series = series.empty,
  inverse_squares: Frames = [0.0; segment_size],
  gauges: List<[Gauge; 2]> = [],
  // The squared cotangent of half the largest angle that's allowed.
  angle_weight: F32 = 0.0,
  // These two are the most, at any frame, that a marker magnifies a turn and an error in its drift.
  leverage: F32 = 0.0,
  tightness: F32 = 0.0,
}

// How many of the curve's parts vary, and how many markers there are.
pub data Shape { part_count: PartCount, marker_count: Size }

pub fn Sieve.new() -> Sieve { Sieve {} }

pub inline fn Sieve.marker_count(self) -> Size { @gauges.size }

pub simd fn Sieve.prepare(edit self, judge: Judge, curve: Curve) {
  sine = F64(judge.max_sine)
  @angle_weight = F32(1.0 / (sine * sine) - 1.0)
  @gauges.truncate(judge.levers.size)
  while @gauges.size < judge.levers.size { @gauges.push([[[0.0; segment_size]; 5]; 2]) }

  var leverages = [F32(0); lanes], tightnesses = [F32(1); lanes]
  for first in 0..judge.frame_count by lanes {
    points = by_part(part => series.row(curve.parts[curve.place_of(part)], first))
    squares = dot(points, points, 4)
    inverse_squares = by_lane(k => 1.0 / squares[k])
    normals = by_part(part => by_lane(k => points[part][k] * inverse_squares[k]))
    series.put_row(edit @inverse_squares, first, inverse_squares)
    for part in 0..4 {
      series.put_row(edit @normals[curve.place_of(part)], first, normals[part])
    }

    for index, lever in judge.levers {
      sight = sight_along(lever, first)
      (leverage, tightness) = (sight[8], sight[9])
      for k in 0..lanes {
        // Unlike `rows.higher`, these keep a NaN, which then turns the sieve off.
        leverages[k] = max(leverages[k], leverage[k])
        tightnesses[k] = max(tightnesses[k], tightness[k])
      }

      edit gauges = @gauges[index]
      for side in 0..2 {
        across = by_part(part => sight[4 * side + part])
        weights = quats_by_lane(k => geometry.product(quat_in(across, k), quat_in(normals, k)))
        for part in 0..4 {
          series.put_row(edit gauges[side][curve.place_of(part)], first, weights[part])
        }

        series.put_row(edit gauges[side][4], first, across[3])
      }
    }
  }

  @leverage = rows.folded(leverages, (a, b) => by_lane(k => max(a[k], b[k])))
  @tightness = rows.folded(tightnesses, (a, b) => by_lane(k => max(a[k], b[k])))
}

// Returns the weights of a turn's four parts in each of two directions across the arm, and then the
// leverage and the tightness.
inline fn sight_along(lever: Lever, first: Int) -> [Row; 10] {
  require 0 <= first <= segment_size - lanes

  var sight = [[F32(0); lanes]; 10]
  for k in 0..lanes {
    frame = first + k
    drift = vec3(lever[3][frame], lever[4][frame], lever[5][frame])

    // This is a + b. If it's too short to have a direction, any direction will do.
    sum = vec3(lever[0][frame], lever[1][frame], lever[2][frame]) * 2.0 - drift
    span = vec3(sum.x, sum.y, sum.z + F32(1e-10).copysign(sum.z))
    length = span.length()
    along = span * (1.0 / length)
    (right, up) = square_to(along)

    // No turn can undo the drift that's along the arm, so that leaves less room across it.
    tightness = 1.0 / (1.0 - drift.dot(along) * drift.dot(along))
    scale = tightness.sqrt()
    reach = length * scale
    (sight[0][k], sight[1][k], sight[2][k]) = (up.x * reach, up.y * reach, up.z * reach)
    sight[3][k] = drift.dot(right) * scale
    (sight[4][k], sight[5][k], sight[6][k]) = (right.x * reach, right.y * reach, right.z * reach)
    sight[7][k] = -drift.dot(up) * scale
    (sight[8][k], sight[9][k]) = (length * tightness, scale * scale)
  }

  sight
}

// Completes a right-handed set of axes, by the method of Duff and others.
inline fn square_to(axis: Vec3<F32>) -> (Vec3<F32>, Vec3<F32>) {
  sign = F32(1).copysign(axis.z)
  a = -1.0 / (sign + axis.z)
  b = axis.x * axis.y * a
  (
    vec3(1.0 + sign * axis.x * axis.x * a, sign * b, -sign * axis.x),
    vec3(b, sign + axis.y * axis.y * a, -axis.y),
  )
}

// How far from 0 an excess has to be to settle a verdict, for blends of keys that were rounded to
// `step`. It covers the rounding both here and in the judge, and is infinite if the sieve is no
// use.
pub inline fn Sieve.doubt(self, curve: Curve, step: F32) -> F32 {
  // Blends stay in the curve's box, give or take a step. If there's a pivot, they also stay near
  // the curve, or else they're so far over the angle limit that both sides refuse them.
  (size, width) = (curve.size + step, curve.width + 2.0 * step)
  tangent = if @angle_weight > 0.0 { 1.0 / @angle_weight.sqrt() + 1e-5 } else { F32.infinity() }
  is_near = curve.part_count == 3 and tangent <= 0.1
  stray = if is_near { min(width, 2.0 * tangent * (1.0 + curve.size * curve.size)) } else { width }
  length = 1.0 + stray

  // These count the roundings in the judge's blend and turn, in the sieve's blend, and in applying
  // either side's turn to an arm. The angle limit is like one more marker.
  turn_error = rounding * (10.0 * size + 4.0 * width + 64.0 * stray)
  error = turn_error * max(@leverage, @angle_weight.abs().sqrt()) + 1e-5 * length * @tightness
  cancellation = 16.0 * rounding * stray * stray * @angle_weight.abs()
  doubt = error * (2.0 * length + error) + cancellation
  if doubt <= max_doubt { doubt } else { F32.infinity() }
}

// The gauges leave out the square of a turn, and so can overstate an excess. The judge is only sure
// to refuse one that's over this.
pub inline fn Sieve.most_excess(self, doubt: F32, turn_squared: F32) -> F32 {
  turn_squared.mul_add(@tightness, doubt)
}

// Returns the excess and the squared turn of a candidate in each lane, given how far its parts
// stray from the curve's. `pick` says which frame each lane is at.
pub inline fn Sieve.excess(self, strays: Quats, shape: Shape, pick: fn(Frames) -> Row) -> [Row; 2] {
  require shape.marker_count == @marker_count()

  part_count = shape.part_count
  stretch = dot(strays, by_part(part => pick(@normals[part])), part_count)
  (squares, inverse_squares) = (dot(strays, strays, part_count), pick(@inverse_squares))
  turns_squared = by_lane(k => (-stretch[k]).mul_add(stretch[k], squares[k] * inverse_squares[k]))
  var worst = by_lane(k => @angle_weight * turns_squared[k])
  for index in 0..shape.marker_count {
    gauges = @gauges[index]
    right = dot_plus(strays, by_part(part => pick(gauges[0][part])), part_count, pick(gauges[0][4]))
    up = dot_plus(strays, by_part(part => pick(gauges[1][part])), part_count, pick(gauges[1][4]))
    worst = rows.higher(worst, by_lane(k => right[k].mul_add(right[k], up[k] * up[k])))
  }

  [by_lane(k => (-(1.0 + stretch[k])).mul_add(1.0 + stretch[k], worst[k])), turns_squared]
}

inline fn dot(a: Quats, b: Quats, part_count: PartCount) -> Row {
  by_lane(k => {
    three = a[2][k].mul_add(b[2][k], a[1][k].mul_add(b[1][k], a[0][k] * b[0][k]))
    if part_count == 3 { three } else { a[3][k].mul_add(b[3][k], three) }
  })
}

inline fn dot_plus(a: Quats, b: Quats, part_count: PartCount, plus: Row) -> Row {
  by_lane(k => {
    three = a[2][k].mul_add(b[2][k], a[1][k].mul_add(b[1][k], a[0][k].mul_add(b[0][k], plus[k])))
    if part_count == 3 { three } else { a[3][k].mul_add(b[3][k], three) }
  })
}
