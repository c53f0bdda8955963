import random
import extra/space
import ../../tests/helpers/rigs { random_vector }
import ../geometry { Point }

// One marker at one frame.
type Sight { arm: Point, drift: Point = vec3(0.0, 0.0, 0.0), limit: F64 }

// Each marker has a sight for each frame. Returns none if one of them has no room left.
fn judge_of(rotations: [Rotation], markers: [List<Sight>], max_angle: F64 = pi) -> Judge? {
  var by_frame = series.empty, judge = Judge.new(rotations.size, max_angle)
  series.fill(edit by_frame, rotations.size, frame => rotations[frame])
  judge.start_joint(by_frame)
  for sights in markers {
    has_room = judge.add_marker(first => {
      seen = List.filled_by(wide.lanes, k => sights[min(first + k, sights.size - 1)])
      var limits = [0.0; wide.lanes]
      for k in 0..wide.lanes { limits[k] = seen[k].limit }
      (wide.points_by_lane(k => seen[k].arm), wide.points_by_lane(k => seen[k].drift), limits)
    })

    if not has_room { return none }
  }

  judge
}

fn Judge.accepts(self, parts: [F32; 4]) -> Bool {
  @accepted(0, by_part(part => [parts[part]; lanes])) != 0
}

fn rotation_of(vector: Point) -> space.Quat<F64> { space.Quat.from_rotation_vector(vector) }

// Each limit is put just outside and then just inside the true drift, where rounding would show.
test "the judge agrees with turning the arm in F64s, and only errs on the safe side" (seed: Int) {
  var rng = random.new(seed)
  for _ in 0..50 {
    truth = rotation_of(random_vector(edit rng)).to_f32()
    angle = F64(10.0).pow(0.5 - 5.0 * rng.float())
    turned = rotation_of(random_vector(edit rng) * angle).times(geometry.widen(truth)).to_f32()
    length = F32(1 + rng.below(200))
    candidate = geometry.by_part(part => turned.parts[part] * length)

    arm = random_vector(edit rng)
    inherited = random_vector(edit rng) * (0.1 * angle)
    extra_turn =
      geometry.widen(geometry.scale_to_unit(candidate)).times(geometry.widen(truth).inverse())
    drift = (inherited + extra_turn.rotate(arm) - arm).length()

    too_tight = Sight { arm, drift: inherited, limit: drift * (1.0 - 1e-12) }
    if judge_of([truth], [[too_tight]]) is some(judge) { expect not judge.accepts(candidate) }

    just_enough = Sight { ..too_tight, limit: drift * 1.0001 + 4e-6 * arm.length() }
    if judge_of([truth], [[just_enough]]) is some(judge) { expect judge.accepts(candidate) }
  }
}

test "every marker has a say, in each lane and at its own frame" {
  loose = Sight { arm: vec3(0.0, 1.0, 0.0), limit: 0.055 }
  tight = Sight { arm: vec3(0.0, 2.0, 0.0), limit: 0.05 }
  straight = List.filled(3, space.Quat<F32>.identity())
  judge = judge_of(straight, [[loose, loose, tight], [loose, tight, loose]]) else panic("has room")

  // Lane k is turned by k hundredths of a radian.
  var candidates: Quats = [[0.0; lanes], [0.0; lanes], [0.0; lanes], [1.0; lanes]]
  for k in 0..lanes { candidates[0][k] = F32(k) * 0.005 }
  expect [0, 1, 2].map(frame => judge.accepted(frame, candidates)) == [0b111111, 0b111, 0b111]
  expect judge_of(straight, [], 0.035)?.accepted(0, candidates) == 0b1111
  expect judge.safe_angle().is_near(0.025, 1e-4)
}

test "a candidate of length 0 is refused, even with no limits" {
  expect judge_of([space.Quat<F32>.identity()], [])?.accepts([0.0; 4]) == false
}

test "there's no lever for a marker that has no room left" {
  straight = [space.Quat<F32>.identity()]
  arm: Point = vec3(1.0, 0.0, 0.0)
  expect judge_of(straight, [[Sight { arm, limit: 0.0 }]]) is none
  expect judge_of(straight, [[Sight { arm, drift: vec3(0.0, 0.1, 0.0), limit: 0.1 }]]) is none
}
