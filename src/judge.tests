import random { Rng }
import vectors { vec3 }
import extra/space

fn random_vector(edit rng: Rng) -> Point { vec3(rng.normal(), rng.normal(), rng.normal()) }

fn rotation_of(vector: Point) -> space.Quat<F64> { space.Quat.from_rotation_vector(vector) }

// Each limit is put just outside and then just inside the true drift, where rounding would show.
test "it agrees with turning the arm in F64s, and only errs on the safe side" (seed: Int) {
  var rng = random.new(seed)
  for _ in 0..50 {
    truth = rotation_of(random_vector(edit rng)).to_f32()
    angle = F64(10.0).pow(0.5 - 5.0 * rng.float())
    turned = rotation_of(random_vector(edit rng) * angle).times(geometry.widen(truth)).to_f32()
    length = F32(1 + rng.below(200))
    candidate = geometry.by_part(part => turned.parts[part] * length)

    arm = random_vector(edit rng)
    inherited = random_vector(edit rng) * (0.1 * angle)
    extra_turn =
      geometry.widen(geometry.scale_to_unit(candidate)).times(geometry.widen(truth).inverse())
    drift = (inherited + extra_turn.rotate(arm) - arm).length()

    if Lever.of(arm, inherited, drift * (1.0 - 1e-12)) is some(lever) {
      expect not Judge.new([truth], [lever], pi).accepts(0, candidate)
    }

    if Lever.of(arm, inherited, drift * 1.0001 + 4e-6 * arm.length()) is some(lever) {
      expect Judge.new([truth], [lever], pi).accepts(0, candidate)
    }
  }
}

test "every marker has a say, in each lane and at its own frame" {
  loose = Lever.of(vec3(0.0, 1.0, 0.0), vec3(0.0, 0.0, 0.0), 0.055) else panic("has room")
  tight = Lever.of(vec3(0.0, 2.0, 0.0), vec3(0.0, 0.0, 0.0), 0.05) else panic("has room")
  straight = List.filled(3, space.Quat<F32>.identity())
  judge = Judge.new(straight, [loose, loose, loose, tight, tight, loose], pi)

  // Lane k is turned by k hundredths of a radian.
  var candidates: Candidates = [[0.0; lanes], [0.0; lanes], [0.0; lanes], [1.0; lanes]]
  for k in 0..lanes { candidates[0][k] = F32(k) * 0.005 }
  expect [0, 1, 2].map(frame => judge.accepted(frame, candidates)) == [0b111111, 0b111, 0b111]
  expect Judge.new(straight, [], 0.035).accepted(0, candidates) == 0b1111
  expect judge.safe_angle().is_near(0.025, 1e-4)
}

test "a candidate of length 0 is refused, even with no limits" {
  expect not Judge.new([space.Quat<F32>.identity()], [], pi).accepts(0, [0.0; 4])
}

test "there's no lever for a marker that has no room left" {
  expect Lever.of(vec3(1.0, 0.0, 0.0), vec3(0.0, 0.0, 0.0), 0.0) is none
  expect Lever.of(vec3(1.0, 0.0, 0.0), vec3(0.0, 0.1, 0.0), 0.1) is none
}
