import random { Rng }
import ../tests/helpers/rigs { random_vector }

fn random_placement(edit rng: Rng) -> Placement {
  turn = space.Quat.from_rotation_vector(random_vector(edit rng))
  space.Pose { turn, at: random_vector(edit rng) }
}

test "a parent carries its child just as extra/space says" (seed: Int) {
  var rng = random.new(seed)
  (parent, local) = (random_placement(edit rng), random_placement(edit rng))
  expect carried_by(parent, local) == parent.times(local)
}

test "a blend of offsets is exact at its ends, and where a part doesn't change" (
  a: F32,
  b: F32,
  along: u32,
) {
  if not (a.is_finite() and b.is_finite()) { return }

  fraction = F64(along) / F64(u32.max_value())
  expect part_between(a, b, 0.0) == a and part_between(a, b, 1.0) == b
  expect part_between(a, a, fraction) == a
  expect min(a, b) <= part_between(a, b, fraction) <= max(a, b)
}
