import random { Rng }
import vectors { vec3 }

fn random_placement(edit rng: Rng) -> Placement {
  turn = space.Quat.from_rotation_vector(vec3(rng.normal(), rng.normal(), rng.normal()))
  space.Pose { turn, at: vec3(rng.normal(), rng.normal(), rng.normal()) }
}

test "a parent carries its child just as extra/space says" (seed: Int) {
  var rng = random.new(seed)
  (parent, local) = (random_placement(edit rng), random_placement(edit rng))
  expect carried_by(parent, local) == parent.times(local)
}
