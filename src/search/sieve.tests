import math { pi }
import random { Rng }
import ../../tests/helpers/rigs { random_vector }
import ../lanes/wide
import ./curve { Rounded }
import ./thin { Draft }

// A joint that turns slowly or spins, with noise that's about as large as its limits, so that many
// frames are close calls. Its markers have already drifted by up to nearly all that they may.
fn close_calls(limit: F64, edit rng: Rng) -> Judge? {
  max_angle = if rng.chance(0.5) { limit } else { [0.035, 2.0, pi][rng.below(3)] }
  speed = if rng.chance(0.2) { 0.1 } else { limit }
  (rest, axis) = (random_vector(edit rng), random_vector(edit rng))
  rotations = List.filled_by(segment_size, frame => {
    turned = rest + axis * (speed * F64(frame)) + random_vector(edit rng) * (0.3 * limit)
    rigs.turn(turned.x, turned.y, turned.z)
  })

  var by_frame = series.empty, judge = Judge.new(segment_size, max_angle)
  series.fill(edit by_frame, segment_size, frame => rotations[frame])
  judge.start_joint(by_frame)
  for _ in 0..rng.below(4) {
    (arm, direction) = (random_vector(edit rng), random_vector(edit rng))
    room = limit * arm.length()
    drift = direction * (room * (1.0 - F64(10.0).pow(-2.0 * rng.float())) / direction.length())
    has_room = judge.add_marker(_ => {
      (wide.points_by_lane(_ => arm), wide.points_by_lane(_ => drift), [room; wide.lanes])
    })

    if not has_room { return none }
  }

  judge
}

// Counts the precisions at which the sieve changes which keys are kept, if it's only allowed this
// fraction of its doubt. With an infinite doubt, the judge decides everything.
fn changed_answers(fraction: F32, edit rng: Rng) -> Int {
  limit = F64(10.0).pow(-5.4 * rng.float().sqrt())
  judge = close_calls(limit, edit rng) else return 0
  var curve = Curve.new(), sieve = Sieve.new(), rounded: Rounded = [[1.0; segment_size + lanes]; 4]
  curve.follow(judge.rotations, segment_size)
  sieve.prepare(judge, curve)

  var count = 0
  for precision in 0..=track.max_precision {
    step = track.step_at(precision)
    if not (limit / 16.0 <= F64(step) <= 2.0 * limit) { continue }

    _ = curve.round(precision, edit rounded)
    sifted = Draft { judge, sieve, curve, rounded, doubt: fraction * sieve.doubt(curve, step) }
    judged = Draft { ..sifted, doubt: F32.infinity() }
    count += Int(sifted.key_frames(segment_size) != judged.key_frames(segment_size))
  }

  count
}

// The allowance was worked out by hand, so this holds it to a margin.
test "half of the sieve's allowance for rounding would be enough" (seed: Int) {
  var rng = random.new(seed)
  for _ in 0..10 { expect changed_answers(0.5, edit rng) == 0 }
}

test "the generated calls are close enough to show an allowance that's too small" {
  var rng = random.new(1)
  expect List.filled_by(500, _ => changed_answers(0.005, edit rng)).sum() > 0
}
