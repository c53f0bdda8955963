import vectors { vec3 }
import extra/space
import ../clip/track { Keys }
import ../geometry

// Fits 64 frames of turning about x, and expects each to be within `max_angle`.
fn fitted(max_angle: F64, angle_at: fn(F64) -> F64) -> Track {
  rotations = List.filled_by(segment_size, frame => {
    space.Quat.from_rotation_vector(vec3(angle_at(F64(frame)), 0.0, 0.0)).to_f32()
  })

  var by_frame = series.empty, judge = Judge.new(segment_size, max_angle), fitter = Fitter.new()
  series.fill(edit by_frame, segment_size, frame => rotations[frame])
  judge.start_joint(by_frame)
  result = fitter.smallest_track(judge, Spread.of(by_frame, segment_size))
  for frame, rotation in result.rotations(segment_size) {
    expect geometry.angle_of_chord(geometry.chord_squared(rotation, rotations[frame]).sqrt())
      <= max_angle
  }

  result
}

fn Track.keys(self) -> Keys {
  :keyed(keys) = self else panic("the track has no keys")
  keys
}

test "a joint that barely moves is held" {
  expect fitted(0.01, frame => 1.0 + 0.009 * frame.sin()) is :held(_)
  expect fitted(0.0, _ => 1.0) is :held(_)
}

test "a steady turn keeps only its first and last keys" {
  expect fitted(0.001, frame => 0.002 * frame).keys().key_frames == 1 | (u64(1) << 63)
}

test "a sudden jump gets a key on each side" {
  keys = fitted(0.01, frame => if frame < 20.0 { 0.0 } else { 1.0 }).keys()
  expect keys.key_frames == 1 | (1 << 19) | (1 << 20) | (u64(1) << 63)
}

test "a hinge stores one part, and a wheel stores two" {
  expect fitted(0.001, frame => (0.1 * frame).sin()).keys().grid.widths[1..] == [0, 0, 0]
  expect fitted(0.001, frame => 0.3 * frame).keys().grid.widths.map(width => width > 0)
    == [true, false, false, true]
}

test "a looser limit leaves fewer keys, and fewer bits in each" {
  tight = fitted(0.001, frame => (0.1 * frame).sin()).keys()
  loose = fitted(0.03, frame => (0.1 * frame).sin()).keys()
  expect loose.codes.size < tight.codes.size / 2
  expect loose.grid.key_bits() <= tight.grid.key_bits() - 4
}

test "a limit that's finer than any key keeps the rotations as they are" {
  expect fitted(1e-8, frame => frame.sin()) is :exact(_)
}
