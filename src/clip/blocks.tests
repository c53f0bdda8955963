import random { Rng }
import ../../tests/helpers/rigs { random_vector }
import ./track { Grid, Keys, Track, Width }

type TrackTotal = Int where 1 <= it <= 80
type FrameCount = Int where 1 <= it <= 140

fn random_rotation(edit rng: Rng) -> Rotation {
  space.Quat.from_rotation_vector(random_vector(edit rng)).to_f32()
}

// Any track that a file could have, including some that the search would never write.
fn random_track(frame_count: Int, edit rng: Rng) -> Track {
  if rng.chance(0.05) { return :held(random_rotation(edit rng)) }
  if rng.chance(0.05) {
    return :exact(List.filled_by(frame_count, _ => random_rotation(edit rng)))
  }

  widest = [2, 12, 16, 24][rng.below(4)]
  widths = by_part(_ => if rng.chance(0.25) { Width(0) } else { Width(rng.below(widest + 1)) })
  density = rng.float().powi(3)
  var key_frames = u64(0), codes = List<[i32; 4]>()
  for frame in 0..frame_count {
    if frame == 0 or frame == frame_count - 1 or rng.chance(density) {
      key_frames |= u64(1) << frame
      codes.push(by_part(part => i32(rng.below(1 << widths[part]))))
    }
  }

  bases = by_part(_ => if rng.chance(0.25) { i16(0) } else { i16.wrap(rng.below(1 << 16)) })
  grid = Grid { precision: rng.below(track.max_precision + 1), bases, widths }
  :keyed(Keys { grid, key_frames, codes })
}

test "tracks that are sampled side by side give the very bits that each gives alone" (
  track_count: TrackTotal,
  frame_count: FrameCount,
  seed: Int,
) {
  var rng = random.new(seed), bytes = List<u8>(), poses = List.filled(frame_count, List<Rotation>())
  for first_frame in 0..frame_count by segment_size {
    frames = min(frame_count - first_frame, segment_size)
    for _ in 0..track_count {
      next = random_track(frames, edit rng)
      next.write(edit bytes)
      for at, rotation in next.rotations(frames) { poses[first_frame + at].push(rotation) }
    }
  }

  blocks = Blocks.of(bytes, frame_count, track_count) else panic("the tracks are well formed")
  var written = List<u8>()
  blocks.write(edit written)
  expect written == bytes
  expect blocks.has_only_rotations() == poses.all(pose => pose.all(rotation => is_unit(rotation)))

  joints = List.filled_by(track_count, index => index)
  var pose = copy poses[0]
  for frame in 0..frame_count {
    blocks.sample(frame, joints, edit pose)
    expect bits_of(pose) == bits_of(poses[frame])
    if frame + 1 == frame_count { break }

    fraction = F32(rng.float())
    blocks.sample_between(frame, fraction, joints, edit pose)
    blended =
      joints.map(joint => geometry.between(poses[frame][joint], poses[frame + 1][joint], fraction))
    expect bits_of(pose) == bits_of(blended)
  }
}

fn bits_of(pose: [Rotation]) -> List<[u32; 4]> {
  pose.map(rotation => by_part(part => rotation.parts[part].bits()))
}

fn is_unit(rotation: Rotation) -> Bool {
  rotation.parts.sum(part => part * part).is_near(1.0, 2e-6)
}
