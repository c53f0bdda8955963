import random

fn Track.bytes(self) -> List<u8> {
  var bytes = List<u8>()
  @write(edit bytes)
  bytes
}

// Reads one frame back, with padding that would show if it got into the answer.
fn Track.rotation_at(self, frame: Int, frame_count: Int) -> Rotation {
  bytes = @bytes()
  expect checked_size(bytes, frame_count) == bytes.size
  rotation_at(bytes + List.filled(padding_size, u8(0xff)), frame)
}

test "a keyed track, worked by hand" {
  // w is always 1, and x goes from -1 to 1 in steps of a half, with keys at frames 0 and 4.
  grid = Grid { precision: 2, bases: [-8192, 0, 0, 8192], widths: [3, 0, 0, 0] }
  track = Track.keyed(Keys { grid, key_frames: 0b10001, codes: [[0, 0, 0, 0], [4, 0, 0, 0]] })

  expect track.bytes()[..12] == [2, 3, 0, 0, 0x00, 0xe0, 0, 0, 0, 0, 0x00, 0x20]
  expect track.bytes()[12..] == [0b10001, 0, 0, 0, 0, 0, 0, 0, 0b100_000]
  expect track.rotation_at(2, 5).parts == [0.0, 0.0, 0.0, 1.0]
  expect track.rotation_at(4, 5).parts[0].is_near(F32(0.5).sqrt(), 1e-7)
}

test "held and exact tracks keep every bit" (parts: [F32; 4], other_parts: [F32; 4]) {
  first = geometry.to_unit(space.Quat { parts }) else return
  second = geometry.to_unit(space.Quat { parts: other_parts }) else return
  expect Track.held(first).rotation_at(63, 64) == first
  expect Track.exact([first, second]).rotation_at(0, 2) == first
  expect Track.exact([first, second]).rotation_at(1, 2) == second
}

// Follows the format's description with a search for the two keys, and in F64s.
fn plain_rotation_at(keys: Keys, frames: [Int], frame: Int) -> List<F64> {
  before = frames.find_last_where(key_frame => key_frame <= frame) else panic("frame 0 has a key")
  after = min(before + 1, frames.size - 1)
  fraction = F64(frame - frames[before]) / F64(max(frames[after] - frames[before], 1))
  step =
    (if keys.grid.precision % 2 == 0 { 1.0 } else { 0.75 }) / F64(1 << (keys.grid.precision / 2))
  parts = [0, 1, 2, 3].map(part => {
    code =
      F64(keys.codes[before][part]) * (1.0 - fraction) + F64(keys.codes[after][part]) * fraction
    F64(keys.grid.bases[part]) / 8192.0 + code * step
  })

  length = parts.sum(part => part * part).sqrt()
  parts.map(part => part / length)
}

test "a keyed track of any widths reads as the plain version does" (
  precision: Precision,
  widths: [Width; 4],
  seed: Int,
) {
  var rng = random.new(seed)
  frame_count = if rng.chance(0.5) { segment_size } else { 1 + rng.below(segment_size) }
  density = rng.float()
  var frames = List<Int>(), key_frames = u64(0), codes = List<[i32; 4]>()
  for frame in 0..frame_count {
    if frame == 0 or frame == frame_count - 1 or rng.chance(density) {
      frames.push(frame)
      key_frames |= u64(1) << frame
      codes.push(geometry.by_part(part => i32(rng.below(1 << widths[part]))))
    }
  }

  bases = geometry.by_part(_ => i16(1 + rng.below(32767)))
  keys = Keys { grid: Grid { precision, bases, widths }, key_frames, codes }
  for frame in 0..frame_count {
    actual = Track.keyed(keys).rotation_at(frame, frame_count)
    for part, expected in plain_rotation_at(keys, frames, frame) {
      expect F64(actual.parts[part]).is_near(expected, 5e-7)
    }
  }
}
