import random

fn saved(offset_track: OffsetTrack) -> List<u8> {
  var bytes = List<u8>()
  offset_track.write(edit bytes)
  bytes
}

fn loaded(bytes: [u8], frame_count: Int) -> OffsetTrack {
  var input = cursor.new(bytes)
  offset_track = OffsetTrack.read(edit input, frame_count)
  expect input.is_at_end()
  offset_track
}

// Of its five frames, 0, 1 and 4 have keys.
fn small_track() -> OffsetTrack {
  scales = [
    Scale { width: 0, low: 1.0 },
    Scale { width: 2, low: -2.0, high: 1.0 },
    Scale { width: 32 },
  ]
  offsets: List<Offset> = [F32(-2), 0.9, 0.0, 0.0, -2.0].map(y => vec3(7.0, y, 0.5))
  OffsetTrack.new(offsets, Grid { scales }, 0b10011)
}

test "an offset track's format, worked by hand" {
  (one, minus_two) = ([u8(0), 0, 0x80, 0x3f], [u8(0), 0, 0, 0xc0])
  header = concat([[0], one, [2], minus_two, one, [32], [0b10011, 0, 0, 0, 0, 0, 0, 0]])

  // Each key is y's code, which is 0, 3 or 0, and then 0x3f000000.
  expect saved(small_track()) == header + [0, 0, 0, 0xfc, 0x0c, 0, 0, 0xf0, 0x03, 0, 0, 0xc0, 0x0f]
}

test "frames between keys are on the line between them" {
  offset_track = loaded(saved(small_track()), 5)
  for frame, y in [F32(-2), 1.0, 0.0, -1.0, -2.0] {
    offset = offset_track.at(frame)
    expect offset.x == 1.0 and offset.y.is_near(y, 1e-15) and offset.z == 0.5
  }
}

test "a key of any width is within half a step, and comes back as it was rounded" (seed: Int) {
  var rng = random.new(seed)
  offsets = List.filled_by(64, _ => vec3(rng.float(), rng.float(), rng.float()).to_f32())
  widths = List.filled_by(3, _ => Width(1 + rng.below(exact_width)))
  [x, y, z] = widths.map(width => Scale { width, low: 0.0, high: 1.0 }) else panic("has three")
  grid = Grid { scales: [x, y, z] }
  offset_track = loaded(saved(OffsetTrack.new(offsets, grid, u64.max_value())), 64)
  for frame, offset in offsets {
    expect offset_track.at(frame) == grid.rounded(offset)
    for axis, width in widths {
      error = (offset_track.at(frame) - offset).component(axis).abs()
      expect F64(error) <= 0.5 / F64((1 << width) - 1) + 6e-8
    }
  }
}

test "an exact track keeps every bit" {
  most = F32.max_value()
  offsets: List<Offset> = [vec3(most, -most, 1e-45), vec3(-0.0, 0.1, most), vec3(-most, 0.0, 0.0)]
  offset_track = loaded(saved(OffsetTrack.exact(offsets)), 3)
  for frame, offset in offsets {
    axis = each(0..3)
    expect offset_track.at(frame).component(axis).bits() == offset.component(axis).bits()
  }
}

test "a track is refused unless its keys are finite, and its first and last frames have them" {
  bytes = saved(small_track())
  expect loaded(bytes, each(4, 6)) fails Malformed {}

  // These forge a width, x's value, y's range, the first frame's bit and the last key's z.
  var forged = copy bytes
  (at, byte) = each((0, u8(33)), (4, 0x7f), (13, 0xff), (15, 0b10110), (35, 0x1f))
  forged[at] = byte
  if at == 35 { forged[34] = 0xe0 }
  expect loaded(forged, 5) fails Malformed {}
}
