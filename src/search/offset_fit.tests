import random
import vectors { vec3 }
import ../../tests/helpers/random_rigs { Motion, random_offsets }
import ../../tests/plain
import ./series { FrameCount }

fn size_of(offsets: [Offset], room: F64) -> Int {
  var bytes = List<u8>()
  smallest_track(offsets, List.filled(offsets.size, room)).write(edit bytes)
  bytes.size
}

fn along_x(x_at: fn(F64) -> F64) -> List<Offset> {
  List.filled_by(segment_size, frame => vec3(F32(x_at(F64(frame))), 0.1, 0.0))
}

test "each frame is within its own room, and a part that doesn't change is exact" (
  motion: Motion,
  frame_count: FrameCount,
  seed: Int,
) {
  var rng = random.new(seed)
  scale = [1.0, 1.0, 1e-42, 1e36][rng.below(4)]
  offsets = random_offsets(motion, frame_count, scale, edit rng)
  usual = scale * F64(10.0).pow(1.0 - 10.0 * rng.float())
  rooms = offsets.map(_ => {
    if rng.chance(0.97) { usual } else { [0.0, -1.0, usual / 100.0, F64.infinity()][rng.below(4)] }
  })

  fitted = smallest_track(offsets, rooms)
  for frame, offset in offsets {
    expect plain.offset_distance(fitted.at(frame), offset) <= max(rooms[frame], 0.0)
    for axis in 0..3 {
      if offsets.all(other => other.component(axis) == offset.component(axis)) {
        expect fitted.at(frame).component(axis) == offset.component(axis)
      }
    }
  }
}

// With no keys a track takes 23 bytes, and a part that has a range adds 4.
test "a tremble takes no keys, a straight line two, and a cut four" {
  expect size_of(along_x(frame => 0.0009 * frame.sin()), 0.001) == 23
  expect size_of(along_x(frame => 0.02 * frame), 0.001) == 28
  expect size_of(along_x(frame => if frame < 20.0 { 0.0 } else { 50.0 }), 0.0) == 28
}

test "a curve loses both keys and bits, and more of them with more room" {
  curve = along_x(frame => (frame / 20.0).sin())
  expect size_of(curve, 0.01) <= 27 + 10
  expect size_of(curve, 0.01) < size_of(curve, 0.0001) < size_of(curve, 0.0)
}

test "the ends of an F32's range can share a track" {
  most = F64(F32.max_value())
  swinging = along_x(frame => most * (frame / 5.0).cos().clamp(-0.9, 0.9) / 0.9)
  room = each(0.0, 1e35, F64.infinity())
  fitted = smallest_track(swinging, List.filled(segment_size, room))
  for frame, offset in swinging {
    expect plain.offset_distance(fitted.at(frame), offset) <= room
  }
}
