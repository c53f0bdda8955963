import clipshrink { Clip, Marker, Offset, Plant, Rotation, shrink }
import crc
import leb128
import random
import vectors { vec3 }
import ../src/clip/clip { assemble, join_ends }
import ../src/clip/offset_track { OffsetTrack, Scale }
import ../src/clip/stored_offsets { StoredOffsets }
import ../src/clip/stored_seam { OffsetEnds }
import ../src/clip/track { Grid, Keys, Track, Width }
import ./helpers/random_rigs { Motions, random_rig }
import ./helpers/rigs { animate, chain, tip, turn, two_degrees }
import ./helpers/segments { packed }
import ./helpers/slide_rigs { boom, extension, on_joint }

// It has a constant joint, and tracks that are keyed, held and exact.
fn sample_bytes() -> List<u8> {
  animation = animate(chain(3), 67, (joint, frame) => {
    turn(
      (
        0.1 * F64(match joint {
          0 => frame
          1 => max(frame, 64)
          else => 0
        })
      ).sin(),
      0.3,
      0.0,
    )
  })

  plants: List<Plant> = [Plant { start: 65, end: 66, tolerance: 0.0 }]
  shrink(animation, [Marker { ..tip(2, 0.01), plants }], two_degrees).to_bytes()
}

// It has a constant offset, and a track with each kind of scale. Many of its numbers are one bit
// from not being finite.
fn sliding_bytes() -> List<u8> {
  most = F32.max_value()
  offsets: List<Offset> = List.filled_by(67, frame => {
    far = if frame % 2 == 0 { most } else { -most }
    vec3(1.5, far, far)
  })

  scales = [
    Scale { width: 0, low: 1.5 },
    Scale { width: 3, low: -most, high: most },
    Scale { width: 32 },
  ]
  tracks: List<OffsetTrack> = [
    OffsetTrack.new(offsets[..64], offset_track.Grid { scales }, 0b1011 | (u64(1) << 63)),
    OffsetTrack.exact(offsets[64..]),
  ]

  straight = turn(0.0, 0.0, 0.0)
  held = packed([:held(straight)])
  slides: List<StoredOffsets?> = [:constant(offsets[0]), none, :tracks(tracks)]
  assemble(chain(3), 67, [straight, none, straight], [held, held], slides).to_bytes()
}

// Its seam has a rotation, and offsets that are one bit from not being finite.
fn loop_bytes() -> List<u8> {
  var clip = Clip.from_bytes(sliding_bytes())
  first: Offset = vec3(1.5, F32.max_value(), -1.5)
  offsets = OffsetEnds { first, last: vec3(first.x, -first.y, first.z) }
  join_ends(edit clip, List.filled(3, turn(0.1, 0.2, 0.3)), List.filled(3, offsets))
  clip.to_bytes()
}

fn bytes_of_each_version() -> List<u8> {
  match each(1, 2, 4) {
    1 => sample_bytes()
    2 => sliding_bytes()
    else => loop_bytes()
  }
}

fn with_checksum(bytes: [u8]) -> List<u8> { concat([bytes, crc.crc32(0, bytes).le_bytes()]) }

fn without_checksum(bytes: [u8]) -> List<u8> { copy bytes[..bytes.size - 4] }

test "a clip's format, worked by hand" {
  still = animate(chain(1), 300, (_, _) => turn(0.0, 0.0, 0.0))
  (zero, one) = ([u8(0), 0, 0, 0], [u8(0), 0, 0x80, 0x3f])
  expected = concat(["CLIP", [1, 0xac, 0x02, 1], [0], zero, one, zero, [1], zero, zero, zero, one])
  expect shrink(still, []).to_bytes() == with_checksum(expected)
}

test "the format with a sliding joint, worked by hand" {
  straight = turn(0.0, 0.0, 0.0)
  clip = assemble(chain(1), 300, [straight], [], [:constant(vec3(1.0, 0.0, 1.0))])
  (zero, one) = ([u8(0), 0, 0, 0], [u8(0), 0, 0x80, 0x3f])
  head = concat(["CLIP", [2, 0xac, 0x02, 1], [0], zero, one, zero, [1], zero, zero, zero, one])
  slide = concat([[0, 1], one, zero, one])
  expect clip.to_bytes() == with_checksum(concat([head, [1], slide]))

  // These have no sliding joints, the same one twice, and one that isn't in the skeleton.
  forged = each(concat([[0]]), concat([[2], slide, slide]), concat([[1, 1], slide[1..]]))
  expect Clip.from_bytes(with_checksum(head + forged)) fails :malformed
}

test "the format of a loop, worked by hand" {
  (straight, origin) = (turn(0.0, 0.0, 0.0), vec3(F32(0), 0.0, 0.0))
  (held, resting) = (packed([:held(straight)]), OffsetTrack.exact([origin, origin]))
  var clip = assemble(chain(1), 2, [none], [held], [:tracks([resting])])
  join_ends(
    edit clip,
    [straight],
    [OffsetEnds { first: vec3(1.0, 0.0, 0.0), last: vec3(1.0, 0.0, 1.0) }],
  )

  (zero, one) = ([u8(0), 0, 0, 0], [u8(0), 0, 0x80, 0x3f])
  var head = concat(["CLIP", [4, 2, 1], [0], zero, one, zero, [0], [1, 0, 0]])
  resting.write(edit head)
  pose = concat([zero, zero, zero, one, one, zero, zero])
  expect clip.to_bytes() == with_checksum(concat([head, pose, [0b100], one, held]))

  // An offset has no fourth part.
  expect Clip.from_bytes(with_checksum(concat([head, pose, [0b1100], one, held]))) fails :malformed
}

test "a seam needs two ends" {
  body = without_checksum(still_bytes(each(0, 1, 2)))
  bytes = with_checksum(concat(["CLIP", [4], body[5..], [0]]))
  if body[5] == 2 {
    expect Clip.from_bytes(bytes).to_bytes() == bytes
  } else {
    expect Clip.from_bytes(bytes) fails :malformed
  }
}

test "a loaded clip has the same tree, frames and poses" (
  motions: Motions,
  frame_count: u8,
  seed: Int,
) {
  var rng = random.new(seed)
  var rig = random_rig(motions, frame_count, 1.0, edit rng)
  if each(false, true) { rig = rig.with_slides(1.0, edit rng) }
  clip = shrink(rig.animation, rig.markers, two_degrees)
  loaded = Clip.from_bytes(clip.to_bytes())
  expect loaded.skeleton.joints == rig.animation.skeleton.joints
    and loaded.frame_count == frame_count
  expect loaded.to_bytes() == clip.to_bytes()

  // The frames are asked for in any order, and the buffer still has the last pose in it.
  var frames = List.filled_by(frame_count, frame => frame)
  var pose = List.filled(motions.size, turn(1.0, 2.0, 3.0))
  rng.shuffle(edit frames)
  for frame in frames {
    loaded.sample(frame, edit pose)
    expect pose == clip.pose(frame) and loaded.offsets(frame) == clip.offsets(frame)
  }
}

fn expect_damage_is_refused(bytes: [u8]) {
  for size in 0..bytes.size {
    expect Clip.from_bytes(bytes[..size]) fails :not_a_clip | :bad_checksum
  }

  for bit in 0..8 * bytes.size {
    var damaged = copy bytes
    damaged[bit / 8] ^= u8(1) << (bit % 8)
    match bit / 8 {
      0..=3 => expect Clip.from_bytes(damaged) fails :not_a_clip
      4 => expect Clip.from_bytes(damaged) fails :unknown_version(_)
      else => expect Clip.from_bytes(damaged) fails :bad_checksum
    }
  }
}

test "a clip that's cut short or has any bit flipped is refused" {
  bytes = bytes_of_each_version()
  expect Clip.from_bytes(bytes).frame_count == 67
  expect_damage_is_refused(bytes)
}

test "a boom's clip is refused if it's cut short or has any bit flipped" {
  expect_damage_is_refused(shrink(boom([extension()]), [on_joint(1, 0.001)]).to_bytes())
}

test "a right checksum doesn't excuse missing or extra bytes" {
  body = without_checksum(bytes_of_each_version())
  for size in 5..body.size {
    expect Clip.from_bytes(with_checksum(body[..size])) fails :malformed
  }

  expect Clip.from_bytes(with_checksum(body + [0])) fails :malformed
}

test "a vast count takes no time or memory" {
  vast: List<u8> = [0xff, 0xff, 0xff, 0xff, 0xff, 0xff, 0x7f]
  body = without_checksum(bytes_of_each_version())
  expect Clip.from_bytes(with_checksum(concat([body[..5], vast, body[6..]]))) fails :malformed
  expect Clip.from_bytes(with_checksum(concat([body[..6], vast, body[7..]]))) fails :malformed
}

// A clip in which nothing moves has no segments, so its size doesn't limit its frame count.
fn still_bytes(frame_count: u64) -> List<u8> {
  body =
    without_checksum(shrink(animate(chain(1), 1, (_, _) => turn(0.0, 0.0, 0.0)), []).to_bytes())
  var forged = copy body[..5]
  leb128.put(edit forged, frame_count)
  with_checksum(concat([forged, body[6..]]))
}

test "a clip is refused if an F64 couldn't name each of its frames" {
  expect Clip.from_bytes(still_bytes((1 << 53) + each(u64(1), 4, 1 << 55))) fails :malformed

  longest = Clip.from_bytes(still_bytes(1 << 53))
  var pose = [turn(1.0, 2.0, 3.0)]
  longest.sample_between(F64(longest.frame_count - 1), edit pose)
  expect pose == [turn(0.0, 0.0, 0.0)]
}

fn expect_rotations(pose: [Rotation]) {
  for rotation in pose {
    expect rotation.parts.sum(part => part * part).is_near(1.0, 2e-6)
  }
}

fn sample_all_if_accepted(body: [u8]) {
  clip = Clip.from_bytes(with_checksum(body)) catch _ { return }
  for frame in 0..clip.frame_count {
    var pose = clip.pose(frame)
    expect pose.size == clip.skeleton.joints.size
    expect_rotations(pose)
    time = min(F64(frame) + 0.5, F64(clip.frame_count - 1))
    clip.sample_between(time, edit pose)
    expect_rotations(pose)

    var offsets = clip.offsets(frame)
    expect offsets.all(offset => offset.is_finite())
    clip.sample_offsets_between(time, edit offsets)
    expect offsets.all(offset => offset.is_finite())
  }
}

// A track of three frames in which x, y and z are 0, and w goes from one whole number to another.
fn w_track(from: Int, to: Int, width: Width) -> Track {
  grid = Grid { precision: 0, bases: [0, 0, 0, -3 * 8192], widths: [0, 0, 0, width] }
  :keyed(Keys { grid, key_frames: 0b101, codes: [from, to].map(w => [0, 0, 0, i32(w + 3)]) })
}

test "a clip is refused just if a key, or a blend of two, has a length of 0" {
  // A width of 24 is too wide for a lane. The track is in the last segment, and in either block.
  (from, to, width, joint) = (each(-2..=2), each(-2..=2), each(Width(3), 24), each(0, 15, 17))
  held = List.filled(18, Track.held(turn(0.0, 0.0, 0.0)))
  var last = copy held
  last[joint] = w_track(from, to, width)
  bytes = assemble(chain(18), 67, List<Rotation?>.filled(18, none), [packed(held), packed(last)])
    .to_bytes()
  if from == 0 or to == 0 or from + to == 0 {
    expect Clip.from_bytes(bytes) fails :malformed
  } else {
    expect Clip.from_bytes(bytes).frame_count == 67
    sample_all_if_accepted(without_checksum(bytes))
  }
}

test "a clip with one forged bit is refused, or can be sampled at every frame" {
  body = without_checksum(bytes_of_each_version())
  for bit in 0..8 * body.size {
    var forged = copy body
    forged[bit / 8] ^= u8(1) << (bit % 8)
    sample_all_if_accepted(forged)
  }
}

test "a clip with several forged bytes is refused, or can be sampled at every frame" (
  edits: List<(u16, u8)>,
) {
  var forged = without_checksum(bytes_of_each_version())
  for (at, byte) in edits.first_items(4) { forged[Int(at) % forged.size] = byte }
  sample_all_if_accepted(forged)
}
