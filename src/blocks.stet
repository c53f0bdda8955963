// A clip's tracks as they lie in memory, in blocks of up to 16 that are sampled side by side.
//
// The keys stay packed as track.stet describes, but the headers are taken apart into columns:
//
//   2 bytes           the block's size
//   2 bytes           a bit for each track that's odd
//   8 bytes each      the frames that have keys
//   4 bytes each      the precision and the widths
//   2 bytes each      where the track's keys start in the block
//   2 bytes each, x4  the bases of x, y, z and w
//   the rest          each track's keys
//
// A track is odd if it's held or exact, or its keys are too wide for a lane. It's stored whole in
// place of its keys, has zeros in the other columns, and is sampled by itself.

import masks
import extra/space
import ./geometry { Rotation, by_part }
import ./rows { Quats, Row, by_lane, lanes, quat_in, quats_by_lane }
import ./track { Frame, keyed_header_size, segment_size }

type TrackCount = Int where 1 <= it <= lanes

const columns_start = 4
const columns_size = 22

// Whole rows are loaded from the columns, even if a block has only one track.
const padding_size = 8 * lanes

const cache_line = 64

// This covers most blocks. Anything from 12 to 20 was as fast.
const prefetched_lines = 18

// `saved_size` is what the tracks take in a file.
pub type Blocks { bytes: List<u8>, segment_starts: List<Size>, pub readonly saved_size: Size }

// The two keys around a frame, for a track in each lane. `later_keys` has a bit for each frame
// after this one.
type Spans { before: Quats, after: Quats, since: Row, until: Row, later_keys: [u64; lanes] }

inline fn key_frames_at(index: Int) -> Int { columns_start + 8 * index }

inline fn shape_at(index: Int, count: TrackCount) -> Int { columns_start + 8 * count + 4 * index }

inline fn start_at(index: Int, count: TrackCount) -> Int { columns_start + 12 * count + 2 * index }

inline fn base_at(part: Int, index: Int, count: TrackCount) -> Int {
  columns_start + (14 + 2 * part) * count + 2 * index
}

// Takes tracks as a file has them, with `track_count` for each segment. Returns none unless the
// bytes are exactly those, and each is fit to be sampled.
pub fn Blocks.of(tracks: [u8], frame_count: Size, track_count: Size) -> Blocks? {
  var bytes = List<u8>(), segment_starts = List<Size>(), rest = tracks
  if track_count > 0 {
    // A track takes at least a byte, so a false count can't fill the memory.
    total_count = try frame_count.ceil_div(segment_size).checked_mul(track_count)
    if not (0 <= total_count <= tracks.size) { return none }

    // This is enough unless more than a few of the tracks are odd.
    room = tracks.size + 3 * total_count + padding_size
    bytes.reserve_exact(room)

    for first_frame in 0..frame_count by segment_size {
      segment_starts.push(bytes.size)
      frames = min(frame_count - first_frame, segment_size)
      for first in 0..track_count by lanes {
        size = try add_block(rest, min(track_count - first, lanes), frames, edit bytes)
        rest = rest[size..]
      }
    }

    bytes.grow_by(padding_size, 0)
    if bytes.size > room { bytes.shrink_to_fit() }
  }

  if rest.is_empty() { Blocks { bytes, segment_starts, saved_size: tracks.size } } else { none }
}

// Makes a block of the first few tracks, and returns their size.
simd fn add_block(tracks: [u8], count: TrackCount, frame_count: Int, edit out: List<u8>) -> Size? {
  require 1 <= frame_count <= segment_size

  claim if result is some(size) { size <= tracks.size }

  start = out.size
  out.grow_by(columns_start + columns_size * count, 0)
  var odd = u16(0), rest = tracks
  for index in 0..count {
    invariant out.size - start <= columns_start + columns_size * count + track.max_size * index

    size = try track.checked_size(rest, frame_count)
    var keys = rest[..size]
    edit block = out[start..]
    block.store_le16(start_at(index, count), u16(block.size))
    if size >= keyed_header_size and fits_a_lane(keys.load_le32(0)) {
      block.store_le32(shape_at(index, count), keys.load_le32(0))
      for part in 0..4 {
        block.store_le16(base_at(part, index, count), keys.load_le16(4 + 2 * part))
      }

      block.store_le64(key_frames_at(index), keys.load_le64(12))
      keys = keys[keyed_header_size..]
    } else {
      odd |= u16(1) << index
    }

    out.extend(keys)
    rest = rest[size..]
  }

  out.store_le16(start, u16(out.size - start))
  out.store_le16(start + 2, odd)
  tracks.size - rest.size
}

// A key is cut from a u64 at any bit of its first byte, and then split into two u32s. A code of up
// to 22 bits times a step is an exact F32, so a fused multiply-add rounds as the plain reader does.
inline fn fits_a_lane(shape: u32) -> Bool {
  [x, y, z, w] = track.widths_in(shape)
  shape & 255 <= track.max_precision
    and x + y + z + w <= 56
    and max(x + y, z + w) <= 32
    and max(max(x, y), max(z, w)) <= 22
}

// Writes the tracks as `of` was given them.
pub fn Blocks.write(self, track_count: Size, edit out: List<u8>) {
  for segment_start in @segment_starts {
    var rest = @bytes[segment_start..]
    for first in 0..track_count by lanes {
      size = rest.load_le16(0)
      write_block(rest[..size], min(track_count - first, lanes), edit out)
      rest = rest[size..]
    }
  }
}

fn write_block(block: [u8], count: TrackCount, edit out: List<u8>) {
  for index in 0..count {
    if (odd_tracks(block) >> index) & 1 == 0 {
      out.put_le32(block.load_le32(shape_at(index, count)))
      for part in 0..4 { out.put_le16(block.load_le16(base_at(part, index, count))) }
      out.put_le64(block.load_le64(key_frames_at(index)))
    }

    end = if index + 1 < count {
      Int(block.load_le16(start_at(index + 1, count)))
    } else {
      block.size
    }

    out.extend(block[block.load_le16(start_at(index, count))..end])
  }
}

// Writes each track's rotation into the pose, at the place that `joints` gives for it.
pub simd fn Blocks.sample(self, frame: Size, joints: [Int], edit pose: [Rotation]) {
  within = frame % segment_size
  @fill_pose(
    frame,
    joints,
    edit pose,
    spans => spans.rotations(spans.since, spans.until),
    odd_track => odd_rotation(odd_track, within),
  )
}

// Like `sample`, for a fraction of the way to the next frame.
pub simd fn Blocks.sample_between(
  self,
  frame: Size,
  fraction: F32,
  joints: [Int],
  edit pose: [Rotation],
) {
  within = frame % segment_size
  if within == segment_size - 1 { return @sample_across(frame, fraction, joints, edit pose) }

  @fill_pose(
    frame,
    joints,
    edit pose,
    spans => between(spans.rotations(spans.since, spans.until), spans.next_rotations(), fraction),
    odd_track => geometry.between(
      odd_rotation(odd_track, within),
      odd_rotation(odd_track, within + 1),
      fraction,
    ),
  )
}

inline fn Blocks.fill_pose(
  self,
  frame: Size,
  joints: [Int],
  edit pose: [Rotation],
  from_spans: fn(Spans) -> Quats,
  from_odd_track: fn([u8]) -> Rotation,
) {
  var block = @segment(frame)
  for first in 0..joints.size by lanes {
    count = min(joints.size - first, lanes)
    (next, odd) = (next_block(block), odd_tracks(block))
    if odd.count_ones() < count {
      put(
        from_spans(Spans.at(block, count, frame % segment_size)),
        joints[first..first + count],
        edit pose,
      )
    }

    each_odd(odd, index => {
      pose[joints[first + index]] = from_odd_track(track_in(block, index, count))
    })

    block = next
  }
}

// Blends a segment's last frame with the next one's first.
simd fn Blocks.sample_across(
  self,
  frame: Size,
  fraction: F32,
  joints: [Int],
  edit pose: [Rotation],
) {
  var block = @segment(frame), later_block = @segment(frame + 1)
  for first in 0..joints.size by lanes {
    count = min(joints.size - first, lanes)
    from = all_rotations(block, count, segment_size - 1)
    to = all_rotations(later_block, count, 0)
    put(between(from, to, fraction), joints[first..first + count], edit pose)
    (block, later_block) = (next_block(block), next_block(later_block))
  }
}

simd fn all_rotations(block: [u8], count: TrackCount, frame: Frame) -> Quats {
  spans = Spans.at(block, count, frame)
  var quats = spans.rotations(spans.since, spans.until)
  each_odd(odd_tracks(block), index => {
    for part, value in odd_rotation(track_in(block, index, count), frame).parts {
      quats[part][index] = value
    }
  })

  quats
}

// Returns the bytes from the first block of a frame's segment on.
inline fn Blocks.segment(self, frame: Int) -> [u8] {
  prefetched(@bytes[@segment_starts[frame / segment_size]..])
}

inline fn next_block(block: [u8]) -> [u8] { prefetched(block[block.load_le16(0)..]) }

// A crowd's clips don't fit in the cache, so each block is fetched while the one before is
// unpacked.
inline fn prefetched(block: [u8]) -> [u8] {
  for line in 0..prefetched_lines { block.prefetch(line * cache_line) }
  block
}

inline fn put(quats: Quats, joints: [Int], edit pose: [Rotation]) {
  var rotations = [space.Quat { parts: [F32(0); 4] }; lanes]
  for k in 0..lanes { rotations[k] = quat_in(quats, k) }
  if joints.size == lanes {
    for k in 0..lanes { pose[joints[k]] = rotations[k] }
  } else {
    for k, joint in joints { pose[joint] = rotations[k] }
  }
}

inline fn each_odd(odd: u16, visit: fn(Int)) {
  var rest = u64(odd)
  while rest != 0 {
    visit(masks.first_set_bit(rest))
    rest = masks.clear_first_set_bit(rest)
  }
}

inline fn odd_tracks(block: [u8]) -> u16 { block.load_le16(2) }

inline fn track_in(block: [u8], index: Int, count: TrackCount) -> [u8] {
  block[block.load_le16(start_at(index, count))..]
}

inline fn odd_rotation(odd_track: [u8], frame: Frame) -> Rotation {
  track.unkeyed_rotation_at(odd_track, frame) else wide_rotation(odd_track, frame)
}

// This is rare and long, so it's kept out of the loops.
simd fn wide_rotation(wide_track: [u8], frame: Frame) -> Rotation {
  track.rotation_at(wide_track, frame)
}

// This is `track.rotation_at` in each lane, up to the blend. Lanes that are odd or past `count` get
// nonsense, and only their numbers can wrap.
inline fn Spans.at(block: [u8], count: TrackCount, frame: Frame) -> Spans {
  columns = block[..columns_start + columns_size * count + padding_size]
  key_frames = by_lane(k => columns.load_le64(key_frames_at(k)))
  shapes = by_lane(k => columns.load_le32(shape_at(k, count)))
  widths = by_part(part => by_lane(k => (shapes[k] >> (8 + 6 * part)) & 31))
  xy_bits = by_lane(k => widths[0][k] +% widths[1][k])
  key_bits = by_lane(k => xy_bits[k] +% widths[2][k] +% widths[3][k])

  up_to_frame = by_lane(k => key_frames[k] <<% (63 - frame))
  first_bits = by_lane(k => (u32(up_to_frame[k].count_ones()) -% 1) *% key_bits[k])
  starts = by_lane(k => u32(columns.load_le16(start_at(k, count))) +% (first_bits[k] >> 3))
  offsets = by_lane(k => if u32(k) < u32(count) { starts[k] } else { 0 })

  var low = [u64(0); lanes], high = [u64(0); lanes]
  for k in 0..lanes {
    pair = block[offsets[k]..Int(offsets[k]) + 16]
    (low[k], high[k]) = (pair.load_le64(0), pair.load_le64(8))
  }

  before = by_lane(k => low[k] >> Int(first_bits[k] & 7))
  after = by_lane(k => {
    skipped = Int(((first_bits[k] & 7) +% key_bits[k]) & 63)
    (low[k] >> skipped) | (high[k] <<% (-skipped & 63))
  })

  // Parts are in units of a base. That's a power of 2, which scaling to a length of 1 undoes
  // exactly.
  steps = by_lane(k => F32.from_bits((u32(127 + 13) << 23) - ((shapes[k] & 63) << 22)))
  bases = by_part(part => by_lane(k => F32(i16.wrap(columns.load_le16(base_at(part, k, count))))))
  later_keys = by_lane(k => key_frames[k] >> frame >> 1)
  Spans {
    before: unpacked(before, widths, bases, steps),
    after: unpacked(after, widths, bases, steps),
    since: by_lane(k => F32(i32(up_to_frame[k].leading_zeros()))),
    until: by_lane(k => F32(i32(later_keys[k].trailing_zeros()) + 1)),
    later_keys,
  }
}

inline fn unpacked(
  keys: [u64; lanes],
  widths: [[u32; lanes]; 4],
  bases: Quats,
  steps: Row,
) -> Quats {
  xy = by_lane(k => u32.wrap(keys[k]))
  zw = by_lane(k => u32.wrap(keys[k] >> Int((widths[0][k] +% widths[1][k]) & 63)))
  fields = [
    xy,
    by_lane(k => xy[k] >> Int(widths[0][k] & 31)),
    zw,
    by_lane(k => zw[k] >> Int(widths[2][k] & 31)),
  ]
  by_part(part => by_lane(k => {
    code = fields[part][k] & ~(u32.max_value() <<% Int(widths[part][k] & 31))
    F32(i32.wrap(code)).mul_add(steps[k], bases[part][k])
  }))
}

inline fn Spans.rotations(self, since: Row, until: Row) -> Quats {
  quats_by_lane(k => {
    geometry.scale_to_unit(
      by_part(part => track.blend(@before[part][k], @after[part][k], since[k], until[k]))
    )
  })
}

// If the next frame has a key, the key after that has no weight, so it needn't be read. But its
// distance is this key's weight, which affects the rounding.
inline fn Spans.next_rotations(self) -> Quats {
  next_gap = by_lane(k => F32(i32((@later_keys[k] >> 1).trailing_zeros()) + 1))
  @rotations(
    by_lane(k => if @until[k] > 1.0 { @since[k] + 1.0 } else { next_gap[k] }),
    by_lane(k => @until[k] - 1.0),
  )
}

inline fn between(from: Quats, to: Quats, fraction: F32) -> Quats {
  quats_by_lane(k => geometry.between(quat_in(from, k), quat_in(to, k), fraction))
}
