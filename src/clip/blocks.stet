// A clip's tracks as they lie in memory, in blocks of up to 16 that are sampled side by side.
//
// The keys stay packed as track.stet describes, but the headers are taken apart into columns:
//
//   2 bytes           the block's size
//   2 bytes           a bit for each track that's odd
//   8 bytes each      the frames that have keys
//   4 bytes each      the precision and the widths
//   2 bytes each      where the track's keys start in the block
//   2 bytes each, x4  the bases of x, y, z and w
//   the rest          each track's keys
//
// A track is odd if it's held or exact, or its keys are too wide for a lane. It's stored whole in
// place of its keys, has zeros in the other columns, and is sampled by itself.

part proofs/blocks

import masks
import extra/space
import ../geometry { Rotation, by_part }
import ../lanes/rows { Lane, Quats, Row, by_lane, lanes, quat_in, quats_by_lane }
import ./track { Frame, keyed_header_size, segment_size }

type TrackCount = Int where 1 <= it <= lanes

const columns_start = 4
const columns_size = 22

// Whole rows are loaded from the columns, even if a block has only one track.
const padding_size = 8 * lanes

const cache_line = 64

// This covers most blocks. Anything from 12 to 20 was as fast.
const prefetched_lines = 18

pub type Blocks {
  pub readonly frame_count: Size,
  pub readonly track_count: Size,
  // What the tracks take in a file.
  pub readonly saved_size: Size,
  bytes: List<u8>,
  segment_starts: List<Size>,
  // For each segment, where each of its blocks starts, and where the last one ends.
  bounds: ProofOnly<List<List<Int>>>,
}
  claim @segment_starts.size
    == if @track_count == 0 { 0 } else { @frame_count.ceil_div(segment_size) }
  claim @track_count == 0
    or (@bytes.size >= padding_size
      and has_segments(
        @bytes[..@bytes.size - padding_size],
        @segment_starts,
        @bounds,
        @track_count,
        @frame_count,
      ))

// The two keys around a frame, for a track in each lane. `later_keys` has a bit for each frame
// after this one.
type Spans { before: Quats, after: Quats, since: Row, until: Row, later_keys: [u64; lanes] }

inline fn key_frames_at(index: Lane) -> Int { columns_start + 8 * index }

inline fn shape_at(index: Lane, count: TrackCount) -> Int { columns_start + 8 * count + 4 * index }

inline fn start_at(index: Lane, count: TrackCount) -> Int { columns_start + 12 * count + 2 * index }

inline fn base_at(part: Int, index: Int, count: TrackCount) -> Int {
  columns_start + (14 + 2 * part) * count + 2 * index
}

// Takes tracks as a file has them, with `track_count` for each segment. Returns none unless the
// bytes are exactly those, and each is fit to be sampled.
pub fn Blocks.of(tracks: [u8], frame_count: Size, track_count: Size) -> Blocks? {
  claim if result is some(blocks) {
    blocks.frame_count == frame_count and blocks.track_count == track_count
  }

  var bytes = List<u8>(), segment_starts = List<Size>(), rest = tracks
  spec var bounds = List<List<Int>>()
  if track_count > 0 {
    // A track takes at least a byte, so a false count can't fill the memory.
    total_count = try frame_count.ceil_div(segment_size).checked_mul(track_count)
    if not (0 <= total_count <= tracks.size) { return none }

    // This is enough unless more than a few of the tracks are odd.
    room = tracks.size + 3 * total_count + padding_size
    bytes.reserve_exact(room)

    for segment in 0..frame_count.ceil_div(segment_size) {
      invariant segment_starts.size == segment

      spec earlier = bytes
      spec var own: List<Int> = [bytes.size]
      frames = min(frame_count - segment * segment_size, segment_size)
      start = bytes.size
      for block in 0..track_count.ceil_div(lanes) {
        invariant own.size == block + 1 and own[0] == start and own[block] == bytes.size

        size = try add_block(rest, min(track_count - block * lanes, lanes), frames, edit bytes)
        rest = rest[size..]
        spec own = own + [bytes.size]
      }

      proof segments_stay(earlier, bytes, segment_starts, bounds, track_count, frame_count)
      segment_starts.push(start)
      spec bounds = bounds + [own]
    }

    bytes.grow_by(padding_size, 0)
    if bytes.size > room { bytes.shrink_to_fit() }
  }

  if not rest.is_empty() { return none }
  Blocks {
    frame_count,
    track_count,
    saved_size: tracks.size,
    bytes,
    segment_starts,
    bounds: proof_only(bounds),
  }
}

// Makes a block of the first few tracks, and returns their size.
simd fn add_block(tracks: [u8], count: TrackCount, frame_count: Int, edit out: List<u8>) -> Size? {
  require 1 <= frame_count <= segment_size

  claim never panics
  claim if result is some(size) { size <= tracks.size }
  claim if result is not none {
    (old out).is_prefix_of(out) and is_block(out[(old out).size..], count, frame_count)
  }

  start = out.size
  out.grow_by(columns_start + columns_size * count, 0)
  var odd = u16(0), rest = tracks
  for index in 0..count {
    invariant out.size - start <= columns_start + columns_size * count + track.max_size * index

    size = try track.checked_size(rest, frame_count)
    spec before = out[start..]
    spec earlier_odd = odd
    var keys = rest[..size]
    is_keyed = size >= keyed_header_size and fits_a_lane(keys.load_le32(0))
    put_columns(keys, is_keyed, index, count, edit out[start..])
    spec headed = out[start..]
    if is_keyed { keys = keys[keyed_header_size..] } else { odd |= u16(1) << index }
    out.extend(keys)
    proof marks_one(earlier_odd, index)
    proof adds_a_track(
      before,
      headed,
      rest[..size],
      is_keyed,
      index,
      count,
      earlier_odd,
      odd,
      frame_count,
    )
    rest = rest[size..]
  }

  spec built = out[start..]
  out.store_le16(start, u16(out.size - start))
  out.store_le16(start + 2, odd)
  proof finishes_a_block(built, out[start..], count, odd, frame_count)
  tracks.size - rest.size
}

// Says that a track's keys will start at the block's end, and copies its header if it has a lane.
inline fn put_columns(
  stored: [u8],
  is_keyed: Bool,
  index: Int,
  count: TrackCount,
  edit block: [u8],
) {
  proved require 0 <= index < count and columns_start + columns_size * count <= block.size < 1 << 16
  proved require if is_keyed { stored.size >= keyed_header_size }

  claim never panics
  claim has_columns(old block, block, stored, is_keyed, index, count)

  block.store_le16(start_at(index, count), u16(block.size))
  if is_keyed {
    block.store_le32(shape_at(index, count), stored.load_le32(0))
    for part in 0..4 {
      block.store_le16(base_at(part, index, count), stored.load_le16(4 + 2 * part))
    }

    block.store_le64(key_frames_at(index), stored.load_le64(12))
  }
}

// A key is cut from a u64 at any bit of its first byte, and then split into two u32s. A code of up
// to 22 bits times a step is an exact F32, so a fused multiply-add rounds as the plain reader does.
inline fn fits_a_lane(shape: u32) -> Bool {
  [x, y, z, w] = track.widths_in(shape)
  shape & 255 <= track.max_precision
    and x + y + z + w <= 56
    and max(x + y, z + w) <= 32
    and max(max(x, y), max(z, w)) <= 22
}

// Whether every track gives a rotation at every frame. It doesn't where a key, or a blend of two,
// has a length of 0. The headers rule that out for nearly every block, and the rest are sampled.
pub fn Blocks.has_only_rotations(self) -> Bool {
  claim never panics

  if @track_count == 0 { return true }
  for segment in 0..@segment_starts.size {
    first_frame = segment * segment_size
    frames = min(@frame_count - first_frame, segment_size)
    var block = @bytes[@segment_starts[segment]..]
    for number in 0..@track_count.ceil_div(lanes) {
      invariant block == @block(first_frame + frames - 1, number)

      proof @finds_block(first_frame + frames - 1, number)
      count = min(@track_count - number * lanes, lanes)
      if may_reach_zero(block, count, frames - 1) {
        for frame in 0..frames {
          proof @finds_block(first_frame + frame, number)
          if not are_numbers(all_rotations(block, count, frame), count) { return false }
        }
      }

      block = block[block.load_le16(0)..]
    }
  }

  true
}

fn may_reach_zero(block: [u8], count: TrackCount, last_frame: Frame) -> Bool {
  proved require can_sample(block, count, last_frame)

  claim never panics

  for index in 0..count {
    proof finds_track(block, count, index, last_frame)
    is_safe = if (odd_tracks(block) >> index) & 1 == 1 {
      track.stays_off_zero(track_in(block, index, count))
    } else {
      track.has_a_positive_base(part => block.load_le16(base_at(part, index, count)))
    }

    if not is_safe { return true }
  }

  false
}

// A length of 0 makes every part a NaN.
fn are_numbers(quats: Quats, count: TrackCount) -> Bool {
  quats[0][..count].all(x => x.is_finite())
}

// Writes the tracks as `of` was given them.
pub fn Blocks.write(self, edit out: List<u8>) {
  claim never panics
  claim (old out).is_prefix_of(out)

  for segment, segment_start in @segment_starts {
    var rest = @bytes[segment_start..]
    for number in 0..@track_count.ceil_div(lanes) {
      invariant rest == @block(segment * segment_size, number)

      proof @finds_block(segment * segment_size, number)
      size = rest.load_le16(0)
      write_block(rest[..size], min(@track_count - number * lanes, lanes), edit out)
      rest = rest[size..]
    }
  }
}

fn write_block(block: [u8], count: TrackCount, edit out: List<u8>) {
  proved require has_keys_in_order(block, count)

  claim never panics
  claim (old out).is_prefix_of(out)

  for index in 0..count {
    if (odd_tracks(block) >> index) & 1 == 0 {
      out.put_le32(block.load_le32(shape_at(index, count)))
      for part in 0..4 { out.put_le16(block.load_le16(base_at(part, index, count))) }
      out.put_le64(block.load_le64(key_frames_at(index)))
    }

    end = if index + 1 < count {
      Int(block.load_le16(start_at(index + 1, count)))
    } else {
      block.size
    }

    out.extend(block[block.load_le16(start_at(index, count))..end])
  }
}

// Whether a frame can be sampled into a pose of this size, at a different place for each track.
pub spec fn Blocks.fits(self, frame: Int, joints: [Int], pose_size: Int) -> Bool {
  0 <= frame < @frame_count
    and 0 < joints.size == @track_count
    and joints.all(joint => 0 <= joint < pose_size)
    and joints.all_distinct(joint => joint)
}

// A track's rotation at a frame, which depends on nothing else.
pub spec fn Blocks.rotation(self, frame: Int, index: Int) -> Rotation {
  opaque

  require 0 <= frame < @frame_count, 0 <= index < @track_count

  number = index / lanes
  rotation_in(
    @block(frame, number),
    min(@track_count - number * lanes, lanes),
    index % lanes,
    frame % segment_size,
  )
}

// Writes each track's rotation into the pose, at the place that `joints` gives for it.
pub simd fn Blocks.sample(self, frame: Size, joints: [Int], edit pose: [Rotation]) {
  proved require @fits(frame, joints, pose.size)

  claim never panics
  claim every index, joint in joints { identical(pose[joint], @rotation(frame, index)) }
  claim every other in 0..pose.size {
    joints.has(other) or identical(pose[other], (old pose)[other])
  }

  @fill_pose(frame, none, joints, edit pose)
}

// Like `sample`, for a fraction of the way to the next frame.
pub simd fn Blocks.sample_between(
  self,
  frame: Size,
  fraction: F32,
  joints: [Int],
  edit pose: [Rotation],
) {
  proved require @fits(frame, joints, pose.size) and frame + 1 < @frame_count

  claim never panics

  if frame % segment_size == segment_size - 1 {
    return @sample_across(frame, fraction, joints, edit pose)
  }

  @fill_pose(frame, fraction, joints, edit pose)
}

inline fn Blocks.fill_pose(
  self,
  frame: Size,
  fraction: F32?,
  joints: [Int],
  edit pose: [Rotation],
) {
  proved require @fits(frame, joints, pose.size)
  proved require fraction is none
    or (frame + 1 < @frame_count and frame % segment_size < segment_size - 1)

  claim never panics
  claim if fraction is none {
    every index, joint in joints { identical(pose[joint], @rotation(frame, index)) }
  }

  claim every other in 0..pose.size {
    joints.has(other) or identical(pose[other], (old pose)[other])
  }

  var block = @segment(frame)
  for number in 0..joints.size.ceil_div(lanes) {
    invariant block == @block(frame, number)
    invariant if fraction is none {
      every index in 0..min(number * lanes, joints.size) {
        identical(pose[joints[index]], @rotation(frame, index))
      }
    }

    proof @finds_block(frame, number)
    proof if fraction is not none { @finds_block(frame + 1, number) }
    first = number * lanes
    count = min(joints.size - first, lanes)
    next = next_block(block)
    own = joints[first..first + count]
    spec before = pose
    fill_from_block(block, frame % segment_size, fraction, own, edit pose)
    prove if fraction is none {
      every index in first..first + count {
        identical(pose[joints[index]], @rotation(frame, index))
      }
    } by {
      prove every index in first..first + count {
        identical(
          @rotation(frame, index),
          rotation_in(block, count, index - first, frame % segment_size),
        )
      }
    }

    block = next
  }
}

inline fn fill_from_block(
  block: [u8],
  frame: Frame,
  fraction: F32?,
  joints: [Int],
  edit pose: [Rotation],
) {
  proved require can_sample(block, joints.size, frame)
  proved require fraction is none or can_sample(block, joints.size, frame + 1)
  proved require joints.all(joint => 0 <= joint < pose.size) and joints.all_distinct(joint => joint)

  claim never panics
  claim if fraction is none {
    every index, joint in joints {
      identical(pose[joint], rotation_in(block, joints.size, index, frame))
    }
  }

  claim every other in 0..pose.size {
    joints.has(other) or identical(pose[other], (old pose)[other])
  }

  count = joints.size
  odd = odd_tracks(block)
  if odd.count_ones() < count {
    quats = match fraction {
      none => lane_rotations(block, count, frame)
      some(along) => lane_rotations_between(block, count, frame, along)
    }

    put(quats, joints, edit pose)
  }

  proof odd_bits(odd, count)
  var rest = u64(odd)
  while rest != 0 {
    invariant every k in 0..64 {
      if has_bit(rest, k) { k < count and is_odd(odd, k) }
    }

    invariant if fraction is none {
      every k in 0..count {
        has_bit(rest, k) or identical(pose[joints[k]], rotation_in(block, count, k, frame))
      }
    }

    invariant every other in 0..pose.size {
      joints.has(other) or identical(pose[other], (old pose)[other])
    }

    index = masks.first_set_bit(rest)
    proof finds_track(block, count, index, frame)
    proof if fraction is not none { finds_track(block, count, index, frame + 1) }
    odd_track = track_in(block, index, count)
    rotation = odd_rotation(odd_track, frame)
    pose[joints[index]] = match fraction {
      none => rotation
      some(along) => geometry.between(rotation, odd_rotation(odd_track, frame + 1), along)
    }

    rest = masks.clear_first_set_bit(rest)
  }
}

inline fn lane_rotations(block: [u8], count: TrackCount, frame: Frame) -> Quats {
  spans = Spans.at(block, count, frame)
  spans.rotations(spans.since, spans.until)
}

inline fn lane_rotations_between(
  block: [u8],
  count: TrackCount,
  frame: Frame,
  fraction: F32,
) -> Quats {
  spans = Spans.at(block, count, frame)
  between(spans.rotations(spans.since, spans.until), spans.next_rotations(), fraction)
}

// Blends a segment's last frame with the next one's first.
simd fn Blocks.sample_across(
  self,
  frame: Size,
  fraction: F32,
  joints: [Int],
  edit pose: [Rotation],
) {
  proved require @fits(frame, joints, pose.size) and frame + 1 < @frame_count
  proved require frame % segment_size == segment_size - 1

  claim never panics

  var block = @segment(frame), later_block = @segment(frame + 1)
  for number in 0..joints.size.ceil_div(lanes) {
    invariant block == @block(frame, number) and later_block == @block(frame + 1, number)

    proof @finds_block(frame, number)
    proof @finds_block(frame + 1, number)
    first = number * lanes
    count = min(joints.size - first, lanes)
    from = all_rotations(block, count, segment_size - 1)
    to = all_rotations(later_block, count, 0)
    put(between(from, to, fraction), joints[first..first + count], edit pose)
    (block, later_block) = (next_block(block), next_block(later_block))
  }
}

simd fn all_rotations(block: [u8], count: TrackCount, frame: Frame) -> Quats {
  proved require can_sample(block, count, frame)

  claim never panics

  var quats = lane_rotations(block, count, frame)
  for index in 0..count {
    proof finds_track(block, count, index, frame)
    if (odd_tracks(block) >> index) & 1 == 0 { continue }
    for part, value in odd_rotation(track_in(block, index, count), frame).parts {
      quats[part][index] = value
    }
  }

  quats
}

// Returns the bytes from the first block of a frame's segment on.
inline fn Blocks.segment(self, frame: Int) -> [u8] {
  prefetched(@bytes[@segment_starts[frame / segment_size]..])
}

inline fn next_block(block: [u8]) -> [u8] { prefetched(block[block.load_le16(0)..]) }

// A crowd's clips don't fit in the cache, so each block is fetched while the one before is
// unpacked.
inline fn prefetched(block: [u8]) -> [u8] {
  for line in 0..prefetched_lines { block.prefetch(line * cache_line) }
  block
}

inline fn put(quats: Quats, joints: [Int], edit pose: [Rotation]) {
  proved require joints.size <= lanes
  proved require joints.all(joint => 0 <= joint < pose.size) and joints.all_distinct(joint => joint)

  claim never panics
  claim every k, joint in joints { identical(pose[joint], quat_in(quats, k)) }
  claim every other in 0..pose.size {
    joints.has(other) or identical(pose[other], (old pose)[other])
  }

  var rotations = [space.Quat { parts: [F32(0); 4] }; lanes]
  for k in 0..lanes {
    invariant every done in 0..k { identical(rotations[done], quat_in(quats, done)) }

    rotations[k] = quat_in(quats, k)
  }

  if joints.size == lanes {
    for k in 0..lanes { pose[joints[k]] = rotations[k] }
  } else {
    for k, joint in joints { pose[joint] = rotations[k] }
  }
}

inline fn odd_tracks(block: [u8]) -> u16 { block.load_le16(2) }

inline fn track_in(block: [u8], index: Int, count: TrackCount) -> [u8] {
  block[block.load_le16(start_at(index, count))..]
}

inline fn odd_rotation(odd_track: [u8], frame: Frame) -> Rotation {
  proved require track.can_read(odd_track, frame)

  // An importer's proof needs this, though ours takes it as given.
  claim track.rotation_at(odd_track, frame) returns _
  claim identical(result, track.rotation_at(odd_track, frame))

  track.unkeyed_rotation_at(odd_track, frame) else wide_rotation(odd_track, frame)
}

// This is rare and long, so it's kept out of the loops.
simd fn wide_rotation(wide_track: [u8], frame: Frame) -> Rotation {
  proved require track.can_read(wide_track, frame)

  claim never panics
  claim track.rotation_at(wide_track, frame) returns _
  claim identical(result, track.rotation_at(wide_track, frame))

  track.rotation_at(wide_track, frame)
}

// This is `track.rotation_at` in each lane, up to the blend. Lanes that are odd or past `count` get
// nonsense, and only their numbers can wrap.
inline fn Spans.at(block: [u8], count: TrackCount, frame: Frame) -> Spans {
  claim terminates

  columns = block[..columns_start + columns_size * count + padding_size]
  key_frames = by_lane(k => columns.load_le64(key_frames_at(k)))
  shapes = by_lane(k => columns.load_le32(shape_at(k, count)))
  widths = by_part(part => by_lane(k => (shapes[k] >> (8 + 6 * part)) & 31))
  xy_bits = by_lane(k => widths[0][k] +% widths[1][k])
  key_bits = by_lane(k => xy_bits[k] +% widths[2][k] +% widths[3][k])

  up_to_frame = by_lane(k => key_frames[k] <<% (63 - frame))
  first_bits = by_lane(k => (u32(up_to_frame[k].count_ones()) -% 1) *% key_bits[k])
  starts = by_lane(k => u32(columns.load_le16(start_at(k, count))) +% (first_bits[k] >> 3))
  offsets = by_lane(k => if u32(k) < u32(count) { starts[k] } else { 0 })

  prove every k in 0..count {
    if can_sample(block, count, frame) { Int(offsets[k]) + 16 <= block.size }
  } by {
    prove shapes[k] == block.load_le32(shape_at(k, count))
    prove key_frames[k] == block.load_le64(key_frames_at(k))
    prove key_bits[k] == lane_key_bits(shapes[k])
    prove first_bits[k] == first_key_bit(shapes[k], key_frames[k], frame)
    prove offsets[k] == u32(block.load_le16(start_at(k, count))) +% (first_bits[k] >> 3)
    key_is_in_block(block, count, k, frame)
  }

  var low = [u64(0); lanes], high = [u64(0); lanes]
  for k in 0..lanes {
    pair = block[offsets[k]..Int(offsets[k]) + 16]
    (low[k], high[k]) = (pair.load_le64(0), pair.load_le64(8))
  }

  before = by_lane(k => low[k] >> Int(first_bits[k] & 7))
  after = by_lane(k => {
    skipped = Int(((first_bits[k] & 7) +% key_bits[k]) & 63)
    (low[k] >> skipped) | (high[k] <<% (-skipped & 63))
  })

  // Parts are in units of a base. That's a power of 2, which scaling to a length of 1 undoes
  // exactly.
  steps = by_lane(k => F32.from_bits((u32(127 + 13) << 23) - ((shapes[k] & 63) << 22)))
  bases = by_part(part => by_lane(k => F32(i16.wrap(columns.load_le16(base_at(part, k, count))))))
  later_keys = by_lane(k => key_frames[k] >> frame >> 1)
  Spans {
    before: unpacked(before, widths, bases, steps),
    after: unpacked(after, widths, bases, steps),
    since: by_lane(k => F32(i32(up_to_frame[k].leading_zeros()))),
    until: by_lane(k => F32(i32(later_keys[k].trailing_zeros()) + 1)),
    later_keys,
  }
}

inline fn unpacked(
  keys: [u64; lanes],
  widths: [[u32; lanes]; 4],
  bases: Quats,
  steps: Row,
) -> Quats {
  xy = by_lane(k => u32.wrap(keys[k]))
  zw = by_lane(k => u32.wrap(keys[k] >> Int((widths[0][k] +% widths[1][k]) & 63)))
  fields = [
    xy,
    by_lane(k => xy[k] >> Int(widths[0][k] & 31)),
    zw,
    by_lane(k => zw[k] >> Int(widths[2][k] & 31)),
  ]
  by_part(part => by_lane(k => {
    code = fields[part][k] & ~(u32.max_value() <<% Int(widths[part][k] & 31))
    F32(i32.wrap(code)).mul_add(steps[k], bases[part][k])
  }))
}

inline fn Spans.rotations(self, since: Row, until: Row) -> Quats {
  quats_by_lane(k => {
    geometry.scale_to_unit(
      by_part(part => track.blend(@before[part][k], @after[part][k], since[k], until[k]))
    )
  })
}

// If the next frame has a key, the key after that has no weight, so it needn't be read. But its
// distance is this key's weight, which affects the rounding.
inline fn Spans.next_rotations(self) -> Quats {
  next_gap = by_lane(k => F32(i32((@later_keys[k] >> 1).trailing_zeros()) + 1))
  @rotations(
    by_lane(k => if @until[k] > 1.0 { @since[k] + 1.0 } else { next_gap[k] }),
    by_lane(k => @until[k] - 1.0),
  )
}

inline fn between(from: Quats, to: Quats, fraction: F32) -> Quats {
  quats_by_lane(k => geometry.between(quat_in(from, k), quat_in(to, k), fraction))
}
