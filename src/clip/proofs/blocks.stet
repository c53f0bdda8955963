// What makes a block safe to sample, why `Blocks.of` only builds such blocks, and how the sampler
// finds its way among them.

part of blocks

spec fn has_segments(
  bytes: [u8],
  starts: [Size],
  bounds: [List<Int>],
  track_count: Int,
  frame_count: Int,
) -> Bool {
  bounds.size == starts.size and every segment, own in bounds {
    own.size == max(track_count, 0).ceil_div(lanes) + 1
      and own[0] == starts[segment]
      and has_blocks(
        bytes,
        own,
        track_count,
        min(frame_count - segment * segment_size, segment_size),
      )
  }
}

spec fn has_blocks(bytes: [u8], bounds: [Int], track_count: Int, frame_count: Int) -> Bool {
  every at in 0..bounds.size - 1 {
    0 <= bounds[at] <= bounds[at + 1] <= bytes.size
      and is_block(
        bytes[bounds[at]..bounds[at + 1]],
        min(track_count - at * lanes, lanes),
        frame_count,
      )
  }
}

spec fn is_block(bytes: [u8], count: Int, frame_count: Int) -> Bool {
  opaque

  starts_with_block(bytes, count, frame_count, 0) and bytes.load_le16(0) == bytes.size
}

// Whether the bytes start with a block of so many tracks, and then have `spare` more.
spec fn starts_with_block(bytes: [u8], count: Int, frame_count: Int, spare: Size) -> Bool {
  1 <= count <= lanes
    and bytes.size >= columns_start
    and columns_start + columns_size * count <= bytes.load_le16(0) <= bytes.size - spare
    and Int(bytes.load_le16(2)) < 1 << count
    and every index in 0..count {
      has_track(bytes, index, count, is_odd(bytes.load_le16(2), index), frame_count, spare)
    }
}

// Each track's keys end where the next one's start, or where the block does.
spec fn has_keys_in_order(block: [u8], count: Int) -> Bool {
  1 <= count <= lanes
    and columns_start + columns_size * count <= block.size
    and every index in 0..count {
      start = block.load_le16(start_at(index, count))
      start <= block.size and (index == 0 or block.load_le16(start_at(index - 1, count)) <= start)
    }
}

spec fn is_odd(odd: u16, index: Int) -> Bool { 0 <= index < lanes and (odd >> index) & 1 == 1 }

spec fn has_track(
  block: [u8],
  index: Int,
  count: Int,
  odd: Bool,
  frame_count: Int,
  spare: Size,
) -> Bool {
  if not (0 <= index < count <= lanes and columns_start + columns_size * count <= block.size) {
    return false
  }

  start = block.load_le16(start_at(index, count))
  if index > 0 and start < block.load_le16(start_at(index - 1, count)) { return false }

  shape = block.load_le32(shape_at(index, count))
  columns_start + columns_size * count <= start <= block.size - spare
    and if odd {
      shape == 0 and track.starts_with_track(block[start..], frame_count, spare)
    } else {
      track.keys_fit(shape, block.load_le64(key_frames_at(index)), block.size - spare - start)
    }
}

proof fn segments_stay(
  bytes: [u8],
  longer: [u8],
  starts: [Size],
  bounds: [List<Int>],
  track_count: Int,
  frame_count: Int,
) {
  require bytes.is_prefix_of(longer), has_segments(bytes, starts, bounds, track_count, frame_count)

  claim has_segments(longer, starts, bounds, track_count, frame_count)
}

// Whether a byte of a block is one of a track's own in the columns.
spec fn is_cell(at: Int, index: Int, count: Int) -> Bool {
  place = at - columns_start
  8 * index <= place < 8 * index + 8
    or 4 * index <= place - 8 * count < 4 * index + 4
    or 2 * index <= place - 12 * count < 2 * index + 2
    or 14 * count <= place < columns_size * count
}

spec fn has_columns(
  before: [u8],
  block: [u8],
  stored: [u8],
  is_keyed: Bool,
  index: Int,
  count: Int,
) -> Bool {
  0 <= index < count <= lanes
    and columns_start + columns_size * count <= block.size
    and block.size == before.size
    and (every at in 0..block.size { is_cell(at, index, count) or block[at] == before[at] })
    and block.load_le16(start_at(index, count)) == block.size
    and if is_keyed {
      stored.size >= keyed_header_size
        and block.load_le32(shape_at(index, count)) == stored.load_le32(0)
        and block.load_le64(key_frames_at(index)) == stored.load_le64(12)
    } else {
      block.load_le32(shape_at(index, count)) == before.load_le32(shape_at(index, count))
    }
}

spec fn is_built_up_to(block: [u8], done: Int, count: Int, odd: u16, frame_count: Int) -> Bool {
  0 <= done <= count <= lanes
    and columns_start + columns_size * count <= block.size
    and (every index in 0..done {
      has_track(block, index, count, is_odd(odd, index), frame_count, 0)
    })
    and every at in columns_start + 8 * count + 4 * done..columns_start + 12 * count {
      block[at] == 0
    }
}

proof fn marks_one(odd: u16, index: Int) {
  require 0 <= index < lanes, Int(odd) < 1 << index

  spec marked = odd | (u16(1) << index)
  claim not is_odd(odd, index) and is_odd(marked, index) and Int(marked) < 1 << (index + 1)
  claim every other in 0..index { is_odd(marked, other) == is_odd(odd, other) }
}

proof fn track_stays(
  block: [u8],
  later: [u8],
  index: Int,
  count: Int,
  odd: Bool,
  frame_count: Int,
  spare: Size,
) {
  require has_track(block, index, count, odd, frame_count, 0), block.size + spare <= later.size
  require every at in columns_start..block.size {
    if at >= columns_start + columns_size * count
        or (at < columns_start + 14 * count
          and (is_cell(at, index, count) or is_cell(at, max(index - 1, 0), count))) {
      later[at] == block[at]
    }
  }

  claim has_track(later, index, count, odd, frame_count, spare)

  spec start = block.load_le16(start_at(index, count))
  prove later.load_le16(start_at(index, count)) == start
  prove if index > 0 {
    later.load_le16(start_at(index - 1, count)) == block.load_le16(start_at(index - 1, count))
  }

  prove later.load_le32(shape_at(index, count)) == block.load_le32(shape_at(index, count))
  prove later.load_le64(key_frames_at(index)) == block.load_le64(key_frames_at(index))
}

proof fn adds_a_track(
  before: [u8],
  headed: [u8],
  stored: [u8],
  is_keyed: Bool,
  index: Int,
  count: Int,
  odd: u16,
  new_odd: u16,
  frame_count: Int,
) {
  require is_built_up_to(before, index, count, odd, frame_count)
  require has_columns(before, headed, stored, is_keyed, index, count)
  require track.starts_with_track(stored, frame_count, 0)
  require if is_keyed { stored[0] <= track.max_precision }
  require is_odd(new_odd, index) == not is_keyed
  require every other in 0..index { is_odd(new_odd, other) == is_odd(odd, other) }

  spec block = headed + if is_keyed { stored[keyed_header_size..] } else { stored }
  claim is_built_up_to(block, index + 1, count, new_odd, frame_count)

  prove every other in 0..index {
    has_track(block, other, count, is_odd(odd, other), frame_count, 0)
  } by {
    track_stays(before, block, other, count, is_odd(odd, other), frame_count, 0)
  }

  prove if index > 0 { block.load_le16(start_at(index - 1, count)) <= headed.size }
}

proof fn finishes_a_block(built: [u8], block: [u8], count: Int, odd: u16, frame_count: Int) {
  require count >= 1, is_built_up_to(built, count, count, odd, frame_count), Int(odd) < 1 << count
  require block.size == built.size, every at in columns_start..block.size { block[at] == built[at] }
  require block.load_le16(0) == block.size, block.load_le16(2) == odd

  claim is_block(block, count, frame_count)

  prove every index in 0..count {
    has_track(block, index, count, is_odd(odd, index), frame_count, 0)
  }
}

// Sampling is proved not to panic, so the last line is only there to give every case a value.
spec fn rotation_in(block: [u8], count: Int, index: Int, frame: Int) -> Rotation {
  opaque

  require can_sample(block, count, frame), 0 <= index < count, block.size <= 1 << 48

  proof finds_track(block, count, index, frame)

  if is_odd(block.load_le16(2), index) {
    odd_track = block[block.load_le16(start_at(index, count))..]
    if track.rotation_at(odd_track, frame) returns rotation { return rotation }
  } else if lane_rotations(block, count, frame) returns quats {
    return quat_in(quats, index)
  }

  space.Quat<F32>.identity()
}

spec fn can_sample(block: [u8], count: Int, frame: Int) -> Bool {
  opaque

  claim if result {
    1 <= count <= lanes
      and 0 <= frame < segment_size
      and block.size >= padding_size
      and columns_start + columns_size * count <= block.load_le16(0) <= block.size - padding_size
      and Int(block.load_le16(2)) < 1 << count
  }

  0 <= frame < segment_size and starts_with_block(block, count, frame + 1, padding_size)
}

// The bytes from one of the blocks of a frame's segment on.
spec fn Blocks.block(self, frame: Int, number: Int) -> [u8] {
  require 0 <= frame < @frame_count, 0 < @track_count, 0 <= number <= @track_count.ceil_div(lanes)

  @bytes[@bounds[frame / segment_size][number].clamp(0, @bytes.size)..]
}

proof fn Blocks.finds_block(self, frame: Int, number: Int) {
  require 0 <= frame < @frame_count, 0 <= number * lanes < @track_count

  spec block = @block(frame, number)
  spec count = min(@track_count - number * lanes, lanes)
  claim can_sample(block, count, frame % segment_size)
  claim block[block.load_le16(0)..] == @block(frame, number + 1)
  claim has_keys_in_order(block[..block.load_le16(0)], count)
  claim if number == 0 {
    @segment_starts[frame / segment_size] <= @bytes.size
      and block == @bytes[@segment_starts[frame / segment_size]..]
  }

  spec segment = frame / segment_size
  spec own = @bounds[segment]
  spec frames = min(@frame_count - segment * segment_size, segment_size)
  spec unpadded = @bytes[..@bytes.size - padding_size]
  block_can_be_sampled(
    unpadded[own[number]..own[number + 1]],
    block,
    count,
    frames,
    frame % segment_size,
  )
}

proof fn block_can_be_sampled(
  block: [u8],
  padded: [u8],
  count: Int,
  frame_count: Int,
  frame: Frame,
) {
  require is_block(block, count, frame_count), frame < frame_count
  require block.is_prefix_of(padded), block.size + padding_size <= padded.size

  claim can_sample(padded, count, frame) and padded.load_le16(0) == block.size
  claim has_keys_in_order(padded[..block.size], count)

  spec odd = block.load_le16(2)

  prove every index in 0..count {
    has_track(padded, index, count, is_odd(odd, index), frame + 1, padding_size)
  } by {
    track_stays(block, padded, index, count, is_odd(odd, index), frame + 1, padding_size)
  }
}

proof fn finds_track(block: [u8], count: Int, index: Int, frame: Int) {
  require can_sample(block, count, frame), 0 <= index < count

  spec start = block.load_le16(start_at(index, count))
  claim start <= block.size
  claim if is_odd(block.load_le16(2), index) { track.can_read(block[start..], frame) }
}

proof fn odd_bits(odd: u16, count: TrackCount) {
  require Int(odd) < 1 << count

  claim every k in 0..64 { has_bit(u64(odd), k) == (k < count and is_odd(odd, k)) }
  claim if odd.count_ones() >= count {
    every k in 0..count { is_odd(odd, k) }
  }
}

spec fn lane_key_bits(shape: u32) -> u32 {
  ((shape >> 8) & 31) +% ((shape >> 14) & 31) +% ((shape >> 20) & 31) +% ((shape >> 26) & 31)
}

spec fn first_key_bit(shape: u32, key_frames: u64, frame: Frame) -> u32 {
  (u32((key_frames <<% (63 - frame)).count_ones()) -% 1) *% lane_key_bits(shape)
}

// The 16 bytes that `Spans.at` loads for a track are among those that it's given.
proof fn key_is_in_block(block: [u8], count: TrackCount, index: Int, frame: Frame) {
  require can_sample(block, count, frame), 0 <= index < count

  spec shape = block.load_le32(shape_at(index, count))
  spec key_frames = block.load_le64(key_frames_at(index))
  spec start = block.load_le16(start_at(index, count))
  claim Int(u32(start) +% (first_key_bit(shape, key_frames, frame) >> 3)) + 16 <= block.size

  prove has_track(block, index, count, is_odd(block.load_le16(2), index), frame + 1, padding_size)
  if is_odd(block.load_le16(2), index) {} else {
    key_is_in_room(shape, key_frames, frame, block.size - padding_size - start)
  }
}

proof fn key_is_in_room(shape: u32, key_frames: u64, frame: Frame, room: Int) {
  require track.keys_fit(shape, key_frames, room)

  spec first_bit = first_key_bit(shape, key_frames, frame)
  claim first_bit >> 3 <= room and first_bit < 1 << 16

  [x, y, z, w] = track.widths_in(shape)
  prove lane_key_bits(shape) == x + y + z + w
  track.finds_a_key(key_frames, frame, x + y + z + w)
}
