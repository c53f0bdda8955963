// One joint's offsets over one segment of a clip, and the bytes that store them.
//
//   x, y, z   a byte for the part's width, from 0 to 32, and then
//               at 0         its one value, as an F32
//               at 1 to 31   its lowest and highest values, as F32s, which the codes divide evenly
//               at 32        nothing, since each code is the bits of an F32
//   8 bytes   a bit for each frame that has a key, which the first and the last always do
//   the rest  each key's three codes, in those widths, lowest bit first, padded to a byte
//
// Numbers are little-endian. The frames between two keys are on the straight line between them.

import cursor { Cursor }
import vectors { vec3 }
import cursor/low_bits
import ../geometry { Offset }
import ./encoding { Malformed }
import ./track { Frame }

pub const exact_width = 32

pub type Width = Int where 0 <= it <= exact_width

// The values that one part of a track's keys can have.
pub data Scale { width: Width, low: F32 = 0.0, high: F32 = 0.0 }

// A scale for each of x, y and z.
pub data Grid { scales: [Scale; 3] }

pub type OffsetTrack { grid: Grid, key_frames: u64, codes: List<u8> }
  claim @key_frames & 1 == 1
  claim every index in 0..@key_frames.count_ones() { @grid.key(@codes, index).is_finite() }

type KeyIndex = Int where 0 <= it <= track.segment_size

inline fn Scale.top_code(self) -> u32 { u32((1 << @width) - 1) }

inline fn Scale.value(self, code: u32) -> F32 {
  match @width {
    0 => @low
    offset_track.exact_width => F32.from_bits(code)
    else => geometry.part_between(@low, @high, F64(code) / F64(@top_code()))
  }
}

// The nearest code, for a value that's in the scale's range.
inline fn Scale.code(self, value: F32) -> u32 {
  match @width {
    0 => 0
    offset_track.exact_width => value.bits()
    else => {
      fraction = (F64(value) - F64(@low)) / (F64(@high) - F64(@low))
      u32((fraction * F64(@top_code()) + 0.5).to_int() else panic("a scale has a range"))
    }
  }
}

// What a key would make of this offset.
pub inline fn Grid.rounded(self, offset: Offset) -> Offset {
  [x, y, z] = @scales
  vec3(x.value(x.code(offset.x)), y.value(y.code(offset.y)), z.value(z.code(offset.z)))
}

pub inline fn Grid.key_bits(self) -> Int { @scales[0].width + @scales[1].width + @scales[2].width }

inline fn Grid.key(self, codes: [u8], index: KeyIndex) -> Offset {
  [x, y, z] = @scales
  first_bit = index * @key_bits()
  vec3(
    x.value_at(codes, first_bit),
    y.value_at(codes, first_bit + x.width),
    z.value_at(codes, first_bit + x.width + y.width),
  )
}

inline fn Scale.value_at(self, codes: [u8], first_bit: Size) -> F32 {
  @value(u32.wrap(low_bits.peek_at(codes, first_bit)) & @top_code())
}

// Keeps the offsets at `key_frames`, rounded to the grid.
pub fn OffsetTrack.new(offsets: [Offset], grid: Grid, key_frames: u64) -> OffsetTrack {
  var codes = low_bits.Writer.new()
  for frame, offset in offsets {
    if (key_frames >> frame) & 1 == 0 { continue }
    for axis, scale in grid.scales { codes.put(scale.code(offset.component(axis)), scale.width) }
  }

  from_parts(grid, key_frames, codes.finish(), offsets.size)
    else panic("the offsets are finite, and the first and the last have keys")
}

// Keeps every bit of every frame.
pub fn OffsetTrack.exact(offsets: [Offset]) -> OffsetTrack {
  grid = Grid { scales: [Scale { width: exact_width }; 3] }
  OffsetTrack.new(offsets, grid, u64.max_value() >> (track.segment_size - offsets.size))
}

fn from_parts(grid: Grid, key_frames: u64, take codes: List<u8>, frame_count: Int) -> OffsetTrack? {
  if key_frames & 1 == 0 or key_frames.bit_width() != frame_count { return none }
  for index in 0..key_frames.count_ones() {
    if not grid.key(codes, index).is_finite() { return none }
  }

  OffsetTrack { grid, key_frames, codes }
}

// Reads at most two keys.
pub fn OffsetTrack.at(self, frame: Frame) -> Offset {
  claim never panics
  claim result.is_finite()

  up_to_frame = @key_frames <<% (63 - frame)
  later = @key_frames >> frame >> 1
  proof finds_keys(@key_frames, frame)
  index = up_to_frame.count_ones() - 1
  before = @grid.key(@codes, index)
  since = up_to_frame.leading_zeros()
  if since == 0 or later == 0 { return before }

  blend(before, @grid.key(@codes, index + 1), since, since + later.trailing_zeros() + 1)
}

// There's a key at or before any frame, and the next one comes after it among the codes.
proof fn finds_keys(key_frames: u64, frame: Frame) {
  require key_frames & 1 == 1

  spec count = (key_frames <<% (63 - frame)).count_ones()
  claim 1 <= count <= key_frames.count_ones() by { track.finds_a_key(key_frames, frame, 1) }

  // Each shift is easy by itself, and all of them at once take a long search.
  claim if key_frames >> frame >> 1 != 0 { count < key_frames.count_ones() } by { cases frame }
}

// The offset `since` frames after one key, where the next is `gap` frames after it.
pub inline fn blend(before: Offset, after: Offset, since: Int, gap: Int) -> Offset {
  claim if before.is_finite() and after.is_finite() and 0 <= since < gap <= 2 * track.segment_size {
    result.is_finite()
  }

  geometry.offset_between(before, after, F64(since) / F64(gap))
}

pub fn OffsetTrack.write(self, edit out: List<u8>) {
  claim never panics
  claim (old out).is_prefix_of(out)

  for scale in @grid.scales {
    out.push(u8(scale.width))
    if scale.width < exact_width { out.put_le32(scale.low.bits()) }
    if 0 < scale.width < exact_width { out.put_le32(scale.high.bits()) }
  }

  out.put_le64(@key_frames)
  out.extend(@codes)
}

// Fails unless the input starts with a track for so many frames, whose keys are all finite.
pub fn OffsetTrack.read(edit input: Cursor, frame_count: Int) -> OffsetTrack {
  claim never panics

  x = read_scale(edit input)
  y = read_scale(edit input)
  z = read_scale(edit input)
  grid = Grid { scales: [x, y, z] }
  key_frames = input.le64()
  codes = input.bytes((key_frames.count_ones() * grid.key_bits()).ceil_div(8))
  from_parts(grid, key_frames, copy codes, frame_count) else fail Malformed {}
}

fn read_scale(edit input: Cursor) -> Scale {
  var scale = Scale { width: Width.of(input.u8()) else fail Malformed {} }
  if scale.width < exact_width { scale.low = F32.from_bits(input.le32()) }
  if 0 < scale.width < exact_width { scale.high = F32.from_bits(input.le32()) }
  scale
}
