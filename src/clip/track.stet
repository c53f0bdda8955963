// One joint's rotations over one segment of a clip, and the bytes that store them.
//
// The first byte says what kind of track it is. Numbers are little-endian.
//
//   held    254, and then one rotation as four F32s
//   exact   255, and then such a rotation for each frame
//   keyed   1 byte    the precision, from 0 to 42, which gives the size of a step
//           3 bytes   four widths of 6 bits, each from 0 to 24, for x, y, z and w
//           8 bytes   four i16 bases, in units of 2^-13
//           8 bytes   a bit for each frame that has a key, which the first and the last always do
//           the rest  each key's four codes, in those widths, lowest bit first, padded to a byte
//
// A part of a key is `base + code * step`. The frames between two keys are blended from them, and
// then scaled to a length of 1. So a key can have any length, and the writer uses that to give one
// of the four parts the same value in every key, which then takes no bits.

import extra/space
import ../geometry { Rotation }

// A segment has as many frames as a word has bits, so one word says which of them have keys.
pub const segment_size = 64

// Reading loads whole words, so a track has to be followed by this many bytes of any kind.
const padding_size = 16

pub const max_precision = 42
pub const base_unit: F32 = 1.0 / 8192.0
const max_width = 24

// The reader finds no key after the last one, and so gives that one this weight.
pub const last_key_weight: F32 = 65.0

const held_tag = 254
const exact_tag = 255
pub const rotation_size = 16
pub const keyed_header_size = 20
pub const max_size = 1 + segment_size * rotation_size

pub type Frame = Int where 0 <= it < segment_size
pub type Precision = Int where 0 <= it <= max_precision
pub type Width = Int where 0 <= it <= max_width

// The values that a track's keys can have.
pub data Grid { precision: Precision, bases: [i16; 4], widths: [Width; 4] }

// `key_frames` has a bit for each frame that has a key, and `codes` has those keys in order.
pub data Keys { grid: Grid, key_frames: u64, codes: List<[i32; 4]> }

pub type Track = held(Rotation) | exact(List<Rotation>) | keyed(Keys)

// The steps are 1, 3/4, 1/2, 3/8 and so on, down to 2^-21. Two precisions make one bit.
pub inline fn step_at(precision: Precision) -> F32 {
  F32.from_bits(u32((127 << 23) - (precision << 22)))
}

pub inline fn key_part(base: i16, code: F32, step: F32) -> F32 {
  F32(base) * base_unit + code * step
}

// Blends a part of two keys, for a frame that's `since` frames after one and `until` before the
// other. There's no division, because the result is going to be scaled.
pub inline fn blend(before: F32, after: F32, since: F32, until: F32) -> F32 {
  before * until + after * since
}

pub inline fn Keys.parts(self, index: Int) -> [F32; 4] {
  step = step_at(@grid.precision)
  geometry.by_part(part => key_part(@grid.bases[part], F32(@codes[index][part]), step))
}

pub fn Grid.key_bits(self) -> Int { @widths.sum() }

pub fn keyed_size(key_count: Int, key_bits: Int) -> Int {
  keyed_header_size + (key_count * key_bits + 7) / 8
}

pub fn exact_size(frame_count: Int) -> Int { 1 + frame_count * rotation_size }

pub fn Track.write(self, edit out: List<u8>) {
  match self {
    :held(rotation) => {
      out.push(held_tag)
      write_rotation(rotation, edit out)
    }
    :exact(rotations) => {
      out.push(exact_tag)
      for rotation in rotations { write_rotation(rotation, edit out) }
    }
    :keyed(keys) => keys.write(edit out)
  }
}

pub fn write_rotation(rotation: Rotation, edit out: List<u8>) {
  for part in rotation.parts { out.put_le32(part.bits()) }
}

simd fn Keys.write(self, edit out: List<u8>) {
  start = out.size
  size = keyed_size(@codes.size, @grid.key_bits())
  out.grow_by(size + 8, 0)
  edit bytes = out[start..]
  [x, y, z, w] = @grid.widths
  bytes.store_le32(0, u32(@grid.precision | (x << 8) | (y << 14) | (z << 20) | (w << 26)))
  for part, base in @grid.bases { bytes.store_le16(4 + 2 * part, u16.wrap(base)) }
  bytes.store_le64(12, @key_frames)

  // Each store takes two codes, and the bits before them that didn't fill a byte.
  var bit = 8 * keyed_header_size, pending = u64(0)
  for key in @codes {
    for first in [0, 2] {
      width = @grid.widths[first]
      pending |= (u64(key[first]) | (u64(key[first + 1]) << width)) << (bit & 7)
      bytes.store_le64(bit >> 3, pending)
      pair_width = width + @grid.widths[first + 1]
      pending >>= ((bit & 7) + pair_width) & 56
      bit += pair_width
    }
  }

  out.truncate(start + size)
}

// Whether the bytes start with a whole track for so many frames, and then have `spare` more.
pub spec fn starts_with_track(bytes: [u8], frame_count: Int, spare: Int) -> Bool {
  if bytes.size == 0 { return false }
  if bytes[0] == held_tag { return 1 + rotation_size + spare <= bytes.size }
  if bytes[0] == exact_tag { return 1 + frame_count * rotation_size + spare <= bytes.size }

  bytes.size >= keyed_header_size
    and bytes[0] <= max_precision
    and keys_fit(bytes.load_le32(0), bytes.load_le64(12), bytes.size - keyed_header_size - spare)
}

// Whether the first frame has a key, and all the keys take at most `room` bytes.
pub spec fn keys_fit(shape: u32, key_frames: u64, room: Int) -> Bool {
  [x, y, z, w] = widths_in(shape)
  max(max(x, y), max(z, w)) <= max_width
    and key_frames & 1 == 1
    and key_frames.count_ones() * (x + y + z + w) <= 8 * room
}

pub spec fn can_read(bytes: [u8], frame: Int) -> Bool {
  starts_with_track(bytes, frame + 1, padding_size)
}

pub proof fn stays_a_track(bytes: [u8], longer: [u8], frame_count: Int, spare: Size) {
  require starts_with_track(bytes, frame_count, 0), bytes.is_prefix_of(longer)
  require bytes.size + spare <= longer.size

  claim starts_with_track(longer, frame_count, spare)
}

// There's a key at or before any frame, and its bits are among the track's.
pub proof fn finds_a_key(key_frames: u64, frame: Frame, key_bits: Size) {
  spec count = (key_frames <<% (63 - frame)).count_ones()
  claim if key_frames & 1 == 1 { count >= 1 }
  claim count * key_bits <= key_frames.count_ones() * key_bits

  // Each shift is easy by itself, and all of them at once take a long search.
  prove count <= key_frames.count_ones() by { cases frame }
}

// Returns the rotation at one frame of the track at the start of `bytes`, which came from `write`
// or passed `checked_size`, and is followed by padding. It reads at most two keys.
pub inline fn rotation_at(bytes: [u8], frame: Frame) -> Rotation {
  if unkeyed_rotation_at(bytes, frame) is some(rotation) { return rotation }

  header = bytes[..keyed_header_size]
  widths = widths_in(header.load_le32(0))
  key_bits = widths[0] + widths[1] + widths[2] + widths[3]
  key_frames = header.load_le64(12)

  // The last frame has no key after it. Whatever is read in its place has no weight in the blend.
  up_to_frame = key_frames <<% (63 - frame)
  since = F32(up_to_frame.leading_zeros())
  until = F32((key_frames >> frame >> 1).trailing_zeros() + 1)
  proof finds_a_key(key_frames, frame, key_bits)
  first_bit = (up_to_frame.count_ones() - 1) * key_bits
  keys = bytes[keyed_header_size..]
  before = read_codes(keys, first_bit, widths)
  after = read_codes(keys, first_bit + key_bits, widths)

  step = step_at(header[0])
  var parts = [F32(0); 4]
  for part in 0..4 {
    base = i16.wrap(header.load_le16(4 + 2 * part))
    parts[part] = blend(
      key_part(base, F32(before[part]), step),
      key_part(base, F32(after[part]), step),
      since,
      until,
    )
  }

  geometry.scale_to_unit(parts)
}

// Like `rotation_at`, but returns none for a keyed track.
pub inline fn unkeyed_rotation_at(bytes: [u8], frame: Frame) -> Rotation? {
  tag = bytes[0]
  if tag < held_tag { return none }
  read_rotation(bytes, 1 + Int(tag == exact_tag) * frame * rotation_size)
}

// Returns what sampling this track would give at each frame.
pub simd fn Track.rotations(self, frame_count: Int) -> List<Rotation> {
  var bytes = List<u8>()
  @write(edit bytes)
  bytes.grow_by(padding_size, 0)
  List.filled_by(frame_count, frame => rotation_at(bytes, frame))
}

// Returns the size of the track at the start of some bytes from outside, or none if it isn't one
// that `rotation_at` could use at every frame.
pub fn checked_size(bytes: [u8], frame_count: Int) -> Size? {
  require 1 <= frame_count <= segment_size

  claim if result is some(size) { 0 < size <= min(bytes.size, max_size) }
  claim if result is some(size) { starts_with_track(bytes[..size], frame_count, 0) }

  tag = try bytes.first()
  if tag == held_tag or tag == exact_tag {
    count = if tag == held_tag { 1 } else { frame_count }
    for index in 0..count { _ = try checked_rotation(bytes, 1 + index * rotation_size) }
    return Size.of(exact_size(count))
  }

  header = try bytes.slice(0, keyed_header_size)
  widths = widths_in(header.load_le32(0))
  key_frames = header.load_le64(12)
  if tag > max_precision or widths.any(width => width > max_width) { return none }
  if key_frames & 1 == 0 or key_frames.bit_width() != frame_count { return none }
  size = keyed_size(key_frames.count_ones(), widths[0] + widths[1] + widths[2] + widths[3])
  if size <= bytes.size { size } else { none }
}

// Whether the header alone shows that a checked track has no length of 0.
pub inline fn stays_off_zero(bytes: [u8]) -> Bool {
  bytes[0] >= held_tag or has_a_positive_base(part => bytes.load_le16(4 + 2 * part))
}

// Codes only add to a base, so such a part is positive in every key, and in every blend.
pub inline fn has_a_positive_base(base_of: fn(Int) -> u16) -> Bool {
  [x, y, z, w] = geometry.by_part(part => i16.wrap(base_of(part)))
  max(max(x, y), max(z, w)) > 0
}

pub fn checked_rotation(bytes: [u8], at: Size) -> Rotation? {
  rotation = read_rotation(try bytes.slice(at, at + rotation_size), 0)
  if geometry.to_unit(rotation) == rotation { rotation } else { none }
}

inline fn read_rotation(bytes: [u8], at: Int) -> Rotation {
  stored = bytes[at..at + rotation_size]
  space.Quat { parts: geometry.by_part(part => F32.from_bits(stored.load_le32(4 * part))) }
}

// A keyed track's shape is its first four bytes.
pub inline fn widths_in(shape: u32) -> [Int; 4] {
  word = Int(shape)
  [(word >> 8) & 63, (word >> 14) & 63, (word >> 20) & 63, word >> 26]
}

// One load gives at least 57 bits, which is enough for two codes.
inline fn read_codes(keys: [u8], first_bit: Int, widths: [Int; 4]) -> [i32; 4] {
  xy = bits_from(keys, first_bit)
  zw = bits_from(keys, first_bit + widths[0] + widths[1])
  [
    lowest(xy, widths[0]),
    lowest(xy >> widths[0], widths[1]),
    lowest(zw, widths[2]),
    lowest(zw >> widths[2], widths[3]),
  ]
}

inline fn bits_from(bytes: [u8], first_bit: Int) -> u64 {
  bytes.load_le64(first_bit >> 3) >> (first_bit & 7)
}

inline fn lowest(word: u64, width: Int) -> i32 { i32.wrap(word & ((u64(1) << width) - 1)) }
