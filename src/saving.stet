// A clip as bytes. Counts are LEB128, and other numbers are little-endian.
//
//   4 bytes     "CLIP"
//   1 byte      the format's version, which is 1
//   two counts  the frames, and the joints
//   each joint  a count that's its parent plus 1, or 0 for a root
//               its offset, as three F32s
//               0 if it moves, or else 1 and its one rotation, as four F32s
//   segments    for every 64 frames or what's left, a track for each joint that moves (track.stet)
//   4 bytes     the CRC-32 of everything before it

part of clip

const magic = "CLIP"
const version = 1
const checksum_size = 4

// `malformed` is for bytes that have the right checksum, but that no writer of this format made.
pub type Damaged = not_a_clip | unknown_version(u8) | bad_checksum | malformed

pub Damaged is Shown {
  fn text(self) -> Text {
    match self {
      :not_a_clip => "the data isn't a clip"
      :unknown_version(number) => "the clip has version {number} of the format, and not {version}"
      :bad_checksum => "the clip is damaged or incomplete"
      :malformed => "the clip doesn't follow the format"
    }
  }
}

pub fn Clip.to_bytes(self) -> List<u8> {
  var out = copy magic.bytes
  out.push(version)
  leb128.put(edit out, u64(@frame_count))
  leb128.put(edit out, u64(@skeleton.joints.size))

  var constants = @constants[..]
  for index, joint in @skeleton.joints {
    leb128.put(edit out, if joint.parent is some(parent) { u64(parent + 1) } else { 0 })
    for part in [joint.offset.x, joint.offset.y, joint.offset.z] { out.put_le32(part.bits()) }
    if constants.first() is some(constant) and constant.joint == index {
      out.push(1)
      track.write_rotation(constant.rotation, edit out)
      constants = constants[1..]
    } else {
      out.push(0)
    }
  }

  out.reserve_exact(@tracks.saved_size + checksum_size)
  @tracks.write(edit out)
  out.put_le32(crc.crc32(0, out))
  out
}

// Checks each track's header, so that sampling needn't, but leaves the keys packed.
pub fn Clip.from_bytes(bytes: [u8]) -> Clip fails Damaged {
  claim never panics

  after_magic = bytes.strip_prefix(magic) else fail :not_a_clip
  if after_magic.size < 1 + checksum_size { fail :bad_checksum }
  if after_magic[0] != version { fail :unknown_version(after_magic[0]) }
  end = bytes.size - checksum_size
  if crc.crc32(0, bytes[..end]) != bytes.load_le32(end) { fail :bad_checksum }

  read_clip(bytes[magic.size + 1..end]) catch _ { fail :malformed }
}

fn read_clip(bytes: [u8]) -> Clip {
  var input = cursor.new(bytes)
  frame_count = input.varint_size()
  joint_count = input.varint_size()

  // The lists only grow as bytes are read, so a false count can't fill the memory.
  var joints = List<Joint>(), constants = List<Rotation?>()
  for _ in 0..joint_count {
    joints.push(read_joint(edit input))
    constants.push(read_constant(edit input))
  }

  clip =
    from_parts(Skeleton.new(joints), frame_count, constants, input.rest) else fail Damaged.malformed
  if not clip.tracks.has_only_rotations() { fail Damaged.malformed }
  clip
}

fn read_joint(edit input: Cursor) -> Joint {
  parent_code = input.varint_size()
  x = F32.from_bits(input.le32())
  y = F32.from_bits(input.le32())
  z = F32.from_bits(input.le32())
  Joint {
    parent: if parent_code > 0 { parent_code - 1 } else { none },
    offset: vectors.vec3(x, y, z),
  }
}

fn read_constant(edit input: Cursor) -> Rotation? {
  match input.u8() {
    0 => none
    1 => some(
      track.checked_rotation(input.bytes(track.rotation_size), 0) else fail Damaged.malformed
    )
    else => fail Damaged.malformed
  }
}
