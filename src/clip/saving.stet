// A clip as bytes. Counts are LEB128, and other numbers are little-endian.
//
//   4 bytes     "CLIP"
//   1 byte      the format's version, which is 4 for a loop, or else 2 if any joint slides, or else 1
//   two counts  the frames, and the joints
//   each joint  a count that's its parent plus 1, or 0 for a root
//               its offset, as three F32s
//               0 if it moves, or else 1 and its one rotation, as four F32s
//   version 2   a count of the joints that slide, and then for each of them, in order,
//               a count that's the joint, and its offsets (stored_offsets.stet)
//   version 4   the same, where the count may be 0, and then the seam (stored_seam.stet)
//   segments    for every 64 frames or what's left, a track for each joint that moves (track.stet)
//   4 bytes     the CRC-32 of everything before it

part of clip

const magic = "CLIP"
const fixed_version = 1
const sliding_version = 2

// There's no 3, so that one flipped bit can't turn a version into another.
const loop_version = 4

const checksum_size = 4

// `malformed` is for bytes that have the right checksum, but that no writer of this format made.
pub type Damaged = not_a_clip | unknown_version(u8) | bad_checksum | malformed

pub Damaged is Shown {
  fn text(self) -> Text {
    match self {
      :not_a_clip => "the data isn't a clip"
      :unknown_version(number) => "the clip has version {number} of the format, "
        + "and not {fixed_version}, {sliding_version} or {loop_version}"
      :bad_checksum => "the clip is damaged or incomplete"
      :malformed => "the clip doesn't follow the format"
    }
  }
}

pub proof fn saving_keeps_the_tree_and_frames(clip: Clip) {
  claim if Clip.from_bytes(clip.to_bytes()) returns loaded {
    identical(loaded.skeleton.joints, clip.skeleton.joints)
      and loaded.frame_count == clip.frame_count
  }
}

pub fn Clip.to_bytes(self) -> List<u8> {
  claim never panics
  claim @is_saved_as(result)

  var out = copy magic.bytes
  out.push(@version())
  leb128.put(edit out, u64(@frame_count))
  leb128.put(edit out, u64(@skeleton.joints.size))

  spec start = out
  var next = 0
  for index, joint in @skeleton.joints {
    invariant out + @saved_joints_from(index) == start + @saved_joints_from(0)
    invariant 0 <= next <= @constants.size
    invariant every at, constant in @constants { (at < next) == (constant.joint < index) }

    is_constant = next < @constants.size and @constants[next].joint == index
    constant: Rotation? = if is_constant { @constants[next].rotation } else { none }
    prove identical(constant, @constant_of(index))
    write_joint(joint, edit out)
    write_constant(constant, edit out)
    next += Int(is_constant)
  }

  prove out[magic.size + 1..] == @saved_head()
  if @version() != fixed_version { write_slides(@slides, edit out) }
  if @seam is some(own) { own.write(edit out) }
  out.reserve_exact(@tracks.saved_size + checksum_size)
  @tracks.write(edit out)
  out.put_le32(crc.crc32(0, out))
  out
}

fn Clip.version(self) -> u8 {
  if @seam is not none { return loop_version }
  if @slides.is_empty() { fixed_version } else { sliding_version }
}

fn write_joint(joint: Joint, edit out: List<u8>) {
  claim out == old out + saved_joint(joint)

  leb128.put(edit out, if joint.parent is some(parent) { u64(parent + 1) } else { 0 })
  write_offset(joint.offset, edit out)
}

fn write_constant(constant: Rotation?, edit out: List<u8>) {
  claim out == old out + saved_constant(constant)

  out.push(if constant is none { 0 } else { 1 })
  if constant is some(rotation) { track.write_rotation(rotation, edit out) }
}

fn write_slides(slides: [StoredOffsets?], edit out: List<u8>) {
  claim (old out).is_prefix_of(out)

  leb128.put(edit out, u64(slides.count(stored => stored is not none)))
  for joint, stored in slides {
    if stored is some(own) {
      leb128.put(edit out, u64(joint))
      own.write(edit out)
    }
  }
}

// Checks each track, so that sampling needn't, but leaves the keys packed.
pub fn Clip.from_bytes(bytes: [u8]) -> Clip fails Damaged {
  claim never panics
  claim every saved: Clip {
    if succeeds and saved.is_saved_as(bytes) { result.has_shape_of(saved) }
  }

  after_magic = bytes.strip_prefix(magic) else fail :not_a_clip
  if after_magic.size < 1 + checksum_size { fail :bad_checksum }
  version = after_magic[0]
  if not [fixed_version, sliding_version, loop_version].has(version) {
    fail :unknown_version(version)
  }

  end = bytes.size - checksum_size
  if crc.crc32(0, bytes[..end]) != bytes.load_le32(end) { fail :bad_checksum }

  read_clip(bytes[magic.size + 1..end], version) catch _ { fail :malformed }
}

fn read_clip(bytes: [u8], version: u8) -> Clip {
  claim every saved: Clip {
    if succeeds and saved.saved_head().is_prefix_of(bytes) { result.has_shape_of(saved) }
  }

  var input = cursor.new(bytes)
  frame_count = input.varint_size()
  joint_count = input.varint_size()
  prove every saved: Clip {
    if saved.saved_head().is_prefix_of(bytes) {
      frame_count == saved.frame_count
        and joint_count == saved.skeleton.joints.size
        and saved.saved_joints_from(0).is_prefix_of(input.rest)
    }
  } by {
    count_reads_back(
      bytes,
      saved.frame_count,
      leb128.encoding(saved.skeleton.joints.size) + saved.saved_joints_from(0),
    )
    count_reads_back(
      bytes[leb128.end(bytes, 0)..],
      saved.skeleton.joints.size,
      saved.saved_joints_from(0),
    )
  }

  // The lists only grow as bytes are read, so a false count can't fill the memory.
  var joints = List<Joint>(), constants = List<Rotation?>()
  for index in 0..joint_count {
    invariant joints.size == index and constants.size == index
    invariant every saved: Clip {
      if saved.saved_head().is_prefix_of(bytes) {
        identical(joints, saved.skeleton.joints[..index])
          and saved.saved_joints_from(index).is_prefix_of(input.rest)
      }
    }

    spec at_joint = input.rest
    joint = read_joint(edit input)
    spec at_constant = input.rest
    constants.push(read_constant(edit input))
    joints.push(joint)
    prove every saved: Clip {
      if saved.saved_head().is_prefix_of(bytes) {
        identical(joint, saved.skeleton.joints[index])
          and saved.saved_joints_from(index + 1).is_prefix_of(input.rest)
      }
    } by {
      spec (own, constant) = (saved.skeleton.joints[index], saved.constant_of(index))
      prove (
        saved_joint(own) + saved_constant(constant) + saved.saved_joints_from(index + 1)
      ).is_prefix_of(at_joint)
      prove saved_joint(own).is_prefix_of(at_joint)
      prove saved.skeleton.order.has(index)
      prove identical(joint, own) and at_constant == at_joint[saved_joint(own).size..]
      prove saved_constant(constant).is_prefix_of(at_constant)
    }
  }

  slides: List<StoredOffsets?> = if version != fixed_version {
    read_slides(edit input, joints.size, frame_count)
  } else {
    []
  }

  joined: Seam? = if version == loop_version {
    Seam.read(edit input, constants.count(constant => constant is none), slides)
  } else {
    none
  }

  clip = from_parts(Skeleton.new(joints), frame_count, constants, input.rest, slides, joined)
    else fail Malformed {}
  if clip.version() != version or not clip.tracks.has_only_rotations() { fail Malformed {} }
  clip
}

fn read_joint(edit input: Cursor) -> Joint {
  claim every saved: Joint {
    if succeeds and (saved.parent else 0) >= 0 and saved_joint(saved).is_prefix_of(old input.rest) {
      identical(result, saved) and input.rest == (old input.rest)[saved_joint(saved).size..]
    }
  }

  parent_code = input.varint_size()
  offset = read_offset(edit input)
  Joint { parent: if parent_code > 0 { parent_code - 1 } else { none }, offset }
}

fn read_constant(edit input: Cursor) -> Rotation? {
  claim every saved: Rotation? {
    if succeeds and saved_constant(saved).is_prefix_of(old input.rest) {
      input.rest == (old input.rest)[saved_constant(saved).size..]
    }
  }

  match input.u8() {
    0 => none
    1 => some(track.checked_rotation(input.bytes(track.rotation_size), 0) else fail Malformed {})
    else => fail Malformed {}
  }
}

fn read_slides(edit input: Cursor, joint_count: Size, frame_count: Size) -> List<StoredOffsets?> {
  count = input.varint_size()
  var slides = List<StoredOffsets?>()
  for _ in 0..count {
    joint = input.varint_size()
    if not (slides.size <= joint < joint_count) { fail Malformed {} }
    slides.grow_to(joint, none)
    slides.push(StoredOffsets.read(edit input, frame_count))
  }

  slides
}
