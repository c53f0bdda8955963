// What a file's head holds, and why reading it gives back the joints and the frame count.

part of clip

// What every file has just after its version: the two counts, and the joints. Any slides and seam
// follow it, and then the segments. Nothing is proved about how those read back.
spec fn Clip.saved_head(self) -> [u8] {
  leb128.encoding(@frame_count) + leb128.encoding(@skeleton.joints.size) + @saved_joints_from(0)
}

spec fn Clip.saved_joints_from(self, index: Int) -> [u8] {
  decreases @skeleton.joints.size - index

  if not (0 <= index < @skeleton.joints.size) { return [] }
  saved_joint(@skeleton.joints[index])
    + saved_constant(@constant_of(index))
    + @saved_joints_from(index + 1)
}

spec fn saved_joint(joint: Joint) -> [u8] {
  opaque

  parent_code = if joint.parent is some(parent) { max(parent + 1, 0) } else { 0 }
  leb128.encoding(parent_code)
    + saved_number(joint.offset.x)
    + saved_number(joint.offset.y)
    + saved_number(joint.offset.z)
}

spec fn saved_constant(constant: Rotation?) -> [u8] {
  opaque

  some(rotation) = constant else return [0]
  [x, y, z, w] = rotation.parts
  [1] + saved_number(x) + saved_number(y) + saved_number(z) + saved_number(w)
}

spec fn saved_number(number: F32) -> [u8] {
  bits = number.bits()
  [u8.wrap(bits), u8.wrap(bits >> 8), u8.wrap(bits >> 16), u8.wrap(bits >> 24)]
}

spec fn Clip.is_saved_as(self, bytes: [u8]) -> Bool {
  bytes.size >= magic.size + 1 + checksum_size
    and @saved_head().is_prefix_of(bytes[magic.size + 1..bytes.size - checksum_size])
}

spec fn Clip.has_shape_of(self, other: Clip) -> Bool {
  identical(@skeleton.joints, other.skeleton.joints) and @frame_count == other.frame_count
}

proof fn count_reads_back(bytes: [u8], count: Int, after: [u8]) {
  require 0 <= count <= 1 << 63, (leb128.encoding(count) + after).is_prefix_of(bytes)

  claim leb128.first(bytes) == count and leb128.end(bytes, 0) == leb128.encoding(count).size
  claim after.is_prefix_of(bytes[leb128.encoding(count).size..])
}
