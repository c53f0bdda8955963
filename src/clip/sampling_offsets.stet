// How a clip's offsets are sampled.

part of clip

// The joints that the clip stores offsets for, in order.
pub fn Clip.sliding_joints(self) -> List<Int> {
  claim never panics
  claim every joint in 0..@skeleton.joints.size { result.has(joint) == @is_sliding(joint) }

  var joints = List<Int>()
  for joint, stored in @slides {
    if stored is not none { joints.push(joint) }
  }

  joints
}

pub inline fn Clip.is_sliding(self, joint: Int) -> Bool {
  0 <= joint < @slides.size and @slides[joint] is not none
}

// One joint's offset at one frame, which is its fixed one unless it slides.
pub fn Clip.offset(self, frame: Int, joint: Int) -> Offset {
  require 0 <= frame < @frame_count, 0 <= joint < @skeleton.joints.size

  claim never panics
  claim result.is_finite()
  claim @is_sliding(joint) or identical(result, @skeleton.joints[joint].offset)

  if joint < @slides.size and @slides[joint] is some(stored) {
    return @seam_offset(frame, joint) else stored.at(frame)
  }

  @skeleton.joints[joint].offset
}

// The offsets at a frame, which depend on nothing but the clip and the frame.
pub spec fn Clip.offsets_at(self, frame: Int) -> [Offset] {
  opaque

  require 0 <= frame < @frame_count

  claim result.size == @skeleton.joints.size
  claim every joint, offset in result { identical(offset, @offset(frame, joint)) }

  range_list(0, @skeleton.joints.size).map(joint => @offset(frame, joint))
}

// Writes each joint's offset at one frame into `offsets`, which has a place for each joint. It
// takes the same few steps for each joint, however long the clip is.
pub fn Clip.sample_offsets(self, frame: Int, edit offsets: [Offset]) {
  require 0 <= frame < @frame_count, offsets.size == @skeleton.joints.size

  claim never allocates
  claim never panics
  claim identical(offsets, @offsets_at(frame))
  claim offsets.all(offset => offset.is_finite())

  for joint in 0..offsets.size { offsets[joint] = @offset(frame, joint) }
}

// Like `sample_offsets`, for playing at any speed. At 2.25 each offset is a quarter of the way from
// frame 2's to frame 3's, and at a whole frame it's just that frame's.
pub fn Clip.sample_offsets_between(self, time: F64, edit offsets: [Offset]) {
  require 0.0 <= time <= F64(@frame_count - 1), offsets.size == @skeleton.joints.size

  claim never allocates
  claim never panics
  claim offsets.all(offset => offset.is_finite())
  claim every whole in 0..@frame_count {
    if time == F64(whole) { identical(offsets, @offsets_at(whole)) }
  }

  frame = time.floor().to_int() else panic("the time is within the clip")
  prove 0 <= frame < @frame_count
  prove F64(frame) <= time
  prove every whole in 0..@frame_count {
    if time == F64(whole) { whole == frame }
  } by {
    prove F64(whole).floor() == F64(whole)
    prove time.floor() == F64(whole)
  }

  @sample_offsets(frame, edit offsets)
  if time == F64(frame) { return }

  fraction = time - time.floor()
  prove 0.0 <= fraction <= 1.0
  for joint, stored in @slides {
    if stored is some(own) {
      next = @seam_offset(frame + 1, joint) else own.at(frame + 1)
      offsets[joint] = geometry.offset_between(offsets[joint], next, fraction)
    }
  }
}

// Like `sample_offsets`, but returns a new list.
pub fn Clip.offsets(self, frame: Int) -> List<Offset> {
  require 0 <= frame < @frame_count

  claim never panics
  claim identical(result, @offsets_at(frame))

  List.filled_by(@skeleton.joints.size, joint => @offset(frame, joint))
}
