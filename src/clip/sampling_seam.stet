// How a loop is sampled at its seam, and beside it.

part of clip

// Returns none unless this is a loop's first frame or its last.
inline fn Clip.seam_at(self, frame: Int) -> read Seam? {
  if frame == 0 or frame == @frame_count - 1 { @seam } else { none }
}

inline fn Clip.seam_offset(self, frame: Int, joint: Int) -> Offset? {
  proved require 0 <= joint < @slides.size

  claim never panics
  claim if result is some(offset) { offset.is_finite() }

  ends = try (try @seam_at(frame)).offsets[joint]
  if frame == 0 { ends.first } else { ends.last }
}

fn Clip.put_seam(self, joined: Seam, edit pose: [Rotation]) {
  proved require pose.size == @skeleton.joints.size and joined.rotations.size == @moving_joints.size

  claim never panics
  claim every index, joint in @moving_joints { identical(pose[joint], joined.rotations[index]) }
  claim every other in 0..pose.size {
    @moving_joints.has(other) or identical(pose[other], (old pose)[other])
  }

  for index, joint in @moving_joints { pose[joint] = joined.rotations[index] }
}

// Blends a loop's first two frames, or its last two.
fn Clip.sample_beside(self, joined: Seam, frame: Int, fraction: F32, edit pose: [Rotation]) {
  proved require 0 <= frame < @frame_count - 1 and pose.size == @skeleton.joints.size
  proved require joined.rotations.size == @moving_joints.size

  claim never panics

  @sample(if frame == 0 { 1 } else { frame }, edit pose)
  for index, joint in @moving_joints {
    pose[joint] = if frame == 0 {
      geometry.between(joined.rotations[index], pose[joint], fraction)
    } else {
      geometry.between(pose[joint], joined.rotations[index], fraction)
    }
  }
}
