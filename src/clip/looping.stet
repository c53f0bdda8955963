// How a loop gets its seam, and how it's sampled there.

part of clip

// Gives the first frame and the last this one pose, and these offsets. Each list has a place for
// every joint, but a rotation or an offset that's constant stays as it is.
pub fn join_ends(edit clip: Clip, pose: [Rotation], offsets: [OffsetEnds]) {
  require clip.frame_count >= 2, pose.size == clip.skeleton.joints.size, offsets.size == pose.size

  spec last = (old clip).frame_count - 1
  claim identical(clip.skeleton, (old clip).skeleton) and clip.frame_count == (old clip).frame_count
  claim identical(clip.pose_at(0), clip.pose_at(last))
  claim every joint, given in offsets {
    kept = OffsetEnds { first: clip.offset(0, joint), last: clip.offset(last, joint) }
    identical(kept, given) or identical(kept.first, kept.last)
  }

  joined = Seam {
    rotations: clip.moving_joints.map(joint => pose[joint]),
    offsets: List.filled_by(clip.slides.size, joint => {
      if clip.slides[joint] is some(:tracks(_)) { some(offsets[joint]) } else { none }
    }),
  }

  if not joined.fits(clip.moving_joints.size, clip.slides.size) {
    panic("a seam's offsets are finite")
  }

  clip.seam = joined
}

// Returns none unless this is a loop's first frame or its last.
inline fn Clip.seam_at(self, frame: Int) -> read Seam? {
  if frame == 0 or frame == @frame_count - 1 { @seam } else { none }
}

inline fn Clip.seam_offset(self, frame: Int, joint: Int) -> Offset? {
  proved require 0 <= joint < @slides.size

  claim never panics
  claim if result is some(offset) { offset.is_finite() }

  ends = try (try @seam_at(frame)).offsets[joint]
  if frame == 0 { ends.first } else { ends.last }
}

fn Clip.put_seam(self, joined: Seam, edit pose: [Rotation]) {
  proved require pose.size == @skeleton.joints.size and joined.rotations.size == @moving_joints.size

  claim never panics
  claim every index, joint in @moving_joints { identical(pose[joint], joined.rotations[index]) }
  claim every other in 0..pose.size {
    @moving_joints.has(other) or identical(pose[other], (old pose)[other])
  }

  for index, joint in @moving_joints { pose[joint] = joined.rotations[index] }
}

// Blends a loop's first two frames, or its last two.
fn Clip.sample_beside(self, joined: Seam, frame: Int, fraction: F32, edit pose: [Rotation]) {
  proved require 0 <= frame < @frame_count - 1 and pose.size == @skeleton.joints.size
  proved require joined.rotations.size == @moving_joints.size

  claim never panics

  @sample(if frame == 0 { 1 } else { frame }, edit pose)
  for index, joint in @moving_joints {
    pose[joint] = if frame == 0 {
      geometry.between(joined.rotations[index], pose[joint], fraction)
    } else {
      geometry.between(pose[joint], joined.rotations[index], fraction)
    }
  }
}
