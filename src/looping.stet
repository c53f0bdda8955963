// How a loop gets its seam, and how it's sampled there.

part of clip

// Gives the first frame and the last this one pose, and these offsets. Each list has a place for
// every joint, but a rotation or an offset that's constant stays as it is.
pub fn join_ends(edit clip: Clip, pose: [Rotation], offsets: [OffsetEnds]) {
  require clip.frame_count >= 2, pose.size == clip.skeleton.joints.size, offsets.size == pose.size

  joined = Seam {
    rotations: clip.moving_joints.map(joint => pose[joint]),
    offsets: List.filled_by(clip.slides.size, joint => {
      if clip.slides[joint] is some(:tracks(_)) { some(offsets[joint]) } else { none }
    }),
  }

  if not joined.fits(clip.moving_joints.size, clip.slides.size) {
    panic("a seam's offsets are finite")
  }

  clip.seam = joined
}

// Returns none unless this is a loop's first frame or its last.
inline fn Clip.seam_at(self, frame: Int) -> read Seam? {
  if frame == 0 or frame == @frame_count - 1 { @seam } else { none }
}

inline fn Clip.seam_offset(self, frame: Int, joint: Int) -> Offset? {
  ends = try (try @seam_at(frame)).offsets[joint]
  if frame == 0 { ends.first } else { ends.last }
}

// Blends a loop's first two frames, or its last two.
fn Clip.sample_beside(self, joined: Seam, frame: Int, fraction: F32, edit pose: [Rotation]) {
  @sample(if frame == 0 { 1 } else { frame }, edit pose)
  for index, joint in @moving_joints {
    pose[joint] = if frame == 0 {
      geometry.between(joined.rotations[index], pose[joint], fraction)
    } else {
      geometry.between(pose[joint], joined.rotations[index], fraction)
    }
  }
}
