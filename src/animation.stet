// An animation as it was made, with every joint's rotation at every frame.

import ./geometry { Rotation }
import ./problem { JointAtFrame, Problem }
import ./skeleton { Skeleton }

pub type Animation {
  pub readonly skeleton: Skeleton,
  pub readonly frame_count: Size,
  pub readonly rotations: List<Rotation>,
}

// `rotations` has each joint's rotation in its parent's space for frame 0, then for frame 1, and so
// on. Any that doesn't have a length of 1 is scaled to it.
pub fn Animation.new(take skeleton: Skeleton, take rotations: List<Rotation>) -> Animation
    fails Problem {
  claim if succeeds { identical(result.skeleton, old skeleton) }
  claim if succeeds {
    result.frame_count * result.skeleton.joints.size == (old rotations).size
  }

  joint_count = skeleton.joints.size
  if rotations.size % joint_count != 0 { fail :partial_frame }
  for at in 0..rotations.size {
    rotations[at] = geometry.to_unit(rotations[at])
      else fail :not_a_rotation(JointAtFrame { joint: at % joint_count, frame: at / joint_count })
  }

  Animation { skeleton, frame_count: rotations.size / joint_count, rotations }
}

// Returns each joint's rotation at one frame.
pub fn Animation.pose(self, frame: Int) -> [Rotation] {
  require 0 <= frame < @frame_count

  @rotations.chunk(frame, @skeleton.joints.size)
}
