// An animation as it was made, with every joint's rotation at every frame.

import ./geometry { Rotation }
import ./problem { JointAtFrame, Problem }
import ./rows { lanes }
import ./skeleton { Skeleton }

pub type Animation {
  pub readonly skeleton: Skeleton,
  pub readonly frame_count: Size,
  pub readonly rotations: List<Rotation>,
}
  claim @rotations.size == @frame_count * @skeleton.joints.size

// `rotations` has each joint's rotation in its parent's space for frame 0, then for frame 1, and so
// on. Any that doesn't have a length of 1 is scaled to it.
pub fn Animation.new(take skeleton: Skeleton, take rotations: List<Rotation>) -> Animation
    fails Problem {
  claim if succeeds { identical(result.skeleton, old skeleton) }
  claim if succeeds {
    result.frame_count * result.skeleton.joints.size == (old rotations).size
  }

  claim if succeeds { are_kept(result.rotations, old rotations) }
  claim if (old rotations).size % (old skeleton).joints.size == 0 and can_scale(old rotations) {
    succeeds
  }

  joint_count = skeleton.joints.size
  if rotations.size % joint_count != 0 { fail :partial_frame }
  if scale_all(edit rotations) is some(at) {
    fail :not_a_rotation(JointAtFrame { joint: at % joint_count, frame: at / joint_count })
  }

  Animation { skeleton, frame_count: rotations.size / joint_count, rotations }
}

spec fn can_scale(rotations: [Rotation]) -> Bool {
  every rotation in rotations { geometry.to_unit(rotation) is not none }
}

// Each rotation is where it was given, and at most has been scaled.
spec fn are_kept(kept: [Rotation], given: [Rotation]) -> Bool {
  kept.size == given.size and every at, rotation in kept {
    identical(rotation, given[at]) or identical(some(rotation), geometry.to_unit(given[at]))
  }
}

// Scales each rotation to a length of 1, or returns the position of the first that can't be.
simd fn scale_all(edit rotations: [Rotation]) -> Size? {
  claim are_kept(rotations, old rotations)
  claim if can_scale(old rotations) { result is none }

  for first in 0..rotations.size by lanes {
    invariant every later in first..rotations.size {
      identical(rotations[later], (old rotations)[later])
    }

    end = min(first + lanes, rotations.size)
    if end - first == lanes and are_plainly_units(rotations[first..end]) { continue }
    for at in first..end {
      rotations[at] = geometry.to_unit(rotations[at]) else return at
    }
  }

  none
}

// Even with an F32's rounding, `to_unit` wouldn't change any of these.
inline fn are_plainly_units(rotations: [Rotation]) -> Bool {
  require rotations.size == lanes

  [x, y, z, w] = rows.quats_by_lane(k => rotations[k])
  squares = rows.by_lane(k => (x[k] * x[k] + y[k] * y[k]) + (z[k] * z[k] + w[k] * w[k]))
  rows.lanes_where(k => (squares[k] - 1.0).abs() <= 7e-7).count_ones() == lanes
}

// Returns each joint's rotation at one frame.
pub fn Animation.pose(self, frame: Int) -> [Rotation] {
  require 0 <= frame < @frame_count

  claim never panics
  claim identical(result, @pose_at(frame))

  @rotations.chunk(frame, @skeleton.joints.size)
}

pub spec fn Animation.pose_at(self, frame: Int) -> [Rotation] {
  require 0 <= frame < @frame_count

  claim result.size == @skeleton.joints.size

  joint_count = @skeleton.joints.size
  prove (frame + 1) * joint_count <= @frame_count * joint_count
  @rotations[frame * joint_count..frame * joint_count + joint_count]
}
