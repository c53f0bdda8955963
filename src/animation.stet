// An animation as it was made, with every joint's rotation and offset at every frame.

import ./geometry { Offset, Rotation }
import ./lanes/rows { lanes }
import ./problem { JointAtFrame, Problem }
import ./skeleton { Skeleton }
import ./slide { Slide }

pub type Animation {
  pub readonly skeleton: Skeleton,
  pub readonly frame_count: Size,
  pub readonly rotations: List<Rotation>,
  // Each joint's slide, or none if it always has its fixed offset.
  pub readonly slides: List<Slide?>,
}
  claim @rotations.size == @frame_count * @skeleton.joints.size
  claim @slides.size == @skeleton.joints.size and every given in @slides {
    if given is some(own) { own.offsets.size == @frame_count }
  }

// `rotations` has each joint's rotation in its parent's space for frame 0, then for frame 1, and so
// on. Any that doesn't have a length of 1 is scaled to it. `slides` may come in any order.
pub fn Animation.new(
  take skeleton: Skeleton,
  take rotations: List<Rotation>,
  take slides: List<Slide> = [],
) -> Animation fails Problem {
  claim if succeeds { identical(result.skeleton, old skeleton) }
  claim if succeeds {
    result.frame_count * result.skeleton.joints.size == (old rotations).size
  }

  claim if succeeds { are_kept(result.rotations, old rotations) }
  claim if succeeds { result.has_slides(old slides) }

  spec given_joints = (old skeleton).joints.size
  spec are_sound = slide.make_sense(old slides, given_joints, (old rotations).size / given_joints)
  claim if succeeds { are_sound }
  claim if (old rotations).size % given_joints == 0 and can_scale(old rotations) and are_sound {
    succeeds
  }

  joint_count = skeleton.joints.size
  if rotations.size % joint_count != 0 { fail :partial_frame }
  if scale_all(edit rotations) is some(at) {
    fail :not_a_rotation(JointAtFrame { joint: at % joint_count, frame: at / joint_count })
  }

  frame_count = rotations.size / joint_count
  slide.check_all(slides, joint_count, frame_count)
  by_joint = slide.by_joint(slides, skeleton)
  Animation { skeleton, frame_count, rotations, slides: by_joint }
}

// Each joint has the offsets that it was given, and no looser a limit, or else its fixed offset.
spec fn Animation.has_slides(self, given: [Slide]) -> Bool {
  every joint in 0..@skeleton.joints.size {
    (@slides[joint] is none or given.any(own => own.joint == joint)) and every own in given {
      if own.joint == joint {
        @limit(joint) <= own.limit
          and own.offsets.size == @frame_count
          and every frame, offset in own.offsets { @offset(frame, joint) == offset }
      }
    }
  }
}

spec fn can_scale(rotations: [Rotation]) -> Bool {
  every rotation in rotations { geometry.to_unit(rotation) is not none }
}

// Each rotation is where it was given, and at most has been scaled.
spec fn are_kept(kept: [Rotation], given: [Rotation]) -> Bool {
  kept.size == given.size and every at, rotation in kept {
    identical(rotation, given[at]) or identical(some(rotation), geometry.to_unit(given[at]))
  }
}

// Scales each rotation to a length of 1, or returns the position of the first that can't be.
simd fn scale_all(edit rotations: [Rotation]) -> Size? {
  claim are_kept(rotations, old rotations)
  claim if can_scale(old rotations) { result is none }

  for first in 0..rotations.size by lanes {
    invariant every later in first..rotations.size {
      identical(rotations[later], (old rotations)[later])
    }

    end = min(first + lanes, rotations.size)
    if end - first == lanes and are_plainly_units(rotations[first..end]) { continue }
    for at in first..end {
      rotations[at] = geometry.to_unit(rotations[at]) else return at
    }
  }

  none
}

// Even with an F32's rounding, `to_unit` wouldn't change any of these.
inline fn are_plainly_units(rotations: [Rotation]) -> Bool {
  require rotations.size == lanes

  [x, y, z, w] = rows.quats_by_lane(k => rotations[k])
  squares = rows.by_lane(k => (x[k] * x[k] + y[k] * y[k]) + (z[k] * z[k] + w[k] * w[k]))
  rows.lanes_where(k => (squares[k] - 1.0).abs() <= 7e-7).count_ones() == lanes
}

// Returns each joint's rotation at one frame.
pub fn Animation.pose(self, frame: Int) -> [Rotation] {
  require 0 <= frame < @frame_count

  claim never panics
  claim identical(result, @pose_at(frame))

  @rotations.chunk(frame, @skeleton.joints.size)
}

pub spec fn Animation.pose_at(self, frame: Int) -> [Rotation] {
  require 0 <= frame < @frame_count

  claim result.size == @skeleton.joints.size

  joint_count = @skeleton.joints.size
  prove (frame + 1) * joint_count <= @frame_count * joint_count
  @rotations[frame * joint_count..frame * joint_count + joint_count]
}

// One joint's offset at one frame, which is its fixed one unless it slides.
pub fn Animation.offset(self, frame: Int, joint: Int) -> Offset {
  require 0 <= frame < @frame_count, 0 <= joint < @skeleton.joints.size

  claim never panics

  if @slides[joint] is some(own) { own.offsets[frame] } else { @skeleton.joints[joint].offset }
}

// Returns each joint's offset at one frame.
pub fn Animation.offsets(self, frame: Int) -> List<Offset> {
  require 0 <= frame < @frame_count

  claim never panics
  claim identical(result, @offsets_at(frame))

  List.filled_by(@skeleton.joints.size, joint => @offset(frame, joint))
}

pub spec fn Animation.offsets_at(self, frame: Int) -> [Offset] {
  opaque

  require 0 <= frame < @frame_count

  claim result.size == @skeleton.joints.size
  claim every joint, offset in result { identical(offset, @offset(frame, joint)) }

  range_list(0, @skeleton.joints.size).map(joint => @offset(frame, joint))
}

// How far a clip's offset may be from a joint's true one. One that doesn't slide has to be exact.
pub fn Animation.limit(self, joint: Int) -> F64 {
  require 0 <= joint < @skeleton.joints.size

  @slides[joint]?.limit else 0.0
}
