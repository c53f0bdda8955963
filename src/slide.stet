// The offsets of the joints that slide, as the caller gives them.

import ./geometry { Offset }
import ./problem { JointAtFrame, Problem }
import ./skeleton { Skeleton }

// A joint's offset at every frame, in place of its fixed one. `limit` is how far a clip's offset
// may be from it, in the skeleton's units.
pub data Slide { joint: Int, offsets: List<Offset>, limit: F64 }

pub spec fn make_sense(slides: [Slide], joint_count: Int, frame_count: Int) -> Bool {
  every at, slide in slides {
    0 <= slide.joint < joint_count
      and (every earlier in slides[..at] { earlier.joint != slide.joint })
      and slide.offsets.size == frame_count
      and slide.limit >= 0.0
      and slide.offsets.all(offset => offset.is_finite())
  }
}

// Refuses the first slide that makes no sense.
pub fn check_all(slides: [Slide], joint_count: Size, frame_count: Size) fails Problem {
  claim succeeds == make_sense(slides, joint_count, frame_count)

  var is_given = List.filled(joint_count, false)
  for at, Slide { joint, offsets, limit } in slides {
    invariant make_sense(slides[..at], joint_count, frame_count)
    invariant every other in 0..joint_count {
      is_given[other] == slides[..at].any(earlier => earlier.joint == other)
    }

    if not (0 <= joint < joint_count) { fail :unknown_sliding_joint(joint) }
    if is_given[joint] { fail :repeated_sliding_joint(joint) }
    if offsets.size != frame_count { fail :wrong_offset_count(joint) }
    if not (limit >= 0.0) { fail :bad_slide_limit(joint) }
    if offsets.find_where(offset => not offset.is_finite()) is some(frame) {
      fail :bad_slide_offset(JointAtFrame { joint, frame })
    }

    is_given[joint] = true
  }
}

pub spec fn are_placed(placed: [Slide?], slides: [Slide], skeleton: Skeleton) -> Bool {
  placed.size == skeleton.joints.size
    and (every joint, own in placed { own is none or slides.any(slide => slide.joint == joint) })
    and every slide in slides {
      0 <= slide.joint < placed.size and match placed[slide.joint] {
        some(own) => identical(own, slide)
        none => slide.offsets.all(offset => offset == skeleton.joints[slide.joint].offset)
      }
    }
}

// Puts each slide at its joint's position, unless it never leaves the fixed offset.
pub fn by_joint(take slides: List<Slide>, skeleton: Skeleton) -> List<Slide?> {
  claim if (old slides).all_distinct(slide => slide.joint) {
    are_placed(result, old slides, skeleton)
  }

  var placed = List<Slide?>.filled(skeleton.joints.size, none)
  for slide in take slides {
    joint = slide.joint
    fixed = skeleton.joints[joint].offset
    if slide.offsets.any(offset => offset != fixed) { placed[joint] = slide }
  }

  placed
}
