// What it means for a loop to be closed, or to end too far from where it began.

part of closing

// The last frame has the very rotations of the first, and its offsets too, apart from travel.
pub spec fn is_closed(clip: Clip, animation: Animation) -> Bool {
  last = clip.frame_count - 1
  drift.are_alike(clip, animation)
    and if last >= 0 {
      identical(clip.pose_at(0), clip.pose_at(last)) and every joint, given in animation.slides {
        every axis in 0..3 {
          (given is some(slide) and travel.is_travel(slide.offsets, axis))
            or clip.offset(0, joint).component(axis).bits()
              == clip.offset(last, joint).component(axis).bits()
        }
      }
    }
}

// Whether a joint ends more than 5 degrees from where it began.
pub spec fn ends_far_off(animation: Animation, joint: Int) -> Bool {
  last = animation.frame_count - 1
  last > 0
    and 0 <= joint < animation.skeleton.joints.size
    and angle_between(animation.pose_at(0)[joint], animation.pose_at(last)[joint])
      > F64(5.0).to_radians()
}

spec fn has_shape_of(clip: Clip, other: Clip) -> Bool {
  identical(clip.skeleton, other.skeleton) and clip.frame_count == other.frame_count
}
