// The reasons that a caller's input is refused. A number is the position of the joint or the marker
// that's at fault.

pub data JointAtFrame { joint: Int, frame: Int }

pub type Problem =
  | no_joints
  | unknown_parent(Int)
  | no_root_above(Int)
  | bad_joint_offset(Int)
  | partial_frame
  | not_a_rotation(JointAtFrame)
  | unknown_sliding_joint(Int)
  | repeated_sliding_joint(Int)
  | wrong_offset_count(Int)
  | bad_slide_limit(Int)
  | bad_slide_offset(JointAtFrame)
  | unknown_marker_joint(Int)
  | bad_marker_offset(Int)
  | bad_tolerance(Int)
  | plant_outside_clip(Int)
  | bad_max_angle
  | different_animation
  | not_a_loop(Int)
  | loop_breaks_max_angle(Int)
  | loop_breaks_slide_limit(Int)
  | loop_breaks_tolerance(Int)
  | loop_limits_conflict(Int)

pub Problem is Shown {
  fn text(self) -> Text {
    match self {
      :no_joints => "a skeleton needs at least one joint"
      :unknown_parent(joint) => "the parent of joint {joint} isn't in the skeleton"
      :no_root_above(joint) => "the parents of joint {joint} go round in a circle"
      :bad_joint_offset(joint) => "the offset of joint {joint} isn't finite"
      :partial_frame => "the last frame doesn't have a rotation for every joint"
      :not_a_rotation(at) =>
        "the rotation of joint {at.joint} at frame {at.frame} is 0 or isn't finite"
      :unknown_sliding_joint(joint) => "joint {joint} is given offsets, but isn't in the skeleton"
      :repeated_sliding_joint(joint) => "joint {joint} is given offsets twice"
      :wrong_offset_count(joint) => "joint {joint} doesn't have just one offset for each frame"
      :bad_slide_limit(joint) => "the limit of joint {joint} is negative or isn't a number"
      :bad_slide_offset(at) => "the offset of joint {at.joint} at frame {at.frame} isn't finite"
      :unknown_marker_joint(marker) => "the joint of marker {marker} isn't in the skeleton"
      :bad_marker_offset(marker) => "the offset of marker {marker} isn't finite"
      :bad_tolerance(marker) => "a tolerance of marker {marker} is negative or isn't a number"
      :plant_outside_clip(marker) => "a plant of marker {marker} isn't a range of the clip's frames"
      :bad_max_angle => "max_angle is negative or isn't a number"
      :different_animation => "the clip and the animation have different joints or frame counts"
      :not_a_loop(joint) => "joint {joint} ends more than 5 degrees from where it began"
      :loop_breaks_max_angle(joint) => "closing the loop would turn joint {joint} past max_angle"
      :loop_breaks_slide_limit(joint) => "closing the loop would slide joint {joint} past its limit"
      :loop_breaks_tolerance(marker) =>
        "closing the loop would move marker {marker} past its tolerance"
      :loop_limits_conflict(marker) => "the loop's limits couldn't all be met together, and marker {marker} is one of those involved"
    }
  }
}
