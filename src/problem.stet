// The reasons that a caller's input is refused.

pub type Problem = no_joints | unknown_parent(Int) | no_root_above(Int) | bad_joint_offset(Int)

pub Problem is Shown {
  fn text(self) -> Text {
    match self {
      :no_joints => "a skeleton needs at least one joint"
      :unknown_parent(joint) => "the parent of joint {joint} isn't in the skeleton"
      :no_root_above(joint) => "the parents of joint {joint} go round in a circle"
      :bad_joint_offset(joint) => "the offset of joint {joint} isn't finite"
    }
  }
}
