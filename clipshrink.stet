// Shrinks a skeletal animation by dropping keys and bits, as far as its markers allow.

pub module

import ./src/animation
import ./src/check/approval
import ./src/check/drift
import ./src/clip/clip
import ./src/geometry
import ./src/loops/closing
import ./src/marker
import ./src/problem
import ./src/search/search
import ./src/skeleton
import ./src/slide

pub type Rotation = geometry.Rotation
pub type Offset = geometry.Offset
pub type Point = geometry.Point
pub type Placement = geometry.Placement
pub type Joint = skeleton.Joint
pub type Skeleton = skeleton.Skeleton
pub type Animation = animation.Animation
pub type Slide = slide.Slide
pub type Marker = marker.Marker
pub type Plant = marker.Plant
pub type Clip = clip.Clip
pub type Damaged = clip.Damaged
pub type Drift = drift.Drift
pub type Problem = problem.Problem
pub type JointAtFrame = problem.JointAtFrame

pub const default_max_angle: F64 = F64(0.25).to_radians()

// Returns a compact clip in which every marker is within its tolerance at every frame. No joint is
// more than `max_angle` radians from its true rotation either, which protects the motion that no
// marker shows, such as a bone's twist. So a joint's step from one frame to the next is within
// twice `max_angle` of its true step. A sliding joint's offset is within its limit too. It only
// fails for markers or an angle that make no sense.
pub fn shrink(animation: Animation, markers: [Marker], max_angle: F64 = default_max_angle) -> Clip
    fails Problem {
  claim if succeeds { drift.is_faithful(result, animation, markers, max_angle) }
  claim if succeeds {
    drift.keeps_markers(result, animation, markers, 0, animation.frame_count)
  }

  claim if succeeds { drift.keeps_angles(result, animation, max_angle) }
  claim if succeeds { drift.keeps_offsets(result, animation) }
  claim if succeeds { identical(result.skeleton.joints, animation.skeleton.joints) }
  claim if succeeds { result.frame_count == animation.frame_count }
  claim succeeds == (max_angle >= 0.0 and markers.all(point => point.makes_sense(animation)))

  if not (max_angle >= 0.0) { fail :bad_max_angle }
  marker.check_all(markers, animation)

  approval.approved(
    search.shrunk_clip(animation, markers, max_angle),
    animation,
    markers,
    max_angle,
  )
}

// Like `shrink`, for a cycle. The clip's last frame has the very rotations of its first, and its
// offsets too, apart from travel. Each joint meets halfway between its shrunk ends, unless a limit
// needs it elsewhere. It also fails if a joint ends more than 5 degrees from where it began, or if
// it finds no way for the ends to meet within the limits.
pub fn shrink_loop(
  animation: Animation,
  markers: [Marker],
  max_angle: F64 = default_max_angle,
) -> Clip fails Problem {
  claim if succeeds { closing.is_closed(result, animation) }
  claim if succeeds {
    drift.keeps_markers(result, animation, markers, 0, animation.frame_count)
  }

  claim if succeeds { drift.keeps_angles(result, animation, max_angle) }
  claim if succeeds { drift.keeps_offsets(result, animation) }
  claim if succeeds { identical(result.skeleton.joints, animation.skeleton.joints) }
  claim if succeeds { result.frame_count == animation.frame_count }

  spec are_sound = max_angle >= 0.0 and markers.all(point => point.makes_sense(animation))
  claim if animation.frame_count < 2 { succeeds == are_sound }
  claim every joint in 0..animation.skeleton.joints.size {
    if are_sound and closing.ends_far_off(animation, joint) {
      fails :not_a_loop(named) and named <= joint
    }
  }

  claim if fails :not_a_loop(named) { closing.ends_far_off(animation, named) }

  var shrunk = shrink(animation, markers, max_angle)
  closing.close(edit shrunk, animation, markers, max_angle)
  shrunk
}

// Compares a clip with the animation that it was made from, at every frame. A joint may slide in
// just one of them.
pub fn measure(clip: Clip, animation: Animation, markers: [Marker]) -> Drift fails Problem {
  claim if succeeds { drift.is_measured(result, clip, animation, markers) }
  claim succeeds
    == (clip.frame_count == animation.frame_count
      and clip.skeleton.joints == animation.skeleton.joints
      and markers.all(point => point.makes_sense(animation)))

  if clip.frame_count != animation.frame_count
      or clip.skeleton.joints != animation.skeleton.joints {
    fail :different_animation
  }

  marker.check_all(markers, animation)
  drift.measure(clip, animation, markers)
}
