// Shrinks a skeletal animation by dropping keys and bits, as far as its markers allow.

pub module

import ./src/animation
import ./src/clip
import ./src/drift
import ./src/geometry
import ./src/marker
import ./src/problem
import ./src/skeleton

pub type JointAtFrame = problem.JointAtFrame

pub type Rotation = geometry.Rotation
pub type Offset = geometry.Offset
pub type Placement = geometry.Placement
pub type Joint = skeleton.Joint
pub type Skeleton = skeleton.Skeleton
pub type Animation = animation.Animation
pub type Marker = marker.Marker
pub type Plant = marker.Plant
pub type Clip = clip.Clip
pub type Drift = drift.Drift
pub type Problem = problem.Problem

// Compares a clip with the animation that it was made from, at every frame.
pub fn measure(clip: Clip, animation: Animation, markers: [Marker]) -> Drift fails Problem {
  if clip.frame_count != animation.frame_count
      or clip.skeleton.joints != animation.skeleton.joints {
    fail :different_animation
  }

  marker.check_all(markers, animation)
  drift.measure(clip, animation, markers)
}
