// Shrinks a skeletal animation by dropping keys and bits, as far as its markers allow.

pub module

import ./src/animation
import ./src/clip
import ./src/geometry
import ./src/marker
import ./src/problem
import ./src/skeleton

pub type JointAtFrame = problem.JointAtFrame

pub type Rotation = geometry.Rotation
pub type Offset = geometry.Offset
pub type Placement = geometry.Placement
pub type Joint = skeleton.Joint
pub type Skeleton = skeleton.Skeleton
pub type Animation = animation.Animation
pub type Marker = marker.Marker
pub type Plant = marker.Plant
pub type Clip = clip.Clip
pub type Problem = problem.Problem
