// The rules of SPEC.md, written out slowly with matrices. Only the sampler is the package's.

import clipshrink { Animation, Clip, Joint, Marker, Offset, Rotation }

type Triple = [F64; 3]

fn triple(offset: Offset) -> Triple { [F64(offset.x), F64(offset.y), F64(offset.z)] }

fn matrix_rows(rotation: Rotation) -> [Triple; 3] {
  [x, y, z, w] = rotation.parts.map(part => F64(part)) else panic("there are four parts")
  s = 2.0 / (x * x + y * y + z * z + w * w)
  [
    [1.0 - s * (y * y + z * z), s * (x * y - z * w), s * (x * z + y * w)],
    [s * (x * y + z * w), 1.0 - s * (x * x + z * z), s * (y * z - x * w)],
    [s * (x * z - y * w), s * (y * z + x * w), 1.0 - s * (x * x + y * y)],
  ]
}

// Carries the marker up its chain, one joint at a time.
fn position(joints: [Joint], pose: [Rotation], marker: Marker) -> Triple {
  var point = triple(marker.offset), next: Int? = marker.joint
  while next is some(joint) {
    rows = matrix_rows(pose[joint])
    offset = triple(joints[joint].offset)
    moved = [0, 1, 2].map(axis => offset[axis] + [0, 1, 2].sum(k => rows[axis][k] * point[k]))
    point = [moved[0], moved[1], moved[2]]
    next = joints[joint].parent
  }

  point
}

pub fn distance(joints: [Joint], pose: [Rotation], true_pose: [Rotation], marker: Marker) -> F64 {
  (a, b) = (position(joints, pose, marker), position(joints, true_pose, marker))
  [0, 1, 2].sum(axis => (a[axis] - b[axis]).powi(2)).sqrt()
}

// Two rotations' matrices differ by sqrt(8) * sin(angle / 2).
pub fn angle_between(a: Rotation, b: Rotation) -> F64 {
  (from, to) = (matrix_rows(a), matrix_rows(b))
  squared = [0, 1, 2].sum(row => [0, 1, 2].sum(k => (from[row][k] - to[row][k]).powi(2)))
  2.0 * min((squared / 8.0).sqrt(), 1.0).asin()
}

pub fn expect_faithful(
  clip: Clip,
  animation: Animation,
  markers: [Marker],
  max_angle: F64 = clipshrink.default_max_angle,
) {
  joints = animation.skeleton.joints
  expect clip.skeleton.joints == joints and clip.frame_count == animation.frame_count

  for frame in 0..animation.frame_count {
    (pose, true_pose) = (clip.pose(frame), animation.pose(frame))
    for marker in markers {
      drift = distance(joints, pose, true_pose, marker)
      expect drift <= marker.tolerance
      for plant in marker.plants {
        if plant.start <= frame < plant.end { expect drift <= plant.tolerance }
      }
    }

    for joint, rotation in pose {
      expect angle_between(rotation, true_pose[joint]) <= max_angle
      expect rotation.parts.sum(part => part * part).is_near(1.0, 2e-6)
    }
  }
}
