// The rules of NOTES.md, written out slowly with matrices. Only the sampler is the package's.

import clipshrink { Animation, Clip, Joint, Marker, Offset, Rotation }

type Triple = [F64; 3]

// What the rounding of F64s may add to the difference between two steps, in radians.
const step_rounding = 1e-14

fn triple(offset: Offset) -> Triple { [F64(offset.x), F64(offset.y), F64(offset.z)] }

fn matrix_rows(rotation: Rotation) -> [Triple; 3] {
  [x, y, z, w] = rotation.parts.map(part => F64(part)) else panic("there are four parts")
  s = 2.0 / (x * x + y * y + z * z + w * w)
  [
    [1.0 - s * (y * y + z * z), s * (x * y - z * w), s * (x * z + y * w)],
    [s * (x * y + z * w), 1.0 - s * (x * x + z * z), s * (y * z - x * w)],
    [s * (x * z - y * w), s * (y * z + x * w), 1.0 - s * (x * x + y * y)],
  ]
}

// Carries the marker up its chain, one joint at a time.
fn position(joints: [Joint], pose: [Rotation], offsets: [Offset], marker: Marker) -> Triple {
  var point = triple(marker.offset), next: Int? = marker.joint
  while next is some(joint) {
    rows = matrix_rows(pose[joint])
    offset = triple(offsets[joint])
    moved = [0, 1, 2].map(axis => offset[axis] + [0, 1, 2].sum(k => rows[axis][k] * point[k]))
    point = [moved[0], moved[1], moved[2]]
    next = joints[joint].parent
  }

  point
}

fn gap(a: Triple, b: Triple) -> F64 { [0, 1, 2].sum(axis => (a[axis] - b[axis]).powi(2)).sqrt() }

pub fn distance(clip: Clip, animation: Animation, marker: Marker, frame: Int) -> F64 {
  distance_from(clip.pose(frame), clip.offsets(frame), animation, marker, frame)
}

// How far a pose and its offsets put a marker from where it truly is at a frame.
pub fn distance_from(
  pose: [Rotation],
  offsets: [Offset],
  animation: Animation,
  marker: Marker,
  frame: Int,
) -> F64 {
  joints = animation.skeleton.joints
  gap(
    position(joints, pose, offsets, marker),
    position(joints, animation.pose(frame), animation.offsets(frame), marker),
  )
}

pub fn offset_distance(a: Offset, b: Offset) -> F64 { gap(triple(a), triple(b)) }

// The cross products of two matrices' rows add up to a length of 2 * sin(angle), and their dot
// products to 1 + 2 * cos(angle). Together those are precise at any angle, even a half turn.
pub fn angle_between(a: Rotation, b: Rotation) -> F64 {
  (from, to) = (matrix_rows(a), matrix_rows(b))
  crossed = [(1, 2), (2, 0), (0, 1)].sum(((i, j)) => {
    [0, 1, 2].sum(row => from[row][i] * to[row][j] - from[row][j] * to[row][i]).powi(2)
  })

  dotted = [0, 1, 2].sum(row => [0, 1, 2].sum(k => from[row][k] * to[row][k]))
  crossed.sqrt().atan2(dotted - 1.0)
}

pub fn expect_faithful(
  clip: Clip,
  animation: Animation,
  markers: [Marker],
  max_angle: F64 = clipshrink.default_max_angle,
) {
  joints = animation.skeleton.joints
  expect clip.skeleton.joints == joints and clip.frame_count == animation.frame_count

  for frame in 0..animation.frame_count {
    (pose, true_pose) = (clip.pose(frame), animation.pose(frame))
    for marker in markers {
      drift = distance(clip, animation, marker, frame)
      expect drift <= marker.tolerance
      for plant in marker.plants {
        if plant.start <= frame < plant.end { expect drift <= plant.tolerance }
      }
    }

    for joint, rotation in pose {
      expect angle_between(rotation, true_pose[joint]) <= max_angle
      expect rotation.parts.sum(part => part * part).is_near(1.0, 2e-6)
    }
  }

  expect largest_jump(clip, animation) <= 2.0 * max_angle + step_rounding
  for joint in 0..joints.size { expect_faithful_offsets(clip, animation, joint) }
}

fn expect_faithful_offsets(clip: Clip, animation: Animation, joint: Int) {
  sampled = List.filled_by(clip.frame_count, frame => clip.offset(frame, joint))
  some(slide) = animation.slides[joint] else {
    expect not clip.sliding_joints().has(joint)
    expect sampled.all(offset => offset == animation.skeleton.joints[joint].offset)
    return
  }

  for frame, offset in slide.offsets {
    expect offset_distance(sampled[frame], offset) <= slide.limit
  }

  for axis in 0..3 {
    first = triple(slide.offsets[0])[axis]
    if slide.offsets.all(offset => triple(offset)[axis] == first) {
      expect sampled.all(offset => triple(offset)[axis] == first)
    }
  }
}

// A step is the angle between a joint's rotations at two neighboring frames. This is the most that
// any sampled step is over or under the true one.
pub fn largest_jump(clip: Clip, animation: Animation) -> F64 {
  var largest = 0.0
  for frame in 1..animation.frame_count {
    (before, after) = (clip.pose(frame - 1), clip.pose(frame))
    (truly_before, truly_after) = (animation.pose(frame - 1), animation.pose(frame))
    for joint in 0..after.size {
      step = angle_between(before[joint], after[joint])
      true_step = angle_between(truly_before[joint], truly_after[joint])
      largest = max(largest, (step - true_step).abs())
    }
  }

  largest
}

// Whether a part of a joint's offset ends within a thousandth of its range of where it began.
pub fn meets(animation: Animation, joint: Int, axis: Int) -> Bool {
  parts =
    List.filled_by(animation.frame_count, frame => triple(animation.offset(frame, joint))[axis])
  sorted = parts.sorted_by(part => part)
  (parts[parts.size - 1] - parts[0]).abs() <= (sorted[parts.size - 1] - sorted[0]) / 1000.0
}

// Numbers are compared by their bits, so even 0 and -0 differ.
pub fn expect_closed(clip: Clip, animation: Animation) {
  if clip.frame_count == 0 { return }

  last = clip.frame_count - 1
  (first_pose, last_pose) = (clip.pose(0), clip.pose(last))
  for joint in 0..first_pose.size {
    expect first_pose[joint].parts.map(part => part.bits())
      == last_pose[joint].parts.map(part => part.bits())
    (from, to) = (triple(clip.offset(0, joint)), triple(clip.offset(last, joint)))
    for axis in 0..3 {
      if meets(animation, joint, axis) { expect from[axis].bits() == to[axis].bits() }
    }
  }
}
