// Measures a finished clip against its animation, through the same sampler that a game would use.
// It shares none of the search's shortcuts, so it can be the judge of the search.

import parallel
import extra/space
import ./animation { Animation }
import ./clip { Clip }
import ./geometry
import ./marker { Marker }

const frames_per_batch = 256

pub data Drift {
  // The farthest that each marker is from its true position, at any frame.
  distances: List<F64>,
  // The most that any joint's rotation differs from its true one, in radians.
  angle: F64,
  // How many times a marker is outside its tolerance at a frame.
  breach_count: Int,
}

// Whether every marker is within its tolerance at every frame, and every joint within `max_angle`.
pub fn is_faithful(clip: Clip, animation: Animation, markers: [Marker], max_angle: F64) -> Bool {
  drift = measure(clip, animation, markers)
  drift.breach_count == 0 and drift.angle <= max_angle
}

pub fn measure(clip: Clip, animation: Animation, markers: [Marker]) -> Drift {
  require clip.frame_count == animation.frame_count

  batches = parallel.filled_by(clip.frame_count.ceil_div(frames_per_batch), batch => {
    start = batch * frames_per_batch
    measure_frames(clip, animation, markers, start, min(clip.frame_count - start, frames_per_batch))
  })

  var total = Drift { distances: List.filled(markers.size, 0.0), angle: 0.0, breach_count: 0 }
  for batch in batches {
    for index, distance in batch.distances {
      total.distances[index] = max(total.distances[index], distance)
    }

    total.angle = max(total.angle, batch.angle)
    total.breach_count += batch.breach_count
  }

  total
}

simd fn measure_frames(
  clip: Clip,
  animation: Animation,
  markers: [Marker],
  start: Size,
  count: Size,
) -> Drift {
  joint_count = animation.skeleton.joints.size
  var pose = List.filled(joint_count, space.Quat<F32>.identity())
  var placed = List.filled(joint_count, space.Pose<F64>.identity()), truly_placed = copy placed
  var distances = List.filled(markers.size, 0.0), chord_squared = 0.0, breach_count = 0
  tolerances = markers.map(marker => marker.tolerances(start, count))

  for at in 0..count {
    true_pose = animation.pose(start + at)
    clip.sample(start + at, edit pose)
    clip.skeleton.place(pose, edit placed)
    animation.skeleton.place(true_pose, edit truly_placed)

    for index, marker in markers {
      distance = (marker.position(placed) - marker.position(truly_placed)).length()
      distances[index] = max(distances[index], distance)
      if not (distance <= tolerances[index][at]) { breach_count += 1 }
    }

    for joint, rotation in pose {
      chord_squared = max(chord_squared, geometry.chord_squared(rotation, true_pose[joint]))
    }
  }

  Drift { distances, angle: geometry.angle_of_chord(chord_squared.sqrt()), breach_count }
}
