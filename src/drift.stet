// Measures a finished clip against its animation, through the same sampler that a game would use.
// It shares none of the search's shortcuts, so it can be the judge of the search.

import parallel
import extra/space
import ./animation { Animation }
import ./clip { Clip }
import ./geometry
import ./marker { Marker }
import ./wide { Placements, lanes, point_in, turn_in }

const frames_per_batch = 32

pub data Drift {
  // The farthest that each marker is from its true position, at any frame.
  distances: List<F64>,
  // The most that any joint's rotation differs from its true one, in radians.
  angle: F64,
  // How many times a marker is outside its tolerance at a frame.
  breach_count: Int,
}

// Whether every marker is within its tolerance at every frame, and every joint within `max_angle`.
pub fn is_faithful(clip: Clip, animation: Animation, markers: [Marker], max_angle: F64) -> Bool {
  drift = measure(clip, animation, markers)
  drift.breach_count == 0 and drift.angle <= max_angle
}

pub fn measure(clip: Clip, animation: Animation, markers: [Marker]) -> Drift {
  require clip.frame_count == animation.frame_count

  batches = parallel.filled_by(clip.frame_count.ceil_div(frames_per_batch), batch => {
    start = batch * frames_per_batch
    measure_frames(clip, animation, markers, start, min(clip.frame_count - start, frames_per_batch))
  })

  var total = Drift { distances: List.filled(markers.size, 0.0), angle: 0.0, breach_count: 0 }
  for batch in batches {
    for index, distance in batch.distances {
      total.distances[index] = max(total.distances[index], distance)
    }

    total.angle = max(total.angle, batch.angle)
    total.breach_count += batch.breach_count
  }

  total
}

simd fn measure_frames(
  clip: Clip,
  animation: Animation,
  markers: [Marker],
  start: Size,
  count: Size,
) -> Drift {
  skeleton = animation.skeleton
  joint_count = skeleton.joints.size
  tolerances = markers.map(marker => marker.tolerances(start, frames_per_batch))
  var poses = List.filled(lanes * joint_count, space.Quat { parts: [F32(0); 4] })
  var placed = List<Placements>.filled(joint_count, [[0.0; lanes]; 7]), truly_placed = copy placed
  var distances = List.filled(markers.size, [0.0; lanes])
  var chords_squared = [0.0; lanes], breach_count = 0

  // Each lane has a frame, and spare lanes repeat the last one.
  for first in 0..count by lanes {
    used = min(count - first, lanes)
    true_poses = animation.rotations[(start + first) * joint_count..]
    var pose_starts = [0; lanes]
    for k in 0..lanes { pose_starts[k] = min(k, used - 1) * joint_count }
    for k in 0..used {
      clip.sample(start + first + k, edit poses.chunk(k, joint_count))
    }

    for joint in skeleton.order {
      turns = wide.widened(k => poses[pose_starts[k] + joint])
      true_turns = wide.widened(k => true_poses[pose_starts[k] + joint])
      for k in 0..lanes {
        chord_squared = geometry.unit_chord_squared(turn_in(turns, k), turn_in(true_turns, k))
        chords_squared[k] = max(chords_squared[k], chord_squared)
      }

      skeleton.place_lanes(joint, turns, edit placed)
      skeleton.place_lanes(joint, true_turns, edit truly_placed)
    }

    for index, marker in markers {
      positions = marker.positions(placed)
      true_positions = marker.positions(truly_placed)
      limits = tolerances[index][first..first + lanes]
      edit farthest = distances[index]
      var breaches = u64(0)
      for k in 0..lanes {
        distance = (point_in(positions, k) - point_in(true_positions, k)).length()
        farthest[k] = max(farthest[k], distance)
        breaches |= if distance <= limits[k] { 0 } else { u64(1) << k }
      }

      breach_count += (breaches & ((1 << used) - 1)).count_ones()
    }
  }

  Drift {
    distances: distances.map(row => largest(row)),
    angle: geometry.angle_of_chord(largest(chords_squared).sqrt()),
    breach_count,
  }
}

fn largest(row: wide.Row) -> F64 { row.max() else panic("a row isn't empty") }
