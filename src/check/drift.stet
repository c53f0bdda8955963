// Measures a finished clip against its animation, through the same sampler that a game would use.
// It shares none of the search's shortcuts, so it can be the judge of the search.

part proofs/drift

import parallel
import extra/space
import ../animation { Animation }
import ../clip/clip { Clip }
import ../geometry { Offset, Rotation }
import ../lanes/wide { Placements, Points, Row, lanes, placement_in, point_in, turn_in }
import ../marker { Marker }
import ../schedule { Schedule }
import ../skeleton { Skeleton }

const frames_per_batch = 32

pub data Drift {
  // The farthest that each marker is from its true position, at any frame.
  distances: List<F64>,
  // The most that any joint's rotation differs from its true one, in radians.
  angle: F64,
  // How many times a marker is outside its tolerance at a frame.
  breach_count: Int,
  // The farthest that any joint's offset is from its true one, at any frame.
  offset_distance: F64 = 0.0,
}

// A Drift so far, with the angle still as a squared chord.
type Tally { distances: List<F64>, chord_squared: F64, breach_count: Int }

// How far a marker is from its true position at one frame.
pub spec fn distance_at(clip: Clip, animation: Animation, marker: Marker, frame: Int) -> F64 {
  opaque

  if not (are_alike(clip, animation) and 0 <= frame < clip.frame_count) { return F64.nan() }
  if not (0 <= marker.joint < clip.skeleton.joints.size) { return F64.nan() }

  offset = marker.offset.to_f64()
  shrunk = animation.skeleton.placement_with_offsets(
    clip.pose_at(frame),
    clip.offsets_at(frame),
    marker.joint,
  )
  truth = animation.skeleton.placement_with_offsets(
    animation.pose_at(frame),
    animation.offsets_at(frame),
    marker.joint,
  )
  (shrunk.transform_point(offset) - truth.transform_point(offset)).length()
}

// The squared chord between a joint's rotation and its true one, at one frame.
pub spec fn chord_squared_at(clip: Clip, animation: Animation, joint: Int, frame: Int) -> F64 {
  opaque

  if not (are_alike(clip, animation) and 0 <= frame < clip.frame_count) { return F64.nan() }
  if not (0 <= joint < clip.skeleton.joints.size) { return F64.nan() }

  geometry.chord_squared(clip.pose_at(frame)[joint], animation.pose_at(frame)[joint])
}

// How far a joint's offset is from its true one, at one frame.
pub spec fn offset_distance_at(clip: Clip, animation: Animation, joint: Int, frame: Int) -> F64 {
  opaque

  if not (are_alike(clip, animation) and 0 <= frame < clip.frame_count) { return F64.nan() }
  if not (0 <= joint < clip.skeleton.joints.size) { return F64.nan() }

  geometry.offset_distance(clip.offsets_at(frame)[joint], animation.offsets_at(frame)[joint])
}

pub spec fn are_alike(clip: Clip, animation: Animation) -> Bool {
  clip.frame_count == animation.frame_count
    and clip.skeleton.joints.size == animation.skeleton.joints.size
}

pub spec fn can_measure(clip: Clip, animation: Animation, markers: [Marker]) -> Bool {
  are_alike(clip, animation) and markers.all(marker => marker.makes_sense(animation))
}

// Every marker is within its own tolerance, and that of each plant, at the frames `start..end`.
pub spec fn keeps_markers(
  clip: Clip,
  animation: Animation,
  markers: [Marker],
  start: Int,
  end: Int,
) -> Bool {
  every marker in markers {
    every frame in start..end {
      marker.allows(distance_at(clip, animation, marker, frame), frame)
    }
  }
}

// At every frame, every joint is within some chord whose angle is at most `max_angle`.
pub spec fn keeps_angles(clip: Clip, animation: Animation, max_angle: F64) -> Bool {
  any widest: F64 {
    geometry.angle_of_chord(widest.sqrt()) <= max_angle
      and every frame in 0..animation.frame_count {
        every joint in 0..animation.skeleton.joints.size {
          chord_squared_at(clip, animation, joint, frame) <= widest
        }
      }
  }
}

// At every frame, every joint's offset is within that joint's limit.
pub spec fn keeps_offsets(clip: Clip, animation: Animation) -> Bool {
  every joint in 0..animation.skeleton.joints.size {
    every frame in 0..animation.frame_count {
      offset_distance_at(clip, animation, joint, frame) <= animation.limit(joint)
    }
  }
}

// A Drift finds a breach just if there is one, and never understates a distance or the angle.
pub spec fn is_measured(drift: Drift, clip: Clip, animation: Animation, markers: [Marker]) -> Bool {
  (drift.breach_count == 0) == keeps_markers(clip, animation, markers, 0, clip.frame_count)
    and covers_markers(drift.distances, clip, animation, markers, 0, clip.frame_count)
    and (drift.angle.is_nan() or keeps_angles(clip, animation, drift.angle))
    and every joint in 0..animation.skeleton.joints.size {
      covers_offsets(drift.offset_distance, clip, animation, joint)
    }
}

// Whether every marker is within its tolerance at every frame, and every joint within `max_angle`
// and its limit.
pub fn is_faithful(clip: Clip, animation: Animation, markers: [Marker], max_angle: F64) -> Bool {
  proved require can_measure(clip, animation, markers)

  claim if result { keeps_markers(clip, animation, markers, 0, clip.frame_count) }
  claim if result { keeps_angles(clip, animation, max_angle) }
  claim if result { keeps_offsets(clip, animation) }

  for joint in 0..animation.skeleton.joints.size {
    if not (farthest_offset(clip, animation, joint) <= animation.limit(joint)) { return false }
  }

  drift = measure(clip, animation, markers)
  drift.breach_count == 0 and drift.angle <= max_angle
}

pub fn measure(clip: Clip, animation: Animation, markers: [Marker]) -> Drift {
  require clip.frame_count == animation.frame_count
  proved require can_measure(clip, animation, markers)

  claim is_measured(result, clip, animation, markers)

  schedules = markers.map(marker => Schedule.new(marker, clip.frame_count))
  batches = parallel.filled_by(clip.frame_count.ceil_div(frames_per_batch), batch => {
    start = batch * frames_per_batch
    count = min(clip.frame_count - start, frames_per_batch)
    measure_frames(clip, animation, markers, schedules, start, count)
  })

  var total = Tally {
    distances: List.filled(markers.size, 0.0),
    chord_squared: 0.0,
    breach_count: 0,
  }

  for at, batch in batches {
    invariant total.counts(
      clip,
      animation,
      markers,
      0,
      min(at * frames_per_batch, clip.frame_count),
    )

    spec before = total
    spec start = at * frames_per_batch
    spec end = min(start + frames_per_batch, clip.frame_count)
    total.add(batch)
    proof tallies_add_up(before, batch, total, clip, animation, markers, start, end)
  }

  angle = geometry.angle_of_chord(total.chord_squared.sqrt())
  prove if total.chord_squared.is_nan() { angle.is_nan() }

  var offset_distance = 0.0
  for joint in 0..animation.skeleton.joints.size {
    invariant every done in 0..joint { covers_offsets(offset_distance, clip, animation, done) }

    offset_distance = max(offset_distance, farthest_offset(clip, animation, joint))
  }

  Drift { distances: total.distances, angle, breach_count: total.breach_count, offset_distance }
}

// The farthest that one joint's offset is from its true one, at any frame.
fn farthest_offset(clip: Clip, animation: Animation, joint: Int) -> F64 {
  proved require are_alike(clip, animation) and 0 <= joint < clip.skeleton.joints.size

  claim covers_offsets(result, clip, animation, joint)

  // If the joint slides in neither, every frame is like the first.
  is_sliding = clip.is_sliding(joint) or animation.slides[joint] is not none
  var farthest = 0.0
  for frame in 0..if is_sliding { clip.frame_count } else { min(clip.frame_count, 1) } {
    invariant every done in 0..frame {
      covers(farthest, offset_distance_at(clip, animation, joint, done))
    }

    distance = geometry.offset_distance(clip.offset(frame, joint), animation.offset(frame, joint))
    prove identical(distance, offset_distance_at(clip, animation, joint, frame))
    farthest = max(farthest, distance)
  }

  prove every frame in 0..clip.frame_count {
    is_sliding
      or identical(
        offset_distance_at(clip, animation, joint, frame),
        offset_distance_at(clip, animation, joint, 0),
      )
  }

  farthest
}

fn Tally.add(edit self, other: Tally) {
  require other.distances.size == @distances.size

  claim is_sum(old self, other, self)

  for index, distance in other.distances { @distances[index] = max(@distances[index], distance) }
  @chord_squared = max(@chord_squared, other.chord_squared)
  @breach_count += other.breach_count
}

simd fn measure_frames(
  clip: Clip,
  animation: Animation,
  markers: [Marker],
  schedules: [Schedule],
  start: Size,
  count: Size,
) -> Tally {
  proved require can_measure(clip, animation, markers)
  proved require schedule.are_for(schedules, markers, clip.frame_count)
  proved require count <= frames_per_batch and start + count <= clip.frame_count

  claim result.counts(clip, animation, markers, start, start + count)

  joint_count = animation.skeleton.joints.size
  tolerances = schedules.map(own => own.tolerances(start, frames_per_batch))
  var poses = List.filled(lanes * joint_count, space.Quat { parts: [F32(0); 4] })
  var placed = List<Placements>.filled(joint_count, [[0.0; lanes]; 7]), truly_placed = copy placed
  var distances = List.filled(markers.size, [0.0; lanes])
  var chords_squared = [0.0; lanes], breach_count = 0

  // Each lane has a frame, and spare lanes repeat the last one.
  for row in 0..count.ceil_div(lanes) {
    invariant breach_count >= 0
    invariant (breach_count == 0)
      == keeps_markers(clip, animation, markers, start, start + min(row * lanes, count))
    invariant every index, marker in markers {
      every at in 0..min(row * lanes, count) {
        covers(distances[index][at % lanes], distance_at(clip, animation, marker, start + at))
      }
    }

    invariant every joint in 0..joint_count {
      every at in 0..min(row * lanes, count) {
        covers(chords_squared[at % lanes], chord_squared_at(clip, animation, joint, start + at))
      }
    }

    first = row * lanes
    used = min(count - first, lanes)
    sample_frames(clip, start + first, used, edit poses)
    place_frames(
      clip,
      animation,
      start + first,
      used,
      poses,
      edit placed,
      edit truly_placed,
      edit chords_squared,
    )
    breach_count += measure_markers(
      clip,
      animation,
      markers,
      start,
      first,
      used,
      tolerances,
      placed,
      truly_placed,
      edit distances,
    )
  }

  Tally {
    distances: distances.map(row => largest(row)),
    chord_squared: largest(chords_squared),
    breach_count,
  }
}

// Writes the poses of a few frames, one after another.
fn sample_frames(clip: Clip, first: Size, used: Size, edit poses: [Rotation]) {
  proved require first + used <= clip.frame_count

  claim has_poses(poses, clip, first, used)

  for k in 0..used {
    clip.sample(first + k, edit poses.chunk(k, clip.skeleton.joints.size))
  }
}

// Places each joint as the clip has it and as it truly is, with a frame in each lane.
simd fn place_frames(
  clip: Clip,
  animation: Animation,
  first: Size,
  used: Size,
  poses: [Rotation],
  edit placed: [Placements],
  edit truly_placed: [Placements],
  edit chords_squared: Row,
) {
  proved require are_alike(clip, animation)
    and 1 <= used <= lanes
    and has_poses(poses, clip, first, used)
  proved require placed.size == animation.skeleton.joints.size and truly_placed.size == placed.size

  claim are_placed(placed, truly_placed, clip, animation, first, used)
  claim every k in 0..lanes { grew((old chords_squared)[k], chords_squared[k]) }
  claim every joint in 0..placed.size {
    every k in 0..used {
      covers(chords_squared[k], chord_squared_at(clip, animation, joint, first + k))
    }
  }

  skeleton = animation.skeleton
  joint_count = skeleton.joints.size
  true_poses = animation.rotations[first * joint_count..]
  var pose_starts = [0; lanes]
  for k in 0..lanes {
    invariant every done in 0..min(k, used) { pose_starts[done] == done * joint_count }

    pose_starts[k] = min(k, used - 1) * joint_count
  }

  for at, joint in skeleton.order {
    invariant every k in 0..used {
      is_placed(placed, k, skeleton, clip.pose_at(first + k), clip.offsets_at(first + k), at)
    }

    invariant every k in 0..used {
      is_placed(
        truly_placed,
        k,
        skeleton,
        animation.pose_at(first + k),
        animation.offsets_at(first + k),
        at,
      )
    }

    invariant every k in 0..lanes { grew((old chords_squared)[k], chords_squared[k]) }
    invariant every done in skeleton.order[..at] {
      every k in 0..used {
        covers(chords_squared[k], chord_squared_at(clip, animation, done, first + k))
      }
    }

    turns = wide.widened(k => poses[pose_starts[k] + joint])
    true_turns = wide.widened(k => true_poses[pose_starts[k] + joint])
    prove every k in 0..used {
      identical(turn_in(turns, k), geometry.widen(clip.pose_at(first + k)[joint]))
    }

    prove every k in 0..used {
      identical(turn_in(true_turns, k), geometry.widen(animation.pose_at(first + k)[joint]))
    }

    raise(
      edit chords_squared,
      k => geometry.unit_chord_squared(turn_in(turns, k), turn_in(true_turns, k)),
    )
    prove every k in 0..used {
      covers(chords_squared[k], chord_squared_at(clip, animation, joint, first + k))
    }

    spec before = placed
    spec truly_before = truly_placed
    skeleton.place_lanes(joint, turns, sampled_offsets(clip, joint, first, used), edit placed)
    skeleton.place_lanes(
      joint,
      true_turns,
      true_offsets(animation, joint, first, used),
      edit truly_placed,
    )
    prove every k in 0..used {
      is_placed(placed, k, skeleton, clip.pose_at(first + k), clip.offsets_at(first + k), at + 1)
    } by {
      places_one_more(
        before,
        placed,
        k,
        skeleton,
        clip.pose_at(first + k),
        clip.offsets_at(first + k),
        at,
      )
    }

    prove every k in 0..used {
      is_placed(
        truly_placed,
        k,
        skeleton,
        animation.pose_at(first + k),
        animation.offsets_at(first + k),
        at + 1,
      )
    } by {
      places_one_more(
        truly_before,
        truly_placed,
        k,
        skeleton,
        animation.pose_at(first + k),
        animation.offsets_at(first + k),
        at,
      )
    }
  }
}

// A joint's offsets at a few frames. Spare lanes repeat the last one.
inline fn sampled_offsets(clip: Clip, joint: Int, first: Size, used: Size) -> Points {
  proved require 0 <= joint < clip.skeleton.joints.size
    and 1 <= used <= lanes
    and first + used <= clip.frame_count

  claim every k in 0..used {
    identical(point_in(result, k), clip.offsets_at(first + k)[joint].to_f64())
  }

  if not clip.is_sliding(joint) { return wide.repeated(clip.skeleton.joints[joint].offset) }
  wide.points_by_lane(k => clip.offset(first + min(k, used - 1), joint).to_f64())
}

inline fn true_offsets(animation: Animation, joint: Int, first: Size, used: Size) -> Points {
  proved require 0 <= joint < animation.skeleton.joints.size
    and 1 <= used <= lanes
    and first + used <= animation.frame_count

  claim every k in 0..used {
    identical(point_in(result, k), animation.offsets_at(first + k)[joint].to_f64())
  }

  some(own) =
    animation.slides[joint] else return wide.repeated(animation.skeleton.joints[joint].offset)
  wide.points_by_lane(k => own.offsets[first + min(k, used - 1)].to_f64())
}

// Returns how many times a marker is outside its tolerance in the frames that were placed.
simd fn measure_markers(
  clip: Clip,
  animation: Animation,
  markers: [Marker],
  start: Size,
  first: Size,
  used: Size,
  tolerances: [List<F64>],
  placed: [Placements],
  truly_placed: [Placements],
  edit distances: [Row],
) -> Int {
  proved require can_measure(clip, animation, markers) and used <= lanes
  proved require are_placed(placed, truly_placed, clip, animation, start + first, used)
  proved require distances.size == markers.size and tolerances.size == markers.size
  proved require every index, marker in markers {
    first + lanes <= tolerances[index].size and every k in 0..used {
      marker.is_limit(tolerances[index][first + k], start + first + k)
    }
  }

  claim result >= 0
  claim (result == 0)
    == keeps_markers(clip, animation, markers, start + first, start + first + used)
  claim every index in 0..markers.size {
    every k in 0..lanes { grew((old distances)[index][k], distances[index][k]) }
  }

  claim every index, marker in markers {
    every k in 0..used {
      covers(distances[index][k], distance_at(clip, animation, marker, start + first + k))
    }
  }

  var breach_count = 0
  for index, marker in markers {
    found = distances_of(marker, placed, truly_placed)
    prove every k in 0..used {
      identical(found[k], distance_at(clip, animation, marker, start + first + k))
    } by {
      lane_has_distance(placed, truly_placed, k, clip, animation, marker, start + first + k)
    }

    raise(edit distances[index], k => found[k])
    breaches = count_over(found, tolerances[index][first..first + lanes], used)
    prove (breaches == 0) == every frame in start + first..start + first + used {
      marker.allows(distance_at(clip, animation, marker, frame), frame)
    }

    breach_count += breaches
  }

  breach_count
}

inline fn distances_of(marker: Marker, placed: [Placements], truly_placed: [Placements]) -> Row {
  claim every k in 0..lanes {
    identical(result[k], lane_distance(marker, placed, truly_placed, k))
  }

  (positions, true_positions) = (marker.positions(placed), marker.positions(truly_placed))
  var distances = [0.0; lanes]
  for k in 0..lanes {
    distances[k] = (point_in(positions, k) - point_in(true_positions, k)).length()
  }

  distances
}

// Counts the first `used` distances that aren't within their limits.
inline fn count_over(distances: Row, limits: [F64], used: Size) -> Int {
  require limits.size == lanes
  proved require used <= lanes

  claim result >= 0 and (result == 0) == every k in 0..used { distances[k] <= limits[k] }

  var count = 0
  for k in 0..lanes { count += Int(k < used and not (distances[k] <= limits[k])) }
  count
}

inline fn raise(edit row: Row, next: fn(wide.Lane) -> F64) {
  claim every k in 0..lanes { identical(row[k], max((old row)[k], next(k))) }

  for k in 0..lanes { row[k] = max(row[k], next(k)) }
}

fn largest(row: Row) -> F64 {
  claim every number in row { covers(result, number) }

  row.max() else panic("a row isn't empty")
}
