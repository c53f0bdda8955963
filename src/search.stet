// Shares out each marker's tolerance among the joints above it, and has each joint's track fitted.
//
// Joints are settled parents first. Each is judged by the drift that its markers really have, with
// its ancestors' savings in place and its descendants still exact. If the root could spend the
// whole tolerance, nothing would be left for the rest, so the limit rises along the chain and only
// reaches the tolerance at the last joint that moves. What one joint leaves unspent passes on to
// the next.
//
// Since the limit never falls, keeping a track exact is always in bounds, and the search can't
// fail. That isn't proved, so approval.stet checks each clip.

import parallel
import ./animation { Animation }
import ./chains { Chains }
import ./clip { Clip }
import ./constants { Constants }
import ./fit { Fitter }
import ./geometry { Point }
import ./judge { Judge }
import ./marker { Marker }
import ./rows
import ./schedule { Schedule }
import ./series { FrameCount, Series }
import ./spread { Spread }
import ./track { Track, segment_size }
import ./wide { Placements, Points, Turns, lanes, point_in, points_by_lane, turn_in }

// What's the same for every segment.
type Job {
  animation: read Animation,
  markers: [Marker],
  schedules: List<Schedule>,
  max_angle: F64,
  chains: Chains,
  constants: Constants,
}

// What's the same for every joint of one segment. Each list has an item for each joint.
type Segment {
  job: read Job,
  frame_count: FrameCount,
  // Constant joints count as true here, since what they cost is out of the allowances.
  rotations: List<Series>,
  spreads: List<Spread>,
  // How many joints move in this segment, from the root down to this one.
  ranks: List<Int>,
}

// A short clip has too few segments to keep the cores busy, so its branches are settled at the same
// time too, down to this many forks from a root. That reaches a humanoid's fingers.
const max_forks = 3
const short_clip_size = 64 * segment_size

const row_count = segment_size / lanes

// A marker's true position at each frame, in the space of the last joint above it that was settled.
type Aim {
  // The rank of the marker's joint.
  rank: Int = 0,
  // As the true joint sees it. That's also where the shrunk joint carries the marker.
  from_true: [Points; row_count] = [[[0.0; lanes]; 3]; row_count],
  // As the shrunk joint sees it.
  from_shrunk: [Points; row_count] = [[[0.0; lanes]; 3]; row_count],
  // How far apart the two may be, once every joint is settled.
  allowances: [wide.Row; row_count] = [[0.0; lanes]; row_count],
}

pub fn shrunk_clip(animation: Animation, markers: [Marker], max_angle: F64) -> Clip {
  claim identical(result.skeleton, animation.skeleton)
  claim result.frame_count == animation.frame_count

  chains = Chains.new(animation, markers)
  frozen = constants.find(animation, markers, chains, max_angle)
  schedules = markers.map(marker => Schedule.new(marker, animation.frame_count))
  job = Job { animation, markers, schedules, max_angle, chains, constants: frozen }
  segments = parallel.filled_by(animation.frame_count.ceil_div(segment_size), segment => {
    start = segment * segment_size
    job.segment_bytes(start, min(animation.frame_count - start, segment_size))
  })

  clip.assemble(animation.skeleton, animation.frame_count, job.constants.rotations, segments)
}

// Returns the bytes of a track for each joint that isn't constant.
fn Job.segment_bytes(self, start: Size, frame_count: FrameCount) -> List<u8> {
  segment = Segment.of(self, start, frame_count)
  var aims = segment.first_aims(start), bytes = List<u8>()
  forks = if @animation.frame_count <= short_clip_size { max_forks } else { 0 }
  tracks = segment.settled(@chains.joints.items, edit aims, forks)
  for run in @chains.joints.below {
    if tracks[run.start] is some(joint_track) { joint_track.write(edit bytes) }
  }

  bytes
}

// Settles some whole branches of the skeleton, given their joints and their markers' aims as
// `Chains` lists them. Returns each of those joints' tracks, or none for one that's constant.
fn Segment.settled(self, joints: [Int], edit aims: [Aim], forks_left: Size) -> List<Track?> {
  chains = @job.chains
  var judge = Judge.new(@frame_count, @job.max_angle)
  var fitter = Fitter.new()
  var tracks = List<Track?>()
  first_aim = chains.markers.below[joints[0]].start
  for at, joint in joints {
    if forks_left > 0 and chains.joints.below[joint].size < joints.size - at {
      branches = chains.branches(joints[at..])
      var bounds = branches.map(branch => chains.markers.below[branch[0]].start - first_aim)
      bounds.push(aims.size)
      settled = parallel.map_parts(edit aims, bounds, (index, edit own_aims) => {
        // allow(may-not-terminate): each call has fewer forks left, so it goes at most 3 deep.
        @settled(branches[index], edit own_aims, forks_left - 1)
      })

      for branch_tracks in take settled { tracks.append(branch_tracks) }
      break
    }

    run = chains.markers.below[joint]
    edit below = aims[run.start - first_aim..run.end() - first_aim]
    is_constant = @job.constants.rotations[joint] is not none
    tracks.push(if is_constant { none } else { @fitted(joint, below, edit judge, edit fitter) })
    @carry_aims(joint, tracks[at], edit below)
  }

  tracks
}

simd fn Segment.of(job: Job, start: Size, frame_count: FrameCount) -> Segment {
  skeleton = job.animation.skeleton
  joint_count = skeleton.joints.size
  poses = job.animation.rotations[start * joint_count..]
  var rotations = List.filled(joint_count, series.empty)
  for joint, edit by_frame in rotations {
    if job.constants.rotations[joint] is some(constant) {
      for part in 0..4 { by_frame[part].fill(constant.parts[part]) }
    } else {
      series.fill(edit by_frame, frame_count, frame => poses[frame * joint_count + joint])
    }
  }

  spreads = rotations.map(by_frame => Spread.of(by_frame, frame_count))
  var ranks = List.filled(joint_count, 0)
  for joint in skeleton.order {
    above = if skeleton.joints[joint].parent is some(parent) { ranks[parent] } else { 0 }
    ranks[joint] = above + Int(not spreads[joint].is_still())
  }

  Segment { job, frame_count, rotations, spreads, ranks }
}

// How many rows of F64s it takes to cover the frames' rows of F32s.
inline fn Segment.rows_used(self) -> Int { @frame_count.round_up(rows.lanes) / lanes }

// Returns each marker's aim, in the character's space.
simd fn Segment.first_aims(self, start: Size) -> List<Aim> {
  skeleton = @job.animation.skeleton
  listed = @job.chains.markers.items
  var aims = List.filled(listed.size, Aim {})
  var placements = List<Placements>.filled(skeleton.joints.size, [[0.0; lanes]; 7])
  for row in 0..@rows_used() {
    for joint in skeleton.order {
      if @job.chains.markers_below(joint).is_empty() { continue }
      skeleton.place_lanes(
        joint,
        turns_in(@rotations[joint], row),
        wide.repeated(skeleton.joints[joint].offset),
        edit placements,
      )
    }

    for at, index in listed {
      positions = @job.markers[index].positions(placements)
      edit aim = aims[at]
      for axis in 0..3 {
        aim.from_true[row][axis] = positions[axis]
        aim.from_shrunk[row][axis] = positions[axis]
      }
    }
  }

  for at, index in listed {
    edit aim = aims[at]
    aim.rank = @ranks[@job.markers[index].joint]
    var tolerances = @job.schedules[index].tolerances(start, @frame_count)
    tolerances.grow_to(segment_size, tolerances[@frame_count - 1])
    (frozen_drift, rounding) = (@job.constants.drifts[index], @job.chains.rounding[index])
    for row in 0..row_count {
      for k in 0..lanes {
        aim.allowances[row][k] = tolerances[row * lanes + k] - frozen_drift - rounding
      }
    }
  }

  aims
}

simd fn Segment.fitted(
  self,
  joint: Int,
  aims: [Aim],
  edit judge: Judge,
  edit fitter: Fitter,
) -> Track {
  if @spreads[joint].is_still() { return :held(series.rotation(@rotations[joint], 0)) }

  judge.start_joint(@rotations[joint])
  offset = @job.animation.skeleton.joints[joint].offset.to_f64()
  for aim in aims {
    // Drifts from different joints seldom point the same way, so they add up as a square root.
    share = (F64(@ranks[joint]) / F64(aim.rank)).sqrt()
    has_room = judge.add_marker(first => {
      row = first / lanes
      arms = seen_from(offset, aim.from_true[row])
      carried = seen_from(offset, aim.from_shrunk[row])
      var limits = [0.0; lanes]
      for k in 0..lanes { limits[k] = aim.allowances[row][k] * share }
      (arms, points_by_lane(k => point_in(arms, k) - point_in(carried, k)), limits)
    })

    if not has_room { return fit.exact_track(judge) }
  }

  fitter.smallest_track(judge, @spreads[joint])
}

// Takes aims from the space of a joint's parent into the joint's own, now that it's settled. A
// constant joint has no track.
simd fn Segment.carry_aims(self, joint: Int, joint_track: Track?, edit aims: [Aim]) {
  // An aim is only needed while there's a joint that moves between here and its marker.
  rank = @ranks[joint]
  if aims.all(aim => aim.rank == rank) { return }

  var shrunk = @rotations[joint]
  if joint_track is some(fitted) { series.sample(fitted, @frame_count, edit shrunk) }
  var true_turns = [[[0.0; lanes]; 4]; row_count], shrunk_turns = copy true_turns
  for row in 0..@rows_used() {
    true_turns[row] = turns_in(@rotations[joint], row)
    shrunk_turns[row] = turns_in(shrunk, row)
  }

  offset = @job.animation.skeleton.joints[joint].offset.to_f64()
  for edit aim in aims {
    if aim.rank == rank { continue }
    for row in 0..@rows_used() {
      carry(edit aim.from_true[row], offset, true_turns[row])
      carry(edit aim.from_shrunk[row], offset, shrunk_turns[row])
    }
  }
}

inline fn turns_in(rotations: Series, row: Int) -> Turns {
  require 0 <= row < row_count

  wide.turns_by_lane(k => geometry.widen(series.rotation(rotations, row * lanes + k)))
}

inline fn seen_from(offset: Point, points: Points) -> Points {
  points_by_lane(k => point_in(points, k) - offset)
}

inline fn carry(edit points: Points, offset: Point, turns: Turns) {
  turned = points_by_lane(k => turn_in(turns, k).inverse().rotate(point_in(points, k) - offset))
  for axis in 0..3 { points[axis] = turned[axis] }
}
