// Shares out each marker's tolerance among the joints above it, and has each joint's track fitted.
//
// Joints are settled parents first. Each is judged by the drift that its markers really have, with
// its ancestors' savings in place and its descendants still exact. If the root could spend the
// whole tolerance, nothing would be left for the rest, so the limit rises along the chain and only
// reaches the tolerance at the last joint that moves. What one joint leaves unspent passes on to
// the next.
//
// Since the limit never falls, keeping a track exact is always in bounds, and the search can't
// fail.

import parallel
import extra/space
import ./animation { Animation }
import ./chains { Chains }
import ./clip { Clip }
import ./constants { Constants }
import ./fit
import ./geometry { Point, Rotation }
import ./judge { Judge, Lever }
import ./marker { Marker }
import ./spread { Spread }
import ./track { Track, segment_size }

// What's the same for every segment.
type Job {
  animation: read Animation,
  markers: [Marker],
  max_angle: F64,
  chains: Chains,
  constants: Constants,
}

// A marker's true position at one frame, in the space of the last joint above it that was settled.
type Aim {
  // As the true joint sees it. That's also where the shrunk joint carries the marker.
  from_true: Point,
  // As the shrunk joint sees it.
  from_shrunk: Point,
  // How far apart the two may be, once every joint is settled.
  allowance: F64,
}

pub fn shrunk_clip(animation: Animation, markers: [Marker], max_angle: F64) -> Clip {
  claim identical(result.skeleton, animation.skeleton)
  claim result.frame_count == animation.frame_count

  chains = Chains.new(animation.skeleton, markers)
  frozen = constants.find(animation, markers, chains, max_angle)
  job = Job { animation, markers, max_angle, chains, constants: frozen }
  segments = parallel.filled_by(animation.frame_count.ceil_div(segment_size), segment => {
    start = segment * segment_size
    job.segment_tracks(start, min(animation.frame_count - start, segment_size))
  })

  clip.assemble(animation.skeleton, animation.frame_count, job.constants.rotations, segments)
}

// Returns a track for each joint that isn't constant.
simd fn Job.segment_tracks(self, start: Size, count: Size) -> List<Track> {
  skeleton = @animation.skeleton

  // Constant joints count as true from here on, since what they cost is out of the allowances.
  rotations = List.filled_by(skeleton.joints.size, joint => {
    List.filled_by(count, at => @constants.rotations[joint] else @animation.pose(start + at)[joint])
  })

  var aims = @first_aims(rotations, start, count)
  ranks = @ranks(rotations)
  var tracks = List<Track?>.filled(skeleton.joints.size, none)
  for joint in skeleton.order {
    below = @chains.markers_below[joint]
    offset = skeleton.joints[joint].offset.to_f64()
    for marker in below {
      for edit aim in aims[marker] { aim.step_to(offset) }
    }

    if @constants.rotations[joint] is none {
      tracks[joint] = @fitted(joint, rotations[joint], aims, ranks)
    }

    if below.is_empty() { continue }
    shrunk = tracks[joint]?.rotations(count) else rotations[joint]
    for at in 0..count {
      true_turn = geometry.widen(rotations[joint][at]).inverse()
      shrunk_turn = geometry.widen(shrunk[at]).inverse()
      for marker in below { aims[marker][at].turn(true_turn, shrunk_turn) }
    }
  }

  tracks.filter_map(joint_track => joint_track)
}

// Returns each marker's aim at each frame, in the character's space.
inline fn Job.first_aims(
  self,
  rotations: [List<Rotation>],
  start: Size,
  count: Size,
) -> List<List<Aim>> {
  tolerances = @markers.map(marker => marker.tolerances(start, count))
  var aims = List.filled(@markers.size, List<Aim>())
  var placements = List.filled(rotations.size, space.Pose<F64>.identity())
  for at in 0..count {
    @animation.skeleton.place(rotations.map(by_frame => by_frame[at]), edit placements)
    for index, marker in @markers {
      position = marker.position(placements)
      allowance = tolerances[index][at] - @constants.drifts[index] - @chains.rounding[index]
      aims[index].push(Aim { from_true: position, from_shrunk: position, allowance })
    }
  }

  aims
}

// For each joint, counts the joints that move in this segment, from the root down to that one.
inline fn Job.ranks(self, rotations: [List<Rotation>]) -> List<Int> {
  skeleton = @animation.skeleton
  var ranks = List.filled(skeleton.joints.size, 0)
  for joint in skeleton.order {
    above = if skeleton.joints[joint].parent is some(parent) { ranks[parent] } else { 0 }
    ranks[joint] = above + Int(not Spread.of(rotations[joint]).is_still())
  }

  ranks
}

inline fn Job.fitted(
  self,
  joint: Int,
  rotations: [Rotation],
  aims: [List<Aim>],
  ranks: [Int],
) -> Track {
  if Spread.of(rotations).is_still() { return :held(rotations[0]) }

  // Drifts from different joints seldom point the same way, so they add up as a square root.
  below = @chains.markers_below[joint]
  shares = below.map(marker => (F64(ranks[joint]) / F64(ranks[@markers[marker].joint])).sqrt())
  var levers = List<Lever>()
  levers.reserve(rotations.size * below.size)
  for at in 0..rotations.size {
    for index, marker in below {
      aim = aims[marker][at]
      lever = Lever.of(
        aim.from_true,
        aim.from_true - aim.from_shrunk,
        aim.allowance * shares[index],
      ) else return :exact(copy rotations)
      levers.push(lever)
    }
  }

  fit.smallest_track(Judge.new(copy rotations, levers, @max_angle))
}

// These two take an aim from a parent's space into its child's.
inline fn Aim.step_to(edit self, offset: Point) {
  @from_true -= offset
  @from_shrunk -= offset
}

inline fn Aim.turn(edit self, true_turn: space.Quat<F64>, shrunk_turn: space.Quat<F64>) {
  @from_true = true_turn.rotate(@from_true)
  @from_shrunk = shrunk_turn.rotate(@from_shrunk)
}
