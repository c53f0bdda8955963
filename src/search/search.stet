// Shares out each marker's tolerance among the joints above it, and has each joint's track fitted.
//
// Joints are settled parents first. Each is judged by the drift that its markers really have, with
// its ancestors' savings in place and its descendants still exact. If the root could spend the
// whole tolerance, nothing would be left for the rest, so the limit rises along the chain and only
// reaches the tolerance at the last joint that moves. What one joint leaves unspent passes on to
// the next. A joint that slides counts twice: its offsets are settled first, and then its turns.
//
// Since the limit never falls, keeping a track exact is always in bounds, and the search can't
// fail. That isn't proved, so approval.stet checks each clip.

import parallel
import ../animation { Animation }
import ../chains { Chains }
import ../clip/clip { Clip }
import ../clip/offset_track { OffsetTrack }
import ../clip/stored_offsets { StoredOffsets }
import ../clip/track { Track, segment_size }
import ../geometry { Offset, Point }
import ../lanes/rows
import ../lanes/wide { Placements, Points, Turns, lanes, point_in, points_by_lane, turn_in }
import ../marker { Marker }
import ../schedule { Schedule }
import ./constants { Constants }
import ./judge { Judge }
import ./offset_fit
import ./rotation_fit { Fitter }
import ./series { FrameCount, Series }
import ./spread { Spread }

// What's the same for every segment.
type Job {
  animation: read Animation,
  markers: [Marker],
  schedules: List<Schedule>,
  max_angle: F64,
  chains: Chains,
  constants: Constants,
}

// What's the same for every joint of one segment. Each list has an item for each joint.
type Segment {
  job: read Job,
  start: Size,
  frame_count: FrameCount,
  // Constant joints count as true here, since what they cost is out of the allowances.
  rotations: List<Series>,
  spreads: List<Spread>,
  offsets: List<Offsets>,
  ranks: List<Ranks>,
}

// A joint's true offsets in one segment. They're fixed if it doesn't slide, and constant if the
// clip stores just one. That one counts as true, as a constant rotation does.
type Offsets = fixed(Offset) | constant(Offset) | moving([Offset])

// How many rotations and offsets move in one segment, from the root down to a joint's offsets, and
// then down to its turns. Offsets that are still in this segment take no share, and have no rank.
type Ranks { of_offsets: Int? = none, of_turns: Int = 0 }

// One joint's tracks in one segment. It has none for what's constant.
type Tracks { rotations: Track?, offsets: OffsetTrack? }

// One segment's tracks. The offsets are listed with their joints.
type Packed { rotations: List<u8>, offsets: List<(Int, OffsetTrack)> }

// A short clip has too few segments to keep the cores busy, so its branches are settled at the same
// time too, down to this many forks from a root. That reaches a humanoid's fingers.
const max_forks = 3
const short_clip_size = 64 * segment_size

const row_count = segment_size / lanes

// A marker's true position at each frame, in the space of the last joint above it that was settled.
type Aim {
  // The rank of the turns of the marker's joint.
  rank: Int = 0,
  // As the true joint sees it. That's also where the shrunk joint carries the marker.
  from_true: [Points; row_count] = [[[0.0; lanes]; 3]; row_count],
  // As the shrunk joint sees it.
  from_shrunk: [Points; row_count] = [[[0.0; lanes]; 3]; row_count],
  // How far apart the two may be, once every joint is settled.
  allowances: [wide.Row; row_count] = [[0.0; lanes]; row_count],
}

pub fn shrunk_clip(animation: Animation, markers: [Marker], max_angle: F64) -> Clip {
  claim identical(result.skeleton, animation.skeleton)
  claim result.frame_count == animation.frame_count

  chains = Chains.new(animation, markers)
  frozen = constants.find(animation, markers, chains, max_angle)
  schedules = markers.map(marker => Schedule.new(marker, animation.frame_count))
  job = Job { animation, markers, schedules, max_angle, chains, constants: frozen }
  packed = parallel.filled_by(animation.frame_count.ceil_div(segment_size), segment => {
    start = segment * segment_size
    job.packed(start, min(animation.frame_count - start, segment_size))
  })

  var segments = List<List<u8>>(), tracks = animation.slides.map(_ => List<OffsetTrack>())
  for Packed { rotations, offsets } in take packed {
    segments.push(rotations)
    for (joint, own) in take offsets { tracks[joint].push(own) }
  }

  var slides = List<StoredOffsets?>()
  for joint, own in take tracks {
    slides.push(match job.constants.offsets[joint] {
      some(offset) => :constant(offset)
      none if own.is_empty() => none
      none => :tracks(own)
    })
  }

  clip.assemble(
    animation.skeleton, animation.frame_count, job.constants.rotations, segments, slides,
  )
}

fn Job.packed(self, start: Size, frame_count: FrameCount) -> Packed {
  segment = Segment.of(self, start, frame_count)
  var aims = segment.first_aims(), packed = Packed { rotations: [], offsets: [] }
  forks = if @animation.frame_count <= short_clip_size { max_forks } else { 0 }
  tracks = segment.settled_branches(@chains.joints.items, edit aims, forks)
  for joint, run in @chains.joints.below {
    if tracks[run.start].rotations is some(own) { own.write(edit packed.rotations) }
    if tracks[run.start].offsets is some(own) { packed.offsets.push((joint, own)) }
  }

  packed
}

// Settles some whole branches of the skeleton, given their joints and their markers' aims as
// `Chains` lists them. Returns each of those joints' tracks.
fn Segment.settled_branches(
  self,
  joints: [Int],
  edit aims: [Aim],
  forks_left: Size,
) -> List<Tracks> {
  chains = @job.chains
  var judge = Judge.new(@frame_count, @job.max_angle)
  var fitter = Fitter.new()
  var tracks = List<Tracks>()
  first_aim = chains.markers.below[joints[0]].start
  for at, joint in joints {
    run = chains.markers.below[joint]
    edit rest = aims[run.start - first_aim..]
    is_fork = chains.joints.below[joint].size < joints.size - at
    if is_fork and forks_left > 0 {
      tracks.append(@settled_in_parallel(joints[at..], edit rest, forks_left - 1))
      break
    }

    tracks.push(@settled_joint(joint, edit rest[..run.size], edit judge, edit fitter))
  }

  tracks
}

// Like `settled_branches`, but shares the branches out among the cores.
fn Segment.settled_in_parallel(
  self,
  joints: [Int],
  edit aims: [Aim],
  forks_left: Size,
) -> List<Tracks> {
  chains = @job.chains
  branches = chains.branches(joints)
  first_aim = chains.markers.below[joints[0]].start
  var bounds = branches.map(branch => chains.markers.below[branch[0]].start - first_aim)
  bounds.push(aims.size)
  settled = parallel.map_parts(edit aims, bounds, (index, edit own_aims) => {
    // allow(may-not-terminate): each call has fewer forks left, so it goes at most 3 deep.
    @settled_branches(branches[index], edit own_aims, forks_left)
  })

  var tracks = List<Tracks>()
  for branch_tracks in take settled { tracks.append(branch_tracks) }
  tracks
}

// Fits one joint's tracks, and takes the aims of the markers below it into its own space.
fn Segment.settled_joint(
  self,
  joint: Int,
  edit aims: [Aim],
  edit judge: Judge,
  edit fitter: Fitter,
) -> Tracks {
  offsets = @settled_offsets(joint, edit aims)
  is_constant = @job.constants.rotations[joint] is not none
  rotations: Track? = if is_constant { none } else { @fitted(joint, aims, edit judge, edit fitter) }
  @carry_aims(joint, rotations, edit aims)
  Tracks { rotations, offsets }
}

simd fn Segment.of(job: Job, start: Size, frame_count: FrameCount) -> Segment {
  skeleton = job.animation.skeleton
  joint_count = skeleton.joints.size
  poses = job.animation.rotations[start * joint_count..]
  var rotations = List.filled(joint_count, series.empty)
  for joint, edit by_frame in rotations {
    if job.constants.rotations[joint] is some(constant) {
      for part in 0..4 { by_frame[part].fill(constant.parts[part]) }
    } else {
      series.fill(edit by_frame, frame_count, frame => poses[frame * joint_count + joint])
    }
  }

  spreads = rotations.map(by_frame => Spread.of(by_frame, frame_count))
  offsets = List.filled_by(joint_count, joint => job.offsets(joint, start, frame_count))
  var ranks = List.filled(joint_count, Ranks {})
  for joint in skeleton.order {
    above = if skeleton.joints[joint].parent is some(parent) { ranks[parent].of_turns } else { 0 }
    of_offsets: Int? = if offsets[joint].are_still() { none } else { above + 1 }
    of_turns = (of_offsets else above) + Int(not spreads[joint].is_still())
    ranks[joint] = Ranks { of_offsets, of_turns }
  }

  Segment { job, start, frame_count, rotations, spreads, offsets, ranks }
}

inline fn Job.offsets(self, joint: Int, start: Size, frame_count: FrameCount) -> Offsets {
  some(slide) =
    @animation.slides[joint] else return :fixed(@animation.skeleton.joints[joint].offset)
  if @constants.offsets[joint] is some(offset) { return :constant(offset) }
  :moving(slide.offsets[start..start + frame_count])
}

inline fn Offsets.are_still(self) -> Bool {
  match self {
    :fixed(_) | :constant(_) => true
    :moving(offsets) => offsets.all(offset => offset == offsets[0])
  }
}

// What's still to be taken out of a joint's aims when its turns are settled.
inline fn Offsets.left_for_turns(self) -> Point {
  match self {
    :fixed(offset) => offset.to_f64()
    :constant(_) | :moving(_) => Point.zero()
  }
}

// How many rows of F64s it takes to cover the frames' rows of F32s.
inline fn Segment.rows_used(self) -> Int { @frame_count.round_up(rows.lanes) / lanes }

// Returns each marker's aim, in the character's space.
simd fn Segment.first_aims(self) -> List<Aim> {
  skeleton = @job.animation.skeleton
  listed = @job.chains.markers.items
  var aims = List.filled(listed.size, Aim {})
  var placements = List<Placements>.filled(skeleton.joints.size, [[0.0; lanes]; 7])
  for row in 0..@rows_used() {
    for joint in skeleton.order {
      if @job.chains.markers_below(joint).is_empty() { continue }
      turns = turns_in(@rotations[joint], row)
      skeleton.place_lanes(joint, turns, @offsets_in(joint, row), edit placements)
    }

    for at, index in listed {
      positions = @job.markers[index].positions(placements)
      edit aim = aims[at]
      for axis in 0..3 {
        aim.from_true[row][axis] = positions[axis]
        aim.from_shrunk[row][axis] = positions[axis]
      }
    }
  }

  for at, index in listed {
    edit aim = aims[at]
    aim.rank = @ranks[@job.markers[index].joint].of_turns
    var tolerances = @job.schedules[index].tolerances(@start, @frame_count)
    tolerances.grow_to(segment_size, tolerances[@frame_count - 1])
    (frozen_drift, rounding) = (@job.constants.drifts[index], @job.chains.rounding[index])
    for row in 0..row_count {
      for k in 0..lanes {
        aim.allowances[row][k] = tolerances[row * lanes + k] - frozen_drift - rounding
      }
    }
  }

  aims
}

// Returns a track if the joint's offsets need one. A fixed offset is left in the aims, since it
// costs less to take it out along with the turns.
fn Segment.settled_offsets(self, joint: Int, edit aims: [Aim]) -> OffsetTrack? {
  fitted: OffsetTrack? = match @offsets[joint] {
    :fixed(_) => return none
    :constant(_) => none
    :moving(offsets) => offset_fit.smallest_track(offsets, @rooms(joint, aims))
  }

  @slide_aims(joint, fitted, edit aims)
  fitted
}

// How far a joint's offset may be off at each frame.
fn Segment.rooms(self, joint: Int, aims: [Aim]) -> List<F64> {
  var rooms = List.filled(@frame_count, @job.animation.limit(joint))
  rank = @ranks[joint].of_offsets else return rooms

  // A frame's room is enough even if the error points the same way as the drift so far.
  for aim in aims {
    share = aim.share(rank)
    for frame, edit room in rooms {
      (row, k) = (frame / lanes, frame % lanes)
      drift = point_in(aim.from_true[row], k) - point_in(aim.from_shrunk[row], k)
      room = min(room, aim.allowances[row][k] * share - drift.length())
    }
  }

  rooms
}

// Takes a sliding joint's offsets out of its aims, now that they're settled. A constant offset has
// no track.
simd fn Segment.slide_aims(self, joint: Int, offsets: OffsetTrack?, edit aims: [Aim]) {
  if aims.is_empty() { return }

  for row in 0..@rows_used() {
    truth = @offsets_in(joint, row)
    shrunk = match offsets {
      some(own) => points_by_lane(k => own.at(@frame_in(row, k)).to_f64())
      none => truth
    }

    for edit aim in aims {
      subtract(edit aim.from_true[row], truth)
      subtract(edit aim.from_shrunk[row], shrunk)
    }
  }
}

inline fn Segment.offsets_in(self, joint: Int, row: Int) -> Points {
  match @offsets[joint] {
    :fixed(offset) | :constant(offset) => wide.repeated(offset)
    :moving(offsets) => points_by_lane(k => offsets[@frame_in(row, k)].to_f64())
  }
}

// Spare lanes repeat the last frame.
inline fn Segment.frame_in(self, row: Int, k: wide.Lane) -> Int {
  min(row * lanes + k, @frame_count - 1)
}

// Drifts from different joints seldom point the same way, so they add up as a square root.
inline fn Aim.share(self, rank: Int) -> F64 { (F64(rank) / F64(@rank)).sqrt() }

simd fn Segment.fitted(
  self,
  joint: Int,
  aims: [Aim],
  edit judge: Judge,
  edit fitter: Fitter,
) -> Track {
  if @spreads[joint].is_still() { return :held(series.rotation(@rotations[joint], 0)) }

  judge.start_joint(@rotations[joint])
  offset = @offsets[joint].left_for_turns()
  for aim in aims {
    share = aim.share(@ranks[joint].of_turns)
    has_room = judge.add_marker(first => {
      row = first / lanes
      arms = seen_from(offset, aim.from_true[row])
      carried = seen_from(offset, aim.from_shrunk[row])
      var limits = [0.0; lanes]
      for k in 0..lanes { limits[k] = aim.allowances[row][k] * share }
      (arms, points_by_lane(k => point_in(arms, k) - point_in(carried, k)), limits)
    })

    if not has_room { return rotation_fit.exact_track(judge) }
  }

  fitter.smallest_track(judge, @spreads[joint])
}

// Takes aims from the space of a joint's parent into the joint's own, now that it's settled. A
// constant joint has no track.
simd fn Segment.carry_aims(self, joint: Int, joint_track: Track?, edit aims: [Aim]) {
  // An aim is only needed while there's a joint that moves between here and its marker.
  rank = @ranks[joint].of_turns
  if aims.all(aim => aim.rank == rank) { return }

  var shrunk = @rotations[joint]
  if joint_track is some(fitted) { series.sample(fitted, @frame_count, edit shrunk) }
  var true_turns = [[[0.0; lanes]; 4]; row_count], shrunk_turns = copy true_turns
  for row in 0..@rows_used() {
    true_turns[row] = turns_in(@rotations[joint], row)
    shrunk_turns[row] = turns_in(shrunk, row)
  }

  offset = @offsets[joint].left_for_turns()
  for edit aim in aims {
    if aim.rank == rank { continue }
    for row in 0..@rows_used() {
      carry(edit aim.from_true[row], offset, true_turns[row])
      carry(edit aim.from_shrunk[row], offset, shrunk_turns[row])
    }
  }
}

inline fn turns_in(rotations: Series, row: Int) -> Turns {
  require 0 <= row < row_count

  wide.turns_by_lane(k => geometry.widen(series.rotation(rotations, row * lanes + k)))
}

inline fn seen_from(offset: Point, points: Points) -> Points {
  points_by_lane(k => point_in(points, k) - offset)
}

inline fn subtract(edit points: Points, offsets: Points) {
  for axis in 0..3 {
    for k in 0..lanes { points[axis][k] -= offsets[axis][k] }
  }
}

inline fn carry(edit points: Points, offset: Point, turns: Turns) {
  turned = points_by_lane(k => turn_in(turns, k).inverse().rotate(point_in(points, k) - offset))
  for axis in 0..3 { points[axis] = turned[axis] }
}
