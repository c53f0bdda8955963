// The search, written out one joint and one frame at a time, and compared with the tuned one.

import clipshrink {
  Animation, Marker, Offset, Point, Rotation, Skeleton, default_max_angle, shrink,
}
import math { pi }
import random
import extra/space
import ../bench/library/humanoid
import ../src/chains { Chains }
import ../src/clip/clip
import ../src/clip/offset_track { OffsetTrack }
import ../src/clip/stored_offsets { StoredOffsets }
import ../src/clip/track { Track, segment_size }
import ../src/geometry
import ../src/search/constants { Constants }
import ../src/search/offset_fit
import ./helpers/random_rigs { FrameCount, Motions, random_rig }
import ./helpers/rigs { two_degrees }
import ./helpers/segments { packed }
import ./plain_fit { Judge, Lever, spread_of }

type Job {
  animation: read Animation,
  markers: [Marker],
  max_angle: F64,
  chains: Chains,
  constants: Constants,
}

type Aim { from_true: Point, from_shrunk: Point, allowance: F64 }

fn plain_bytes(animation: Animation, markers: [Marker], max_angle: F64) -> List<u8> {
  chains = Chains.new(animation, markers)
  frozen = constants.find(animation, markers, chains, max_angle)
  job = Job { animation, markers, max_angle, chains, constants: frozen }
  var segments = List<List<Track>>(), offset_tracks = animation.slides.map(_ => List<OffsetTrack>())
  for start in 0..animation.frame_count by segment_size {
    count = min(animation.frame_count - start, segment_size)
    segments.push(job.segment_tracks(start, count, edit offset_tracks))
  }

  var slides = List<StoredOffsets?>.filled(offset_tracks.size, none)
  for joint, tracks in offset_tracks {
    if frozen.offsets[joint] is some(offset) { slides[joint] = :constant(offset) }
    if not tracks.is_empty() { slides[joint] = :tracks(tracks) }
  }

  clip.assemble(
    animation.skeleton,
    animation.frame_count,
    frozen.rotations,
    segments.map(packed),
    slides,
  ).to_bytes()
}

// Adds a track to `offset_tracks` for each joint whose offset isn't constant.
fn Job.segment_tracks(
  self,
  start: Size,
  count: Size,
  edit offset_tracks: [List<OffsetTrack>],
) -> List<Track> {
  skeleton = @animation.skeleton
  rotations = List.filled_by(skeleton.joints.size, joint => {
    List.filled_by(count, at => @constants.rotations[joint] else @animation.pose(start + at)[joint])
  })

  offsets = List.filled_by(skeleton.joints.size, joint => {
    List.filled_by(count, at => @constants.offsets[joint] else @animation.offset(start + at, joint))
  })

  var ranks = List.filled(skeleton.joints.size, 0)
  var offset_ranks = List<Int?>.filled(ranks.size, none)
  for joint in skeleton.order {
    above = if skeleton.joints[joint].parent is some(parent) { ranks[parent] } else { 0 }
    if offsets[joint].any(offset => offset != offsets[joint][0]) { offset_ranks[joint] = above + 1 }
    ranks[joint] =
      (offset_ranks[joint] else above) + Int(not spread_of(rotations[joint]).is_still())
  }

  var aims = List.filled_by(count, at => {
    @first_aims(
      rotations.map(by_frame => by_frame[at]),
      offsets.map(by_frame => by_frame[at]),
      start + at,
    )
  })

  var tracks = List<Track?>.filled(skeleton.joints.size, none)
  for joint in skeleton.order {
    var shrunk_offsets = copy offsets[joint]
    if @animation.slides[joint] is not none and @constants.offsets[joint] is none {
      rooms = aims.map(at_frame => @room(joint, offset_ranks[joint], at_frame, ranks))
      fitted = offset_fit.smallest_track(offsets[joint], rooms)
      shrunk_offsets = List.filled_by(count, at => fitted.at(at))
      offset_tracks[joint].push(fitted)
    }

    for at in 0..count {
      for marker in @chains.markers_below(joint) {
        aims[at][marker].from_true -= offsets[joint][at].to_f64()
        aims[at][marker].from_shrunk -= shrunk_offsets[at].to_f64()
      }
    }

    if @constants.rotations[joint] is none {
      tracks[joint] = @fitted(joint, rotations[joint], aims, ranks)
    }

    for at, shrunk in tracks[joint]?.rotations(count) else rotations[joint] {
      for marker in @chains.markers_below(joint) {
        edit aim = aims[at][marker]
        aim.from_true = geometry.widen(rotations[joint][at]).inverse().rotate(aim.from_true)
        aim.from_shrunk = geometry.widen(shrunk).inverse().rotate(aim.from_shrunk)
      }
    }
  }

  tracks.filter_map(joint_track => joint_track)
}

fn Job.first_aims(self, pose: [Rotation], offsets: [Offset], frame: Size) -> List<Aim> {
  var placements = List.filled(pose.size, space.Pose<F64>.identity())
  @animation.skeleton.place_with_offsets(pose, offsets, edit placements)
  List.filled_by(@markers.size, index => {
    position = @markers[index].position(placements)
    tolerance = @markers[index].tolerances(frame, 1)[0]
    allowance = tolerance - @constants.drifts[index] - @chains.rounding[index]
    Aim { from_true: position, from_shrunk: position, allowance }
  })
}

// How far a joint's offset may be off at one frame. It has no rank if it's still in this segment.
fn Job.room(self, joint: Int, rank: Int?, aims: [Aim], ranks: [Int]) -> F64 {
  some(own) = rank else return 0.0

  var room = @animation.limit(joint)
  for marker in @chains.markers_below(joint) {
    aim = aims[marker]
    share = (F64(own) / F64(ranks[@markers[marker].joint])).sqrt()
    room = min(room, aim.allowance * share - (aim.from_true - aim.from_shrunk).length())
  }

  room
}

fn Job.fitted(self, joint: Int, rotations: [Rotation], aims: [List<Aim>], ranks: [Int]) -> Track {
  if spread_of(rotations).is_still() { return :held(rotations[0]) }

  var levers = List.filled(rotations.size, List<Lever>())
  for marker in @chains.markers_below(joint) {
    share = (F64(ranks[joint]) / F64(ranks[@markers[marker].joint])).sqrt()
    for at in 0..rotations.size {
      aim = aims[at][marker]
      arm = aim.from_true
      lever = plain_fit.lever_of(arm, arm - aim.from_shrunk, aim.allowance * share)
        else return :exact(copy rotations)
      levers[at].push(lever)
    }
  }

  plain_fit.smallest_track(Judge {
    rotations: copy rotations,
    levers,
    max_sine: plain_fit.max_sine(@max_angle),
  })
}

test "any rig gets the plain search's very bytes" (
  motions: Motions,
  frame_count: FrameCount,
  seed: Int,
) {
  var rng = random.new(seed)
  scale = [1.0, 1.0, 100.0, 1e-30, 1e30][rng.below(5)]
  angles = [two_degrees, two_degrees, default_max_angle, 0.0, 1e-5, 0.001, 0.3, 2.0, pi]
  max_angle = angles[rng.below(angles.size)]
  var rig = random_rig(motions, frame_count, scale, edit rng)
  if each(false, true) { rig = rig.with_slides(scale, edit rng) }
  expect shrink(rig.animation, rig.markers, max_angle).to_bytes()
    == plain_bytes(rig.animation, rig.markers, max_angle)
}

test "a captured humanoid gets the plain search's very bytes" {
  capture = humanoid.capture(100, each(1, 2))
  animation = Animation.new(Skeleton.new(capture.joints), capture.rotations)
  max_angle = each(default_max_angle, two_degrees, pi)
  expect shrink(animation, capture.markers, max_angle).to_bytes()
    == plain_bytes(animation, capture.markers, max_angle)
}

// The noise is about as large as the limit. Where both are tiny, rounding decides many verdicts.
test "a joint whose frames are nearly all close calls gets the plain search's very bytes" {
  (limit, is_angle) = (each(5e-6, 2e-5, 0.3), each(true, false))
  (markers, max_angle) =
    ([rigs.tip(0, if is_angle { 9.0 } else { limit })], if is_angle { limit } else { pi })
  var rng = random.new(1)
  for _ in 0..10 {
    (x, y, z) = (rng.normal(), rng.normal(), rng.normal())
    shaking = rigs.animate(rigs.chain(1), 256, (_, frame) => {
      noise = List.filled_by(3, _ => 0.3 * limit * rng.normal())
      rigs.turn(x + noise[0] + limit * F64(frame), y + noise[1], z + noise[2])
    })

    expect shrink(shaking, markers, max_angle).to_bytes()
      == plain_bytes(shaking, markers, max_angle)
  }
}
