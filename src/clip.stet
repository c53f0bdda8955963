// A shrunk animation, which is sampled where it lies.
//
// A joint that never moves has one rotation for the whole clip. The others have a track in each
// segment of 64 frames. A segment's tracks lie together and need nothing from any other segment, so
// a pose is read from a few neighboring cache lines.

part saving

import crc
import cursor { Cursor }
import leb128
import vectors
import extra/space
import ./geometry { Rotation }
import ./skeleton { Joint, Skeleton }
import ./track { Packed, Track, segment_size }

pub type Clip {
  pub readonly skeleton: Skeleton,
  pub readonly frame_count: Size,
  // Each joint's rotation if it's constant. Sampling writes over the others.
  constant_pose: List<Rotation>,
  // The joints that have tracks, in the order that each segment stores them.
  moving_joints: List<Int>,
  tracks: Packed,
  // Where each segment begins in `tracks`. It's empty if no joint moves.
  segment_starts: List<Int>,
}

// `constants` has none for each joint that moves, and each of `segments` has those joints' tracks.
pub fn assemble(
  take skeleton: Skeleton,
  frame_count: Size,
  constants: [Rotation?],
  segments: [List<Track>],
) -> Clip {
  claim identical(result.skeleton, old skeleton) and result.frame_count == frame_count

  var tracks = List<u8>(), segment_starts = List<Int>()
  for segment in segments {
    if not segment.is_empty() { segment_starts.push(tracks.size) }
    for joint_track in segment { joint_track.write(edit tracks) }
  }

  from_parts(skeleton, frame_count, constants, tracks, segment_starts)
}

fn from_parts(
  take skeleton: Skeleton,
  frame_count: Size,
  constants: [Rotation?],
  take tracks: List<u8>,
  take segment_starts: List<Int>,
) -> Clip {
  var moving_joints = List<Int>()
  for joint, constant in constants {
    if constant is none { moving_joints.push(joint) }
  }

  constant_pose = constants.map(constant => constant else space.Quat<F32>.identity())
  Clip {
    skeleton,
    frame_count,
    constant_pose,
    moving_joints,
    tracks: Packed.new(tracks),
    segment_starts,
  }
}

// Writes each joint's rotation at one frame into `pose`, which has a place for each joint. It takes
// the same few steps for each joint, however long the clip is.
pub simd fn Clip.sample(self, frame: Int, edit pose: [Rotation]) {
  require 0 <= frame < @frame_count, pose.size == @skeleton.joints.size

  claim never allocates

  pose.copy_from(@constant_pose)
  @read_tracks(frame, (joint, rotation) => { pose[joint] = rotation })
}

// Like `sample`, for playing at any speed. At 2.25 the pose is a quarter of the way from frame 2 to
// frame 3. The tolerances only speak of whole frames, where this gives just what `sample` does.
pub simd fn Clip.sample_between(self, time: F64, edit pose: [Rotation]) {
  require 0.0 <= time <= F64(@frame_count - 1), pose.size == @skeleton.joints.size

  claim never allocates

  frame = time.floor().to_int() else panic("the time is within the clip")
  @sample(frame, edit pose)
  fraction = F32(time - F64(frame))
  if fraction == 0.0 { return }

  @read_tracks(frame + 1, (joint, next) => {
    (from, to) = (pose[joint].parts, geometry.aligned(next, pose[joint]).parts)
    pose[joint] = geometry.scale_to_unit(geometry.by_part(part => {
      track.blend(from[part], to[part], fraction, 1.0 - fraction)
    }))
  })
}

// Calls `visit` with each moving joint and its rotation at this frame.
inline fn Clip.read_tracks(self, frame: Int, visit: fn(Int, Rotation)) {
  require 0 <= frame < @frame_count

  if @moving_joints.is_empty() { return }
  within = frame % segment_size
  frames_in_segment = min(@frame_count - (frame - within), segment_size)
  var at = @segment_starts[frame / segment_size]
  for joint in @moving_joints {
    visit(joint, @tracks.read(edit at, within, frames_in_segment))
  }
}

// Like `sample`, but returns a new list.
pub fn Clip.pose(self, frame: Int) -> List<Rotation> {
  require 0 <= frame < @frame_count

  var pose = List.filled(@skeleton.joints.size, space.Quat<F32>.identity())
  @sample(frame, edit pose)
  pose
}

// How many joints have one rotation for the whole clip.
pub fn Clip.constant_count(self) -> Int { @skeleton.joints.size - @moving_joints.size }
