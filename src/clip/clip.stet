// A shrunk animation, which is sampled where it lies.
//
// A joint that never moves has one rotation for the whole clip. The others have a track in each
// segment of 64 frames. A segment's tracks lie together and need nothing from any other segment, so
// a pose is read from a few neighboring cache lines. A sliding joint's offsets are kept apart from
// those, so that they cost nothing to a game that only samples rotations. A loop takes its first
// and last frames from a seam.

part sampling_offsets, sampling_seam, saving, proofs/saving

import crc
import cursor { Cursor }
import leb128
import extra/space
import ../geometry { Offset, Rotation }
import ../skeleton { Joint, Skeleton }
import ./blocks { Blocks }
import ./encoding { Malformed, read_offset, write_offset }
import ./stored_offsets { StoredOffsets }
import ./stored_seam { OffsetEnds, Seam }
import ./track

// A time is an F64, which can't tell later frames apart. No animation has room for so many.
const max_frame_count = 1 << 53

type Constant { joint: Int, rotation: Rotation }

// Whether a joint's rotation and its offset have tracks. What has none is the same at every frame.
pub data Tracked { rotation: Bool = false, offset: Bool = false }

pub type Clip {
  pub readonly skeleton: Skeleton,
  pub readonly frame_count: Size,
  constants: List<Constant>,
  // The joints that have tracks, in the order that each segment stores them.
  moving_joints: List<Int>,
  tracks: Blocks,
  // Each joint's offsets, or none if it doesn't slide. The list ends at the last one that does.
  slides: List<StoredOffsets?>,
  // Only a loop has one.
  seam: Seam?,
}
  claim @frame_count <= max_frame_count
  claim @tracks.frame_count == @frame_count and @tracks.track_count == @moving_joints.size
  claim share_joints(@constants, @moving_joints, @skeleton.joints.size)
  claim @slides.size <= @skeleton.joints.size and every stored in @slides {
    if stored is some(own) { own.is_valid_for(@frame_count) }
  }
  claim if @seam is some(own) {
    @frame_count >= 2 and own.is_valid_for(@moving_joints.size, @slides.size)
  }

// Each joint either is constant or moves, and both lists are in the joints' order.
spec fn share_joints(constants: [Constant], moving_joints: [Int], joint_count: Int) -> Bool {
  constants.all(constant => 0 <= constant.joint < joint_count)
    and moving_joints.all(joint => 0 <= joint < joint_count)
    and (every at in 0..constants.size {
      every below in 0..at { constants[below].joint < constants[at].joint }
    })
    and (every at in 0..moving_joints.size {
      every below in 0..at { moving_joints[below] < moving_joints[at] }
    })
    and every joint in 0..joint_count {
      moving_joints.has(joint) != constants.any(constant => constant.joint == joint)
    }
}

// The pose at a frame, which depends on nothing but the clip and the frame.
pub spec fn Clip.pose_at(self, frame: Int) -> [Rotation] {
  opaque

  require 0 <= frame < @frame_count

  claim result.size == @skeleton.joints.size
  claim every joint, rotation in result { identical(rotation, @rotation(frame, joint)) }

  range_list(0, @skeleton.joints.size).map(joint => @rotation(frame, joint))
}

spec fn Clip.rotation(self, frame: Int, joint: Int) -> Rotation {
  require 0 <= frame < @frame_count

  if @moving_joints.find(joint) is some(index) {
    if @seam_at(frame) is some(own) { return own.rotations[index] }
    return @tracks.rotation(frame, index)
  }

  @constant_of(joint) else space.Quat<F32>.identity()
}

spec fn Clip.constant_of(self, joint: Int) -> Rotation? {
  @constants[try @constants.find_where(constant => constant.joint == joint)].rotation
}

// `constants` has none for each joint that moves, and each of `segments` has those joints' tracks.
// `slides` has the offsets of each joint that slides, at that joint's position.
pub fn assemble(
  take skeleton: Skeleton,
  frame_count: Size,
  constants: [Rotation?],
  segments: [List<u8>],
  take slides: List<StoredOffsets?> = [],
) -> Clip {
  require constants.size == skeleton.joints.size

  claim identical(result.skeleton, old skeleton) and result.frame_count == frame_count

  from_parts(skeleton, frame_count, constants, segments.flatten(), slides, none)
    else panic("the tracks are well formed")
}

// Returns none unless the bytes are exactly the tracks that the clip needs, and the slides and
// the seam are valid for it.
fn from_parts(
  take skeleton: Skeleton,
  frame_count: Size,
  rotations: [Rotation?],
  bytes: [u8],
  take slides: List<StoredOffsets?>,
  take joined: Seam?,
) -> Clip? {
  require rotations.size == skeleton.joints.size

  claim if result is some(clip) {
    identical(clip.skeleton, old skeleton) and clip.frame_count == frame_count
  }

  if frame_count > max_frame_count { return none }

  slides.truncate((slides.find_last_where(stored => stored is not none) else -1) + 1)
  if slides.size > rotations.size { return none }
  if slides.any(stored => stored is some(own) and not own.is_valid_for(frame_count)) { return none }

  var constants = List<Constant>(), moving_joints = List<Int>()
  moving_count = rotations.count(rotation => rotation is none)
  moving_joints.reserve_exact(moving_count)
  constants.reserve_exact(rotations.size - moving_count)
  for joint, constant in rotations {
    invariant share_joints(constants, moving_joints, joint)

    if constant is some(rotation) {
      constants.push(Constant { joint, rotation })
    } else {
      moving_joints.push(joint)
    }
  }

  if joined is some(own)
      and not (frame_count >= 2 and own.is_valid_for(moving_joints.size, slides.size)) {
    return none
  }

  tracks = try Blocks.of(bytes, frame_count, moving_joints.size)
  Clip { skeleton, frame_count, constants, moving_joints, tracks, slides, seam: joined }
}

// Says what `join_ends` would change. It isn't a method, since those are public.
pub fn tracked_by_joint(clip: Clip) -> List<Tracked> {
  var tracked = List.filled(clip.skeleton.joints.size, Tracked {})
  for joint in clip.moving_joints { tracked[joint].rotation = true }
  for joint, stored in clip.slides { tracked[joint].offset = stored is some(:tracks(_)) }
  tracked
}

// Gives the first frame and the last this one pose, and these offsets. Each list has a place for
// every joint, but a rotation or an offset that's constant stays as it is.
pub fn join_ends(edit clip: Clip, pose: [Rotation], offsets: [OffsetEnds]) {
  require clip.frame_count >= 2, pose.size == clip.skeleton.joints.size, offsets.size == pose.size

  spec last = (old clip).frame_count - 1
  claim identical(clip.skeleton, (old clip).skeleton) and clip.frame_count == (old clip).frame_count
  claim identical(clip.pose_at(0), clip.pose_at(last))
  claim every joint, given in offsets {
    kept = OffsetEnds { first: clip.offset(0, joint), last: clip.offset(last, joint) }
    identical(kept, given) or identical(kept.first, kept.last)
  }

  joined = Seam {
    rotations: clip.moving_joints.map(joint => pose[joint]),
    offsets: List.filled_by(clip.slides.size, joint => {
      if clip.slides[joint] is some(:tracks(_)) { some(offsets[joint]) } else { none }
    }),
  }

  if not joined.is_valid_for(clip.moving_joints.size, clip.slides.size) {
    panic("a seam's offsets are finite")
  }

  clip.seam = joined
}

// Writes each joint's rotation at one frame into `pose`, which has a place for each joint. It takes
// the same few steps for each joint, however long the clip is.
pub fn Clip.sample(self, frame: Int, edit pose: [Rotation]) {
  require 0 <= frame < @frame_count, pose.size == @skeleton.joints.size

  claim never allocates
  claim never panics
  claim identical(pose, @pose_at(frame))

  @put_constants(edit pose)
  if @seam_at(frame) is some(own) {
    @put_seam(own, edit pose)
  } else if not @moving_joints.is_empty() {
    @tracks.sample(frame, @moving_joints, edit pose)
  }
}

// Like `sample`, for playing at any speed. At 2.25 the pose is about a quarter of the way from
// frame 2 to frame 3. The tolerances only speak of whole frames, where this gives just what
// `sample` does.
pub simd fn Clip.sample_between(self, time: F64, edit pose: [Rotation]) {
  require 0.0 <= time <= F64(@frame_count - 1), pose.size == @skeleton.joints.size

  claim never allocates
  claim never panics

  frame = time.floor().to_int() else panic("the time is within the clip")
  fraction = F32(time - F64(frame))
  prove 0 <= frame < @frame_count
  prove F64(frame) <= time
  prove if frame == @frame_count - 1 { fraction == 0.0 } by {
    prove time == F64(frame)
    prove time - F64(frame) == 0.0
  }

  if fraction == 0.0 or @moving_joints.is_empty() { return @sample(frame, edit pose) }
  if @seam is some(own) and (frame == 0 or frame == @frame_count - 2) {
    return @sample_beside(own, frame, fraction, edit pose)
  }

  @put_constants(edit pose)
  @tracks.sample_between(frame, fraction, @moving_joints, edit pose)
}

inline fn Clip.put_constants(self, edit pose: [Rotation]) {
  require pose.size == @skeleton.joints.size

  claim every constant in @constants { identical(pose[constant.joint], constant.rotation) }

  for constant in @constants { pose[constant.joint] = constant.rotation }
}

// Like `sample`, but returns a new list.
pub fn Clip.pose(self, frame: Int) -> List<Rotation> {
  require 0 <= frame < @frame_count

  claim never panics
  claim identical(result, @pose_at(frame))

  var pose = List.filled(@skeleton.joints.size, space.Quat<F32>.identity())
  @sample(frame, edit pose)
  pose
}

// How many joints have one rotation for the whole clip.
pub fn Clip.constant_count(self) -> Int { @skeleton.joints.size - @moving_joints.size }
