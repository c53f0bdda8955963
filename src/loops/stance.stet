// Whole poses at a loop's ends, as plain values that can be blended and judged without a clip.

import ../animation { Animation }
import ../clip/clip { Clip }
import ../geometry { Offset, Placement, Rotation }
import ../skeleton { Skeleton }

// A joint's rotation and offset, in its parent's space.
pub data Local { rotation: Rotation, offset: Offset }

// Every joint's rotation and offset at one frame.
pub data Stance { pose: List<Rotation>, offsets: List<Offset> }

// A loop's first frame and its last. They're a seam if they only differ by travel.
pub data Ends { first: Stance, last: Stance }

pub fn Local.placement(self) -> Placement {
  Placement { turn: geometry.widen(@rotation), at: @offset.to_f64() }
}

pub fn Stance.animated(animation: Animation, frame: Int) -> Stance {
  Stance { pose: copy animation.pose(frame), offsets: animation.offsets(frame) }
}

fn Stance.shrunk(clip: Clip, frame: Int) -> Stance {
  Stance { pose: clip.pose(frame), offsets: clip.offsets(frame) }
}

pub fn Stance.local(self, joint: Int) -> Local {
  Local { rotation: @pose[joint], offset: @offsets[joint] }
}

pub fn Stance.put(edit self, joint: Int, local: Local) {
  @pose[joint] = local.rotation
  @offsets[joint] = local.offset
}

pub fn Stance.placements(self, skeleton: Skeleton) -> List<Placement> {
  var placed = List.filled(@pose.size, Placement.identity())
  skeleton.place_with_offsets(@pose, @offsets, edit placed)
  placed
}

pub fn Ends.animated(animation: Animation) -> Ends {
  last = animation.frame_count - 1
  Ends { first: Stance.animated(animation, 0), last: Stance.animated(animation, last) }
}

pub fn Ends.shrunk(clip: Clip) -> Ends {
  Ends { first: Stance.shrunk(clip, 0), last: Stance.shrunk(clip, clip.frame_count - 1) }
}
