// Which parts of a loop's offsets meet at the seam. The others are travel, and stay open.

import vectors { Axis, vec3 }
import ../animation { Animation }
import ../geometry { Offset }

// A part of an offset is travel if its range is less than this many times the gap between its ends.
const gaps_per_range = 1000.0

// For each joint, whether its x, y and z meet.
pub type Travel { meeting: List<[Bool; 3]> }

// Whether a part ends more than a thousandth of its range from where it began.
pub spec fn is_travel(offsets: [Offset], axis: Axis) -> Bool {
  parts = offsets.map(offset => F64(offset.component(axis)))
  some(low) = parts.min() else return false
  some(high) = parts.max() else return false
  not (1000.0 * (parts[parts.size - 1] - parts[0]).abs() <= high - low)
}

// Every part meets, unless it's travel in this animation.
pub spec fn Travel.is_of(self, animation: Animation) -> Bool {
  @meeting.size == animation.slides.size and every joint, given in animation.slides {
    every axis in 0..3 {
      @meeting[joint][axis] or (given is some(slide) and is_travel(slide.offsets, axis))
    }
  }
}

pub fn Travel.of(animation: Animation) -> Travel {
  claim result.is_of(animation)

  Travel {
    meeting: List.filled_by(animation.slides.size, joint => meeting_parts(animation, joint)),
  }
}

fn meeting_parts(animation: Animation, joint: Int) -> [Bool; 3] {
  some(slide) = animation.slides[joint] else return [true; 3]
  [meets(slide.offsets, 0), meets(slide.offsets, 1), meets(slide.offsets, 2)]
}

fn meets(offsets: [Offset], axis: Axis) -> Bool {
  claim result != is_travel(offsets, axis)

  parts = offsets.map(offset => F64(offset.component(axis)))
  low = parts.min() else panic("a loop has frames")
  high = parts.max() else panic("a loop has frames")
  gaps_per_range * (parts[parts.size - 1] - parts[0]).abs() <= high - low
}

// Takes a joint's parts that meet from one offset, and its travel from another.
pub fn Travel.mixed(self, joint: Int, met: Offset, traveled: Offset) -> Offset {
  [x_meets, y_meets, z_meets] = @meeting[joint]
  vec3(
    if x_meets { met.x } else { traveled.x },
    if y_meets { met.y } else { traveled.y },
    if z_meets { met.z } else { traveled.z },
  )
}
