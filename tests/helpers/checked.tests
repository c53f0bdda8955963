// The package's two ways to shrink, with all that's expected of any clip that they return. Each
// clip is saved and loaded before it's sampled.

import clipshrink { Animation, Clip, Marker, default_max_angle, shrink, shrink_loop }
import ../../src/search/search
import ../plain { expect_closed, expect_faithful }

// Expects that the clip keeps every rule. So would the fallback that saves nothing, so this also
// expects that it's the search's own clip.
pub fn shrunk(
  animation: Animation,
  markers: [Marker] = [],
  max_angle: F64 = default_max_angle,
) -> Clip {
  returned = shrink(animation, markers, max_angle)
  expect returned.to_bytes() == search.shrunk_clip(animation, markers, max_angle).to_bytes()

  clip = Clip.from_bytes(returned.to_bytes())
  expect_faithful(clip, animation, markers, max_angle)
  expect_same_frames(clip, returned, 0, clip.frame_count)
  clip
}

// Expects that the clip keeps every rule, and only differs from an open one at its ends.
pub fn looped(
  animation: Animation,
  markers: [Marker] = [],
  max_angle: F64 = default_max_angle,
) -> Clip {
  clip = Clip.from_bytes(shrink_loop(animation, markers, max_angle).to_bytes())
  expect_faithful(clip, animation, markers, max_angle)
  expect_closed(clip, animation)
  expect_same_frames(clip, shrink(animation, markers, max_angle), 1, clip.frame_count - 1)
  clip
}

fn expect_same_frames(clip: Clip, other: Clip, start: Int, end: Int) {
  for frame in start..end {
    expect clip.pose(frame) == other.pose(frame) and clip.offsets(frame) == other.offsets(frame)
  }
}
