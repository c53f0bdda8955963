// Shrinks ten seconds of a walk, saves and loads it, and shows how far each marker drifted.

import clipshrink { Clip }
import ./walker

fn main() {
  walk = walker.walker(600)
  bytes = clipshrink.shrink(walk.animation, walk.markers).to_bytes()

  // A game would start here, with the bytes from a file.
  clip = Clip.from_bytes(bytes)
  joint_count = clip.skeleton.joints.size
  original_size = 16 * walk.animation.rotations.size
  ratio = F64(original_size) / F64(bytes.size)
  Console.print(
    "{clip.frame_count} frames of {joint_count} joints, of which {clip.constant_count()} are constant"
  )
  Console.print(
    "{original_size.with_commas()} bytes became {bytes.size.with_commas()}, which is {ratio.to_fixed(1)} times smaller"
  )

  drift = clipshrink.measure(clip, walk.animation, walk.markers)
  Console.print("\nThe most that each marker drifts, in millimeters:")
  for index, marker in walk.markers {
    name = walk.marker_names[index].pad_end(20)
    planted = if marker.plants.first() is some(plant) {
      ", or {millimeters(plant.tolerance)} when planted"
    } else {
      ""
    }

    Console.print(
      "  {name} {millimeters(drift.distances[index])} of {millimeters(marker.tolerance)}{planted}"
    )
  }

  Console.print("Times that a marker was out of bounds: {drift.breach_count}")
}

fn millimeters(meters: F64) -> Text { (1000.0 * meters).to_fixed(3) }
