// A program whose own claims rest on the package's. importer.sh releases it outside this project.

import clipshrink { Animation, Clip, Joint, Marker, Placement, Rotation, Skeleton, Slide }
import vectors { vec3 }
import extra/space

fn breaches_after_shrinking(animation: Animation, markers: [Marker]) -> Int {
  claim succeeds == markers.all(marker => marker.makes_sense(animation))
  claim if succeeds { result == 0 }

  clip = clipshrink.shrink(animation, markers, 0.1)

  // The same bits are only equal because offsets are finite.
  prove every joint in animation.skeleton.joints { joint == joint } by {
    prove joint.offset == joint.offset
  }

  clipshrink.measure(clip, animation, markers).breach_count
}

fn reloaded(animation: Animation, markers: [Marker]) -> Clip {
  claim if succeeds { result.frame_count == animation.frame_count }
  claim if succeeds { identical(result.skeleton.joints, animation.skeleton.joints) }

  Clip.from_bytes(clipshrink.shrink(animation, markers).to_bytes())
}

fn loop_ends(animation: Animation, markers: [Marker]) -> (List<Rotation>, List<Rotation>) {
  require animation.frame_count > 0

  claim if succeeds { identical(result.0, result.1) }

  clip = clipshrink.shrink_loop(animation, markers)
  (clip.pose(0), clip.pose(animation.frame_count - 1))
}

fn rewind(clip: Clip, edit pose: [Rotation]) {
  require clip.frame_count > 0, pose.size == clip.skeleton.joints.size

  claim identical(pose, clip.pose(0))

  clip.sample(clip.frame_count - 1, edit pose)
  clip.sample(0, edit pose)
}

// Does all that a game would with a file from outside.
fn play(file: [u8], time: F64) -> List<Placement> {
  claim never panics

  clip = Clip.from_bytes(file) catch _ { return [] }
  if clip.frame_count == 0 { return [] }

  _ = clip.to_bytes()
  var pose = clip.pose(0)
  rewind(clip, edit pose)
  if 0.0 <= time <= F64(clip.frame_count - 1) { clip.sample_between(time, edit pose) }
  var placements = List.filled(pose.size, space.Pose<F64>.identity())
  clip.skeleton.place(pose, edit placements)

  var offsets = clip.offsets(0)
  if 0.0 <= time <= F64(clip.frame_count - 1) { clip.sample_offsets_between(time, edit offsets) }
  clip.skeleton.place_with_offsets(pose, offsets, edit placements)
  placements
}

fn main() {
  skeleton = Skeleton.new([Joint { parent: none, offset: vec3(0.0, 1.0, 0.0) }])
  rotations: List<Rotation> = List.filled_by(70, frame => {
    space.Quat.from_rotation_vector(vec3(0.01 * F64(frame), 0.0, 0.0)).to_f32()
  })

  offsets = List.filled_by(70, frame => vec3(0.0, 1.0, 0.02 * F32(frame)))
  nod = Animation.new(skeleton, rotations, [Slide { joint: 0, offsets, limit: 0.001 }])
  markers = [Marker { joint: 0, offset: vec3(0.0, 1.0, 0.0), tolerance: 0.001 }]
  Console.print("{breaches_after_shrinking(nod, markers)} breaches")
  Console.print("{play(reloaded(nod, markers).to_bytes(), 63.5).size} placed")

  hold = Animation.new(skeleton, List.filled(3, rotations[9]))
  Console.print("{loop_ends(hold, markers).1.size} looped")
}
