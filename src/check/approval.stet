// Has the last word on the clip that `shrink` returns, so that no rule rests on the search.

import ../animation { Animation }
import ../clip/clip { Clip }
import ../clip/offset_track { OffsetTrack }
import ../clip/stored_offsets { StoredOffsets }
import ../clip/track { Track, segment_size }
import ../geometry { Rotation }
import ../marker { Marker }
import ./drift

// Returns the proposed clip if it's in bounds, or else one that saves nothing. The search allows
// for rounding by margins that were worked out by hand, and a slip there should only cost bytes.
pub fn approved(
  take proposed: Clip,
  animation: Animation,
  markers: [Marker],
  max_angle: F64,
) -> Clip {
  proved require drift.can_measure(proposed, animation, markers)
  proved require identical(proposed.skeleton, animation.skeleton)

  claim identical(result.skeleton, animation.skeleton)
    and result.frame_count == animation.frame_count
  claim drift.is_faithful(result, animation, markers, max_angle)
  claim if drift.is_faithful(old proposed, animation, markers, max_angle) {
    identical(result, old proposed)
  }

  if drift.is_faithful(proposed, animation, markers, max_angle) { return proposed }

  exact = exact_clip(animation)
  if not drift.is_faithful(exact, animation, markers, max_angle) {
    panic("a clip that keeps every bit can't drift")
  }

  exact
}

fn exact_clip(animation: Animation) -> Clip {
  claim identical(result.skeleton, animation.skeleton)
    and result.frame_count == animation.frame_count

  joint_count = animation.skeleton.joints.size
  var segments = List<List<u8>>()
  for start in 0..animation.frame_count by segment_size {
    count = min(animation.frame_count - start, segment_size)
    var bytes = List<u8>()
    for joint in 0..joint_count {
      Track.exact(List.filled_by(count, at => animation.pose(start + at)[joint])).write(edit bytes)
    }

    segments.push(bytes)
  }

  no_constants = List<Rotation?>.filled(joint_count, none)
  slides = animation.slides.map(given => given.map(own => {
    StoredOffsets.tracks(
      own.offsets.chunks(segment_size).map(offsets => OffsetTrack.exact(offsets))
    )
  }))

  clip.assemble(animation.skeleton, animation.frame_count, no_constants, segments, slides)
}
