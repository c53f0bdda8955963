// Chooses how to store each joint's rotations.

import parallel
import ./animation { Animation }
import ./chains { Chains }
import ./clip { Clip }
import ./constants { Constants }
import ./marker { Marker }
import ./track { Track, segment_size }

pub fn shrunk_clip(animation: Animation, markers: [Marker], max_angle: F64) -> Clip {
  claim identical(result.skeleton, animation.skeleton)
    and result.frame_count == animation.frame_count

  chains = Chains.new(animation.skeleton, markers)
  frozen = constants.find(animation, markers, chains, max_angle)
  segments = parallel.filled_by(animation.frame_count.ceil_div(segment_size), segment => {
    segment_tracks(animation, frozen, segment * segment_size)
  })

  clip.assemble(animation.skeleton, animation.frame_count, frozen.rotations, segments)
}

fn segment_tracks(animation: Animation, frozen: Constants, start: Size) -> List<Track> {
  count = min(animation.frame_count - start, segment_size)
  var tracks = List<Track>()
  for joint, constant in frozen.rotations {
    if constant is none {
      tracks.push(:exact(List.filled_by(count, at => animation.pose(start + at)[joint])))
    }
  }

  tracks
}
