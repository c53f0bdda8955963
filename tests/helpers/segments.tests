// For tests that put a clip together from tracks of their own.

import ../../src/clip/track { Track }

// Returns a segment's bytes.
pub fn packed(tracks: [Track]) -> List<u8> {
  var bytes = List<u8>()
  for joint_track in tracks { joint_track.write(edit bytes) }
  bytes
}
