// Finds the joints that can have one rotation for the whole clip. Those are the ones that never
// move, and the ones that only tremble, as captured motion does.

import extra/space
import ./animation { Animation }
import ./chains { Chains }
import ./geometry { Rotation }
import ./marker { Marker }
import ./spread { Spread }

// How much of a marker's tightest tolerance may go to freezing joints. The rest is for the joints
// that move.
const share = 0.25

pub data Constants {
  // Each joint's one rotation, or none if it moves.
  rotations: List<Rotation?>,
  // For each marker, the most that these rotations can move it.
  drifts: List<F64>,
}

pub fn find(animation: Animation, markers: [Marker], chains: Chains, max_angle: F64) -> Constants {
  allowances = List.filled_by(markers.size, index => {
    max(markers[index].tightest_tolerance() - chains.rounding[index], 0.0) * share
  })

  spreads = spreads_of(animation)
  var rotations = List<Rotation?>.filled(spreads.size, none)
  var drifts = List.filled(markers.size, 0.0)
  for joint in animation.skeleton.order {
    chord = spreads[joint].radius()
    if geometry.angle_of_chord(chord) > max_angle { continue }

    // A turn moves a point by at most twice its chord for each unit of distance from the joint.
    below = chains.markers_below[joint]
    totals = below.map(marker => drifts[marker] + 2.0 * chord * chains.reach(joint, marker))
    if not every at in 0..below.size { totals[at] <= allowances[below[at]] } { continue }

    rotations[joint] = spreads[joint].center()
    for at, marker in below { drifts[marker] = totals[at] }
  }

  Constants { rotations, drifts }
}

simd fn spreads_of(animation: Animation) -> List<Spread> {
  if animation.frame_count == 0 {
    return animation.skeleton.joints.map(_ => Spread.new(space.Quat<F32>.identity()))
  }

  var spreads = animation.pose(0).map(rotation => Spread.new(rotation))
  for frame in 1..animation.frame_count {
    for joint, rotation in animation.pose(frame) { spreads[joint].add(rotation) }
  }

  spreads
}
