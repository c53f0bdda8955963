// Finds the joints that can have one rotation, or one offset, for the whole clip. Those are the
// ones that never move, and the ones that only tremble, as captured motion does.

import extra/space
import ../animation { Animation }
import ../chains { Chains }
import ../geometry { Offset, Rotation }
import ../marker { Marker }
import ./offset_fit { Extent }
import ./spread { Spread }

// How much of a marker's tightest tolerance may go to freezing rotations, and how much to
// freezing offsets. The rest is for the joints that move.
const share = 0.25

const glimpsed_frames = 8

type Limits { chains: read Chains, allowances: [F64], max_angle: F64 }

pub data Constants {
  // Each joint's one rotation, or none if it moves.
  rotations: List<Rotation?>,
  // Each joint's one offset, or none if it moves or doesn't slide.
  offsets: List<Offset?>,
  // For each marker, the most that these rotations and offsets can move it.
  drifts: List<F64>,
}

pub fn find(animation: Animation, markers: [Marker], chains: Chains, max_angle: F64) -> Constants {
  allowances = List.filled_by(markers.size, index => {
    max(markers[index].tightest_tolerance() - chains.rounding[index], 0.0) * share
  })

  var drifts = List.filled(markers.size, 0.0)
  var spreads = first_spreads(animation)
  limits = Limits { chains, allowances, max_angle }

  // A few frames are enough to rule out most joints that move. Only the rest are read in full.
  order = animation.skeleton.order
  add_frames(animation, order, animation.frame_count / glimpsed_frames + 1, edit spreads)
  candidates = order.filter(joint => limits.allow(joint, spreads[joint].least_radius(), drifts))
  add_frames(animation, candidates, 1, edit spreads)

  var rotations = List<Rotation?>.filled(spreads.size, none)
  for joint in candidates {
    chord = spreads[joint].radius()
    if not limits.allow(joint, chord, drifts) { continue }

    rotations[joint] = spreads[joint].center()
    for marker in chains.markers_below(joint) {
      drifts[marker] += limits.drift(joint, chord, marker)
    }
  }

  offsets = limits.frozen_offsets(animation, edit drifts)
  Constants { rotations, offsets, drifts }
}

// Adds what the offsets cost to `drifts`. An error in one moves each marker below by that distance.
fn Limits.frozen_offsets(self, animation: Animation, edit drifts: [F64]) -> List<Offset?> {
  var offsets = List<Offset?>.filled(animation.slides.size, none), left = copy @allowances
  for joint in animation.skeleton.order {
    some(slide) = animation.slides[joint] else continue
    center = Extent.of(slide.offsets).center()
    var radius = 0.0
    for offset in slide.offsets {
      radius = max(radius, geometry.offset_distance(offset, center))
    }

    below = @chains.markers_below(joint)
    if offset_fit.is_within(radius, slide.limit) and below.all(marker => radius <= left[marker]) {
      offsets[joint] = center
      for marker in below {
        left[marker] -= radius
        drifts[marker] += radius
      }
    }
  }

  offsets
}

// Whether a joint may be off by this chord, on top of the drifts so far.
fn Limits.allow(self, joint: Int, chord: F64, drifts: [F64]) -> Bool {
  geometry.angle_of_chord(chord) <= @max_angle and @chains.markers_below(joint).all(marker => {
    drifts[marker] + @drift(joint, chord, marker) <= @allowances[marker]
  })
}

// A turn moves a point by at most twice its chord for each unit of distance from the joint.
fn Limits.drift(self, joint: Int, chord: F64, marker: Int) -> F64 {
  2.0 * chord * @chains.reach(joint, marker)
}

fn first_spreads(animation: Animation) -> List<Spread> {
  if animation.frame_count == 0 {
    return animation.skeleton.joints.map(_ => Spread.new(space.Quat<F32>.identity()))
  }

  animation.pose(0).map(rotation => Spread.new(rotation))
}

simd fn add_frames(animation: Animation, joints: [Int], stride: Int, edit spreads: [Spread]) {
  require stride > 0

  for frame in stride..animation.frame_count by stride {
    pose = animation.pose(frame)
    for joint in joints { spreads[joint].add(pose[joint]) }
  }
}
