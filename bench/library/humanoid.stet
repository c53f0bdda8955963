// Made-up motion capture of a humanoid with 65 joints, of which 52 move. Each take has its own pace
// and its own effort in each joint. Lengths are in meters, y is up, and z is forward.

import clipshrink { Joint, Marker, Offset, Plant, Rotation }
import math { tau }
import random { Rng }
import vectors { Vec3, vec3 }
import extra/space
import ../../tests/helpers/rigs { random_vector }

const tolerance = 0.001
const planted_tolerance = 0.0001

// This is in radians, about each axis.
const noise = 0.0003

pub data Take { joints: List<Joint>, rotations: List<Rotation>, markers: List<Marker> }

// A joint's motion about each axis, in radians.
type Swing { rest: Vec3<F64>, size: Vec3<F64>, phase: F64 }

type Body {
  frame_count: Size,
  frames_per_stride: Int,
  rng: Rng,
  joints: List<Joint> = [],
  swings: List<Swing?> = [],
  markers: List<Marker> = [],
}

pub fn capture(frame_count: Size, seed: Int) -> Take {
  var rng = random.new(seed)
  frames_per_stride = 30 + rng.below(61)
  var body = Body { frame_count, frames_per_stride, rng }
  hips = body.add(none, vec3(0.0, 0.95, 0.0), vec3(0.04, 0.1, 0.05))
  var chest = hips
  for _ in 0..3 {
    chest = body.add(chest, vec3(0.0, 0.14, 0.0), vec3(0.03, 0.05, 0.02))
  }

  neck = body.add(chest, vec3(0.0, 0.15, 0.0), vec3(0.03, 0.05, 0.02))
  head = body.add(neck, vec3(0.0, 0.1, 0.0), vec3(0.05, 0.2, 0.02))
  body.add_tip(head, vec3(0.0, 0.18, 0.0))
  for side in [F32(1), -1.0] {
    body.add_arm(chest, side)
    body.add_leg(hips, side)
  }

  rotations = body.rotations()
  Take { joints: body.joints, rotations, markers: body.markers }
}

fn Body.add_leg(edit self, hips: Int, side: F32) {
  thigh = @add(hips, vec3(0.1 * side, -0.05, 0.0), vec3(0.45, 0.05, 0.04))
  shin = @add(thigh, vec3(0.0, -0.42, 0.0), vec3(0.5, 0.0, 0.0))
  foot = @add(shin, vec3(0.0, -0.41, 0.0), vec3(0.25, 0.04, 0.05))
  toe = @add(foot, vec3(0.0, -0.05, 0.13), vec3(0.2, 0.0, 0.0))

  // Each foot is on the ground for 40% of a stride.
  var plants = List<Plant>()
  first = if side > 0.0 { 0 } else { @frames_per_stride / 2 }
  for start in first..@frame_count by @frames_per_stride {
    end = min(start + @frames_per_stride * 2 / 5, @frame_count)
    plants.push(Plant { start, end, tolerance: planted_tolerance })
  }

  @markers.push(Marker { joint: foot, offset: vec3(0.0, -0.07, -0.05), tolerance, plants })
  @add_tip(toe, vec3(0.0, -0.02, 0.07), plants)
}

fn Body.add_arm(edit self, chest: Int, side: F32) {
  collar = @add(chest, vec3(0.03 * side, 0.1, 0.0), vec3(0.02, 0.04, 0.03))
  arm = @add(collar, vec3(0.15 * side, 0.0, 0.0), vec3(0.35, 0.1, 0.08))
  forearm = @add(arm, vec3(0.0, -0.3, 0.0), vec3(0.3, 0.1, 0.0))
  hand = @add(forearm, vec3(0.0, -0.26, 0.0), vec3(0.1, 0.05, 0.15))
  for finger in 0..5 {
    var bone = @add(hand, vec3(0.0, -0.09, 0.04 - 0.02 * F32(finger)), vec3(0.05, 0.02, 0.25))
    for _ in 0..2 {
      bone = @add(bone, vec3(0.0, -0.03, 0.0), vec3(0.01, 0.01, 0.25))
    }

    @add_tip(bone, vec3(0.0, -0.025, 0.0))
  }
}

fn Body.add(edit self, parent: Int?, offset: Offset, size: Vec3<F64>) -> Int {
  rest = random_vector(edit @rng) * 0.15
  effort = 0.3 + 1.2 * @rng.float()
  @swings.push(Swing { rest, size: size * effort, phase: tau * @rng.float() })
  @joints.push(Joint { parent, offset })
  @joints.size - 1
}

// Ends a chain with a joint that never moves, and puts a marker on it.
fn Body.add_tip(edit self, parent: Int, offset: Offset, plants: [Plant] = []) {
  joint = @joints.size
  @joints.push(Joint { parent, offset })
  @swings.push(none)
  @markers.push(Marker { joint, offset: vec3(0.0, 0.0, 0.005), tolerance, plants: copy plants })
}

fn Body.rotations(edit self) -> List<Rotation> {
  var rotations = List<Rotation>()
  rotations.reserve_exact(@frame_count * @joints.size)
  for frame in 0..@frame_count {
    stride = tau * F64(frame) / F64(@frames_per_stride)
    for swing in @swings {
      rotations.push(
        if swing is some(moving) {
          space.Quat.from_rotation_vector(moving.at(stride) + random_vector(edit @rng) * noise)
            .to_f32()
        } else {
          space.Quat<F32>.identity()
        }
      )
    }
  }

  rotations
}

// No two strides are alike, since the effort slowly rises and falls.
fn Swing.at(self, stride: F64) -> Vec3<F64> {
  angle = stride + @phase
  wave = vec3(angle.sin() + 0.2 * (2.0 * angle).sin(), (angle + 0.7).sin(), angle.cos())
  @rest + @size.times(wave) * (1.0 + 0.2 * (0.137 * angle).sin())
}
