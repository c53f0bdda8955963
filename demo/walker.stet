// A made-up character with 52 joints, who walks and waves at 60 frames a second. Lengths are in
// meters, y is up, and z is forward.

import clipshrink { Animation, Joint, Marker, Offset, Plant, Rotation, Skeleton }
import math { pi, tau }
import random
import vectors { Vec3, vec3 }
import extra/space

const frames_per_stride = 66
const tolerance = 0.001
const planted_tolerance = 0.0001

// Captured motion is never quite smooth. This is in radians.
const noise = 0.00002

pub data Walker { animation: Animation, markers: List<Marker>, marker_names: List<Text> }

// A joint, which swings about each axis by up to that part of `swing`, in radians.
type Bone { joint: Joint, swing: Vec3<F64>, phase: F64 }

type Body { bones: List<Bone> = [], markers: List<Marker> = [], marker_names: List<Text> = [] }

pub fn walker(frame_count: Size) -> Walker {
  var body = Body {}
  hips = body.add(none, vec3(0.0, 0.95, 0.0), vec3(0.03, 0.1, 0.05))
  var chest = hips
  for _ in 0..3 {
    chest = body.add(chest, vec3(0.0, 0.14, 0.0), vec3(0.02, -0.05, -0.02))
  }

  neck = body.add(chest, vec3(0.0, 0.15, 0.0), vec3(0.03, 0.05, 0.0))
  head = body.add(neck, vec3(0.0, 0.1, 0.0), vec3(0.05, 0.2, 0.02))
  body.mark("nose", head, vec3(0.0, 0.05, 0.1))
  for side in Side.all {
    body.add_leg(hips, side, frame_count)
    body.add_arm(chest, side)
  }

  var rng = random.new(1), rotations = List<Rotation>()
  for frame in 0..frame_count {
    for bone in body.bones { rotations.push(bone.rotation(frame, edit rng)) }
  }

  animation = Animation.new(Skeleton.new(body.bones.map(bone => bone.joint)), rotations)
  Walker { animation, markers: body.markers, marker_names: body.marker_names }
}

table Side | x: F32 | phase: F64 {
  left     | 1.0    | 0.0
  right    | -1.0   | pi
}

fn Body.add_leg(edit self, hips: Int, side: Side, frame_count: Size) {
  thigh = @add(hips, vec3(0.1 * side.x, -0.05, 0.0), vec3(0.45, 0.05, 0.04), side.phase)
  shin = @add(thigh, vec3(0.0, -0.42, 0.0), vec3(0.5, 0.0, 0.0), side.phase - 1.2)
  foot = @add(shin, vec3(0.0, -0.41, 0.0), vec3(0.25, 0.04, 0.05), side.phase + 0.8)
  toe = @add(foot, vec3(0.0, -0.05, 0.13), vec3(0.2, 0.0, 0.0), side.phase + 2.0)

  // Each foot is on the ground for 40% of a stride.
  var plants = List<Plant>()
  first = if side is :left { 0 } else { frames_per_stride / 2 }
  for start in first..frame_count by frames_per_stride {
    end = min(start + frames_per_stride * 2 / 5, frame_count)
    plants.push(Plant { start, end, tolerance: planted_tolerance })
  }

  @mark("{side.name} heel", foot, vec3(0.0, -0.07, -0.05), plants)
  @mark("{side.name} toe", toe, vec3(0.0, -0.02, 0.07), plants)
}

// The right hand's fingers move, and the left hand is a fist.
fn Body.add_arm(edit self, chest: Int, side: Side) {
  collar = @add(chest, vec3(0.03 * side.x, 0.1, 0.0), vec3(0.0, 0.04, 0.03), side.phase)
  arm = @add(collar, vec3(0.15 * side.x, 0.0, 0.0), vec3(-0.35, 0.1, 0.08), side.phase)
  forearm = @add(arm, vec3(0.0, -0.3, 0.0), vec3(-0.3, 0.1, 0.0), side.phase - 0.5)
  hand = @add(forearm, vec3(0.0, -0.26, 0.0), vec3(0.1, 0.05, 0.15), side.phase - 1.0)
  curl = if side is :right { 0.3 } else { 0.0 }
  for index, finger in ["thumb", "index finger", "middle finger", "ring finger", "little finger"] {
    var bone = hand, offset: Offset = vec3(0.0, -0.09, 0.04 - 0.02 * F32(index))
    for _ in 0..3 {
      bone = @add(bone, offset, vec3(0.0, 0.0, curl), 0.4 * F64(index))
      offset = vec3(0.0, -0.03, 0.0)
    }

    @mark("{side.name} {finger}", bone, offset)
  }
}

fn Body.add(edit self, parent: Int?, offset: Offset, swing: Vec3<F64>, phase: F64 = 0.0) -> Int {
  @bones.push(Bone { joint: Joint { parent, offset }, swing, phase })
  @bones.size - 1
}

fn Body.mark(edit self, name: Str, joint: Int, offset: Offset, plants: [Plant] = []) {
  @markers.push(Marker { joint, offset, tolerance, plants: copy plants })
  @marker_names.push(name)
}

// No two strides are alike, since the effort slowly rises and falls.
fn Bone.rotation(self, frame: Int, edit rng: random.Rng) -> Rotation {
  angle = tau * F64(frame) / F64(frames_per_stride) + @phase
  effort = 1.0 + 0.2 * (0.137 * angle).sin()
  wave = vec3(angle.sin() + 0.2 * (2.0 * angle).sin(), (angle + 0.7).sin(), angle.cos())
  jitter = vec3(rng.normal(), rng.normal(), rng.normal()) * noise
  space.Quat.from_rotation_vector(@swing.times(wave) * effort + jitter).to_f32()
}
