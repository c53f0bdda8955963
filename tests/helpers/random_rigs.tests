// Generated skeletons, motions and markers.

import clipshrink { Animation, Joint, Marker, Offset, Plant, Rotation, Skeleton, Slide }
import random { Rng }
import vectors { Vec3, vec3 }
import extra/space
import ./rigs { animate, origin, random_vector, with_slides }

pub type Motion = still | trembling | swaying | spinning | snapping | pausing | scrambled

// A motion for each joint of a rig. Quick tests can afford more of them.
pub type Motions = List<Motion> where 1 <= it.size <= 8
pub type ManyMotions = List<Motion> where 1 <= it.size <= 30

// That's up to three segments.
pub type FrameCount = Int where 0 <= it <= 140

pub data Rig { animation: Animation, markers: List<Marker> }

pub fn random_motions(edit rng: Rng) -> List<Motion> {
  List.filled_by(1 + rng.below(8), _ => Motion.all[rng.below(Motion.all.size)])
}

// A tree with a joint for each motion, listed in any order. Its bones are about `scale` long, and
// its tolerances run from far below an F32's precision to more than a bone's length.
pub fn random_rig(motions: [Motion], frame_count: Size, scale: F64, edit rng: Rng) -> Rig {
  var places = List.filled_by(motions.size, index => index)
  rng.shuffle(edit places)
  var joints = List.filled(motions.size, Joint { parent: none, offset: origin })
  for at, place in places {
    parent: Int? = if at == 0 or rng.chance(0.05) {
      none
    } else {
      places[max(at - 1 - rng.below(2), 0)]
    }

    joints[place] = Joint { parent, offset: random_offset(scale, edit rng) }
  }

  tracks = motions.map(motion => random_track(motion, frame_count, edit rng))
  Rig {
    animation: animate(Skeleton.new(joints), frame_count, (joint, frame) => tracks[joint][frame]),
    markers: List.filled_by(
      rng.below(5),
      _ => random_marker(joints.size, frame_count, scale, edit rng),
    ),
  }
}

// The same rig, with about half of its joints sliding in any of the ways that a joint can turn.
pub fn Rig.with_slides(self, scale: F64, edit rng: Rng) -> Rig {
  var slides = List<Slide>()
  for joint in 0..@animation.skeleton.joints.size {
    if rng.chance(0.5) { continue }
    motion = Motion.all[rng.below(Motion.all.size)]
    offsets = random_offsets(motion, @animation.frame_count, scale, edit rng)
    slides.push(Slide { joint, offsets, limit: random_tolerance(scale, edit rng) })
  }

  rng.shuffle(edit slides)
  Rig { ..self, animation: with_slides(@animation, slides) }
}

// Some of the parts don't change.
pub fn random_offsets(
  motion: Motion,
  frame_count: Size,
  scale: F64,
  edit rng: Rng,
) -> List<Offset> {
  rest = random_vector(edit rng)
  moving = vec3(0.0, 0.0, 0.0).map(_ => if rng.chance(0.3) { 0.0 } else { 1.0 })
  way = Way.random(motion, edit rng)
  List.filled_by(frame_count, frame => {
    ((rest + way.away(frame, edit rng).times(moving)) * scale).to_f32()
  })
}

fn random_marker(joint_count: Size, frame_count: Size, scale: F64, edit rng: Rng) -> Marker {
  plants = List.filled_by(rng.below(3), _ => {
    start = rng.below(frame_count + 1)
    end = start + rng.below(frame_count - start + 1)
    Plant { start, end, tolerance: random_tolerance(scale, edit rng) }
  })

  joint = rng.below(joint_count)
  Marker {
    joint,
    offset: random_offset(scale, edit rng),
    tolerance: random_tolerance(scale, edit rng),
    plants,
  }
}

fn random_tolerance(scale: F64, edit rng: Rng) -> F64 {
  match rng.below(20) {
    0 => 0.0
    1 => F64.infinity()
    2..=6 => scale * F64(10.0).pow(1.0 - 10.0 * rng.float())
    else => scale * F64(10.0).pow(-1.0 - 3.0 * rng.float())
  }
}

fn random_offset(scale: F64, edit rng: Rng) -> Offset {
  if rng.chance(0.1) { origin } else { (random_vector(edit rng) * scale).to_f32() }
}

// How a joint leaves its rest, by turning or by sliding.
type Way { motion: Motion, axis: Vec3<F64>, other_axis: Vec3<F64>, speed: F64, tremble: F64 }

fn Way.random(motion: Motion, edit rng: Rng) -> Way {
  (axis, other_axis) = (random_vector(edit rng), random_vector(edit rng))
  speed = 0.3 * rng.float()
  Way { motion, axis, other_axis, speed, tremble: F64(10.0).pow(-2.0 - 5.0 * rng.float()) }
}

fn Way.away(self, frame: Int, edit rng: Rng) -> Vec3<F64> {
  time = @speed * F64(frame)
  match @motion {
    :still => @axis * 0.0
    :trembling => random_vector(edit rng) * @tremble
    :swaying => (@axis * time.sin() + @other_axis * (0.7 * time).cos()) * 0.3
    :spinning => @axis * time
    :snapping => @axis * F64(frame / 23)
    :pausing => @axis * (@speed * F64(max(frame - 70, 0))).sin()
    :scrambled => random_vector(edit rng) * 3.0
  }
}

fn random_track(motion: Motion, frame_count: Size, edit rng: Rng) -> List<Rotation> {
  rest = space.Quat.from_rotation_vector(random_vector(edit rng))
  way = Way.random(motion, edit rng)
  List.filled_by(frame_count, frame => {
    away = way.away(frame, edit rng)

    // Exporters flip quaternions' signs freely.
    sign: F32 = if rng.chance(0.1) { -1.0 } else { 1.0 }
    [x, y, z, w] = rest.times(space.Quat.from_rotation_vector(away)).to_f32().parts
    space.Quat { parts: [x * sign, y * sign, z * sign, w * sign] }
  })
}
