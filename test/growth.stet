// Expects the time to grow as the input does, and not as its square.

import clipshrink { Animation, Clip, Joint, Marker, Plant, Skeleton, Slide }
import cores
import unix
import vectors { vec3 }
import extra/space

// The ways in which an input can be large. Links are joints in one chain. Looped links are
// closed above a plant, which keeps them from meeting halfway.
table Dimension | small_size: Size {
  frames        | 8000
  links         | 2000
  looped_links  | 2000
  branches      | 1000
  markers       | 2000
  plants        | 16_000
}

data TooSteep { dimension: Dimension, is_sliding: Bool, growth: F64 }

const factor = 16

// A square would grow 256 times. This leaves room for an input that outgrows the cache.
const max_growth = 48.0

const repeats = 3

// This is loose enough to let the markers and plants decide the savings.
const max_angle: F64 = F64(2.0).to_radians()

type Input { animation: Animation, markers: List<Marker>, is_loop: Bool = false }

fn main() {
  // One thread's CPU time is hardly changed by what else the machine is doing.
  cores.at_most(1)
  for dimension in Dimension.all {
    size = dimension.small_size
    (small, large) = (input_with(size, dimension), input_with(factor * size, dimension))
    expect_linear(small, large, dimension)
    expect_linear(with_slides(small), with_slides(large), dimension)
  }
}

fn expect_linear(small: Input, large: Input, dimension: Dimension) {
  growth = cpu_time(large) / cpu_time(small)
  is_sliding = small.animation.slides[0] is not none
  label = if is_sliding {
    "{dimension.name}, with every joint sliding,"
  } else {
    "{dimension.name}"
  }

  Console.print("{factor} times the {label} take {growth.to_fixed(0)} times as long")
  if growth > max_growth { fail TooSteep { dimension, is_sliding, growth } }
}

fn input_with(size: Size, dimension: Dimension) -> Input {
  match dimension {
    :frames => Input { animation: swaying([none], size), markers: [tip(0)] }
    :links => Input { animation: swaying(chain(size), 2), markers: [tip(size - 1)] }
    :looped_links => {
      plants = [Plant { start: 0, end: 1, tolerance: 0.001 }]
      foot = Marker { ..tip(size - 1), tolerance: F64.infinity(), plants }
      Input { animation: swaying(chain(size), 2), markers: [foot], is_loop: true }
    }
    :branches => {
      parents = List.filled_by(size, joint => if joint > 0 { some(0) } else { none })
      Input { animation: swaying(parents, 2), markers: List.filled_by(size, joint => tip(joint)) }
    }
    :markers => Input { animation: swaying([none], 2), markers: List.filled(size, tip(0)) }
    :plants => {
      plants = List.filled_by(size, start => Plant { start, end: start + 1, tolerance: 0.0001 })
      Input { animation: swaying([none], size), markers: [Marker { ..tip(0), plants }] }
    }
  }
}

// Returns each joint's parent.
fn chain(size: Size) -> List<Int?> {
  List.filled_by(size, joint => if joint > 0 { some(joint - 1) } else { none })
}

fn with_slides(input: Input) -> Input {
  animation = input.animation
  slides = List.filled_by(animation.skeleton.joints.size, joint => {
    offsets =
      List.filled_by(animation.frame_count, frame => vec3(0.0, 0.1, (0.05 * F32(frame)).sin()))
    Slide { joint, offsets, limit: 0.001 }
  })

  Input { ..input, animation: Animation.new(animation.skeleton, animation.rotations, slides) }
}

fn swaying(parents: [Int?], frame_count: Size) -> Animation {
  joints = parents.map(parent => Joint { parent, offset: vec3(0.0, 0.1, 0.0) })
  rotations = List.filled_by(joints.size * frame_count, at => {
    angle = 0.3 * (0.05 * F64(at / joints.size)).sin()
    space.Quat.from_rotation_vector(vec3(angle, 0.0, 0.0)).to_f32()
  })

  Animation.new(Skeleton.new(joints), rotations)
}

fn tip(joint: Int) -> Marker {
  Marker { joint, offset: vec3(0.0, 0.1, 0.0), tolerance: 0.001 }
}

// The least that it takes to shrink, save, load and measure.
fn cpu_time(input: Input) -> F64 {
  var least = F64.infinity()
  for _ in 0..repeats {
    start = unix.Process.read_clock(:thread)
    shrunk = if input.is_loop {
      clipshrink.shrink_loop(input.animation, input.markers, max_angle)
    } else {
      clipshrink.shrink(input.animation, input.markers, max_angle)
    }

    clip = Clip.from_bytes(shrunk.to_bytes())
    drift = clipshrink.measure(clip, input.animation, input.markers)
    if drift.breach_count > 0 { panic("a shrunk clip is in bounds") }
    least = min(least, F64(unix.Process.read_clock(:thread) - start))
  }

  least
}
