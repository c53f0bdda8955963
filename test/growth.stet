// Expects the time to grow as the input does, and not as its square.

import clipshrink { Animation, Clip, Joint, Marker, Plant, Skeleton, Slide }
import cores
import unix
import vectors { vec3 }
import ../tests/helpers/rigs { animate, chain, tip, turn, two_degrees, with_slides }

// The ways in which an input can be large. Links are joints in one chain. Looped links are
// closed above a plant, which keeps them from meeting halfway.
table Dimension | small_size: Size {
  frames        | 8000
  links         | 2000
  looped_links  | 2000
  branches      | 1000
  markers       | 2000
  plants        | 16_000
}

data TooSteep { dimension: Dimension, is_sliding: Bool, growth: F64 }

const factor = 16

// A square would grow 256 times. This leaves room for an input that outgrows the cache.
const max_growth = 48.0

const repeats = 3

const bone: F32 = 0.1

type Input { animation: Animation, markers: List<Marker>, is_loop: Bool = false }

fn main() {
  // One thread's CPU time is hardly changed by what else the machine is doing.
  cores.at_most(1)
  for dimension in Dimension.all {
    size = dimension.small_size
    (small, large) = (input_with(size, dimension), input_with(factor * size, dimension))
    expect_linear(small, large, dimension)
    expect_linear(all_sliding(small), all_sliding(large), dimension)
  }
}

fn expect_linear(small: Input, large: Input, dimension: Dimension) {
  growth = cpu_time(large) / cpu_time(small)
  is_sliding = small.animation.slides[0] is not none
  label = if is_sliding {
    "{dimension.name}, with every joint sliding,"
  } else {
    "{dimension.name}"
  }

  Console.print("{factor} times the {label} take {growth.to_fixed(0)} times as long")
  if growth > max_growth { fail TooSteep { dimension, is_sliding, growth } }
}

fn input_with(size: Size, dimension: Dimension) -> Input {
  match dimension {
    :frames => Input { animation: swaying(chain(1, bone), size), markers: [fingertip(0)] }
    :links => Input { animation: swaying(chain(size, bone), 2), markers: [fingertip(size - 1)] }
    :looped_links => {
      plants = [Plant { start: 0, end: 1, tolerance: 0.001 }]
      foot = Marker { ..fingertip(size - 1), tolerance: F64.infinity(), plants }
      Input { animation: swaying(chain(size, bone), 2), markers: [foot], is_loop: true }
    }
    :branches => {
      Input {
        animation: swaying(star(size), 2),
        markers: List.filled_by(size, joint => fingertip(joint)),
      }
    }
    :markers => Input {
      animation: swaying(chain(1, bone), 2),
      markers: List.filled(size, fingertip(0)),
    }
    :plants => {
      plants = List.filled_by(size, start => Plant { start, end: start + 1, tolerance: 0.0001 })
      Input {
        animation: swaying(chain(1, bone), size),
        markers: [Marker { ..fingertip(0), plants }],
      }
    }
  }
}

// A root that's the parent of every other joint.
fn star(joint_count: Size) -> Skeleton {
  Skeleton.new(List.filled_by(joint_count, joint => {
    Joint { parent: if joint > 0 { 0 } else { none }, offset: vec3(0.0, bone, 0.0) }
  }))
}

fn all_sliding(input: Input) -> Input {
  animation = input.animation
  slides = List.filled_by(animation.skeleton.joints.size, joint => {
    offsets =
      List.filled_by(animation.frame_count, frame => vec3(0.0, 0.1, (0.05 * F32(frame)).sin()))
    Slide { joint, offsets, limit: 0.001 }
  })

  Input { ..input, animation: with_slides(animation, slides) }
}

fn swaying(skeleton: Skeleton, frame_count: Size) -> Animation {
  animate(skeleton, frame_count, (_, frame) => turn(0.3 * (0.05 * F64(frame)).sin(), 0.0, 0.0))
}

fn fingertip(joint: Int) -> Marker { tip(joint, 0.001, bone) }

// The least that it takes to shrink, save, load and measure.
fn cpu_time(input: Input) -> F64 {
  var least = F64.infinity()
  for _ in 0..repeats {
    start = unix.Process.read_clock(:thread)
    shrunk = if input.is_loop {
      clipshrink.shrink_loop(input.animation, input.markers, two_degrees)
    } else {
      clipshrink.shrink(input.animation, input.markers, two_degrees)
    }

    clip = Clip.from_bytes(shrunk.to_bytes())
    drift = clipshrink.measure(clip, input.animation, input.markers)
    if drift.breach_count > 0 { panic("a shrunk clip is in bounds") }
    least = min(least, F64(unix.Process.read_clock(:thread) - start))
  }

  least
}
