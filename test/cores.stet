// Expects the same bytes and the same measured drift on any number of cores, from all down to one.

import clipshrink { Animation, Marker, Skeleton, Slide }
import cores
import io
import vectors { vec3 }
import ../bench/library/humanoid
import ../tests/helpers/rigs { two_degrees }

data Differs { frame_count: Int, core_count: Int }

type Answer { bytes: List<u8>, drift: clipshrink.Drift }

// These clips are short enough that their branches are shared among the cores, as segments are.
const frame_counts = [1, 64, 65, 600]

// A race needn't show on every run.
const repeats = 3

fn main() {
  if cores.count() == 1 and Env.get("SKIP_FILE") is some(path) {
    return io.save("{path}", "this machine has only one core")
  }

  first_answers = frame_counts.map(frame_count => answers(frame_count))
  var core_count = cores.count()
  while core_count >= 1 {
    cores.at_most(core_count)
    for at, frame_count in frame_counts {
      for _ in 0..repeats {
        if answers(frame_count) != first_answers[at] { fail Differs { frame_count, core_count } }
      }
    }

    Console.print("the same on {cores.count().with_noun("core", "cores")}")
    core_count = if core_count > 4 { max(core_count / 2, 4) } else { core_count - 1 }
  }
}

// For a humanoid that only turns, and for one in which every third joint slides too.
fn answers(frame_count: Size) -> List<Answer> {
  humanoid.Take { joints, rotations, markers } = humanoid.capture(frame_count, frame_count)
  slides = List.filled_by(joints.size / 3, at => {
    offsets = List.filled_by(frame_count, frame => {
      joints[3 * at].offset + vec3(0.01 * F32(frame + at).sin(), 0.0001 * F32(frame), 0.0)
    })

    Slide { joint: 3 * at, offsets, limit: 0.001 }
  })

  skeleton = Skeleton.new(joints)
  animations = [Animation.new(skeleton, rotations), Animation.new(skeleton, rotations, slides)]
  animations.map(animation => answer(animation, markers))
}

fn answer(animation: Animation, markers: [Marker]) -> Answer {
  clip = clipshrink.shrink(animation, markers, two_degrees)
  Answer { bytes: clip.to_bytes(), drift: clipshrink.measure(clip, animation, markers) }
}
