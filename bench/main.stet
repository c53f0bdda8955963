// Times shrinking, loading and sampling on the demo's walker. The argument is the number of frames,
// and without one it's half an hour's worth.

import clipshrink { Clip }
import random
import ../demo/walker

const sample_count = 1_000_000

fn main() -> u8 {
  frame_count = match Env.args() {
    [] => some(108_000)
    [argument] => argument.to_int()
    else => none
  }

  if frame_count is some(count) and 1 <= count and Size.of(count) is some(size) {
    run(size)
    return 0
  }

  Log.line("the only argument is a number of frames, from 1 up")
  2
}

fn run(frame_count: Size) {
  walk = walker.walker(frame_count)
  shrink_start = Clock.monotonic()
  bytes = clipshrink.shrink(walk.animation, walk.markers).to_bytes()
  Console.print(
    "shrink: {16 * walk.animation.rotations.size} bytes to {bytes.size}, in {Clock.monotonic() - shrink_start}"
  )

  load_start = Clock.monotonic()
  clip = Clip.from_bytes(bytes)
  Console.print("load: {Clock.monotonic() - load_start}")

  var rng = random.new(1)
  time_sampling("in order", clip, List.filled_by(sample_count, at => at % frame_count))
  time_sampling("at random", clip, List.filled_by(sample_count, _ => rng.below(frame_count)))
}

fn time_sampling(label: Str, clip: Clip, frames: [Int]) {
  // The sum is printed so that the compiler can't drop the work.
  var pose = clip.pose(0), sum = 0.0
  start = Clock.monotonic()
  for frame in frames {
    clip.sample(frame, edit pose)
    sum += F64(pose[frame % pose.size].parts[3])
  }

  nanoseconds = (Clock.monotonic() - start).float_seconds() * 1e9 / F64(frames.size)
  Console.print("sample {label}: {nanoseconds.to_fixed(0)} ns a pose (sum {sum.to_fixed(0)})")
}
