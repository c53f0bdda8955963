// Times a game's whole library: shrunk and saved one clip after another, then loaded and played by
// a crowd. Checksums go to standard output, so that two builds can be compared, and times to the
// log.

import clipshrink { Animation, Clip, Rotation, Skeleton }
import crc
import random { Rng }
import ./humanoid

const clip_count = 2000
const long_take_count = 4
const long_take_frames = 18_000
const character_count = 500
const tick_count = 7200

type Character {
  clip: Int = 0,
  time: F64 = 0.0,
  speed: F64,
  ticks_left: Int = 0,
  pose: List<Rotation>,
}

fn main() {
  files = saved_library()
  start = Clock.monotonic()
  var clips = List<Clip>()
  for file in take files { clips.push(Clip.from_bytes(file)) }
  Log.line("load: {Clock.monotonic() - start}")
  play(clips)
}

// Making up the motion isn't timed.
fn saved_library() -> List<List<u8>> {
  var rng = random.new(1), files = List<List<u8>>(), spent = 0s, checksum = u32(0)
  for index in 0..clip_count + long_take_count {
    frame_count = if index < clip_count { 30 + rng.below(571) } else { long_take_frames }
    humanoid.Take { joints, rotations, markers } = humanoid.capture(frame_count, index)

    start = Clock.monotonic()
    animation = Animation.new(Skeleton.new(joints), rotations)
    files.push(clipshrink.shrink(animation, markers).to_bytes())
    spent += Clock.monotonic() - start
    checksum = crc.crc32c(checksum, files[index])
  }

  Log.line("shrink and save: {spent}")
  Console.print("{files.sum(file => file.size)} bytes, with the checksum {checksum.hex(8)}")
  files
}

// Even characters play at whole frames, and odd ones between frames.
fn play(clips: [Clip]) {
  var rng = random.new(2), sum = 0.0
  var crowd = List.filled_by(character_count, index => {
    Character {
      speed: if index % 2 == 0 { 1.0 } else { 0.7 + 0.6 * rng.float() },
      pose: clips[0].pose(0),
    }
  })

  start = Clock.monotonic()
  for tick in 0..tick_count {
    watched = tick % crowd[0].pose.size
    for index, edit character in crowd {
      character.advance(clips, edit rng)
      if index % 2 == 0 {
        frame = character.time.to_int() else panic("the time is within the clip")
        clips[character.clip].sample(frame, edit character.pose)
      } else {
        clips[character.clip].sample_between(character.time, edit character.pose)
      }

      sum += F64(character.pose[watched].parts[index / 2 % 4])
    }
  }

  Log.line("play: {Clock.monotonic() - start}")
  Console.print("{character_count * tick_count} poses, with the sum {sum}")
}

// Loops its clip, and changes to another every two to six seconds.
fn Character.advance(edit self, clips: [Clip], edit rng: Rng) {
  if @ticks_left == 0 {
    @clip = rng.below(clips.size)
    @time = F64(rng.below(clips[@clip].frame_count))
    @ticks_left = 120 + rng.below(241)
  }

  @ticks_left -= 1
  @time += @speed
  last = F64(clips[@clip].frame_count - 1)
  if @time > last { @time -= last }
}
