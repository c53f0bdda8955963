// Removes bits and keys from one joint's track in one segment, for as long as a judge allows.
//
// The two trade against each other, since a coarser key leaves less room to blend across a gap. So
// bits are removed half a bit at a time, keys are removed afresh at each precision, and the
// smallest result wins.

import ../clip/track { Precision, Track, max_precision, segment_size }
import ../lanes/rows { lanes }
import ./curve { Curve, Rounded }
import ./judge { Judge }
import ./series
import ./sieve { Sieve }
import ./spread { Spread }
import ./thin { Draft }

// How many precisions in a row may fail to save anything before the search stops going that way.
const patience = 2

// The memory that fitting a track needs, which is reused for the next one.
pub type Fitter { curve: Curve, sieve: Sieve }

// The keys that are needed at one precision, and how many bits they take in all.
type Trial { precision: Precision, key_frames: u64, bits: Int }

pub fn Fitter.new() -> Fitter { Fitter { curve: Curve.new(), sieve: Sieve.new() } }

// `spread` is that of the judge's rotations.
pub fn Fitter.smallest_track(edit self, judge: Judge, spread: Spread) -> Track {
  center = spread.center()
  if spread.is_still() or judge.accepts_held(center) { return :held(center) }

  @curve.follow(judge.rotations, judge.frame_count)
  @sieve.prepare(judge, @curve)
  best = @best_trial(judge) else return exact_track(judge)
  if track.keyed_size(1, best.bits) >= track.exact_size(judge.frame_count) {
    return exact_track(judge)
  }

  :keyed(@curve.keys(best.precision, best.key_frames))
}

pub fn exact_track(judge: Judge) -> Track {
  :exact(List.filled_by(judge.frame_count, frame => series.rotation(judge.rotations, frame)))
}

// Starts at a precision that's nearly safe for every frame, and goes each way while that saves
// bits. Returns none if even the finest precision is out of bounds.
simd fn Fitter.best_trial(self, judge: Judge) -> Trial? {
  // Rounding to a step turns a rotation by about one step, and by at most two.
  safe_angle = judge.safe_angle()
  var start: Precision = 0
  while start < max_precision and track.step_at(start) > safe_angle { start += 1 }

  var best: Trial? = none, rounded: Rounded = [[1.0; segment_size + lanes]; 4]
  for direction in [-1, 1] {
    var next = if direction < 0 { start } else { start + 1 }, misses = 0
    while misses < patience and Precision.of(next) is some(precision) {
      key_bits = @curve.round(precision, edit rounded)
      doubt = @sieve.doubt(@curve, track.step_at(precision))
      max_keys = if best is some(trial) { keys_under(trial.bits, key_bits) } else { segment_size }
      draft = Draft { judge, sieve: @sieve, curve: @curve, rounded, doubt }
      if draft.key_frames(max_keys) is some(key_frames) {
        best = Trial { precision, key_frames, bits: key_frames.count_ones() * key_bits }
        misses = 0
      } else if direction < 0 or best is not none {
        misses += 1
      }

      next += direction
    }
  }

  best
}

// The most keys that take fewer than this many bits.
inline fn keys_under(bits: Int, key_bits: Int) -> Int {
  if bits == 0 { 0 } else if key_bits == 0 { segment_size } else { (bits - 1) / key_bits }
}
