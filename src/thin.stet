// Removes keys from a track that's been rounded to one precision, for as long as the judge allows.

import hint
import ./curve { Curve, PartCount, Rounded }
import ./geometry { by_part }
import ./judge { Judge }
import ./rows { Row, by_lane, lanes, lanes_where }
import ./series
import ./sieve { Sieve }
import ./track { Frame, segment_size }

const row_count = segment_size / lanes
const row_of_bits: u64 = (1 << lanes) - 1

// `fractions[row][since]` is how far along each of a row of gaps a frame is. It's a NaN for a gap
// that has ended, so that its lane gets no more excess.
const fractions: [[Row; segment_size]; row_count] = all_fractions()

fn all_fractions() -> [[Row; segment_size]; row_count] {
  var all = [[[F32.nan(); lanes]; segment_size]; row_count]
  for gap in 1..=segment_size {
    for since in 0..gap {
      all[(gap - 1) / lanes][since][(gap - 1) % lanes] = F32(since) / F32(gap)
    }
  }

  all
}

// A bit for each frame that the judge might accept, and for each that it's sure to.
type Forecast { possible: u64, sure: u64 }

// Returns a bit for each frame that keeps its key. Returns none if there's no way to stay in
// bounds, or if it would take more than `max_keys`.
pub simd fn key_frames(
  judge: Judge,
  sieve: Sieve,
  curve: Curve,
  rounded: Rounded,
  doubt: F32,
  max_keys: Int,
) -> u64? {
  if curve.part_count == 3 {
    thinned(judge, sieve, curve, rounded, doubt, max_keys, 3)
  } else {
    thinned(judge, sieve, curve, rounded, doubt, max_keys, 4)
  }
}

inline fn thinned(
  judge: Judge,
  sieve: Sieve,
  curve: Curve,
  rounded: Rounded,
  doubt: F32,
  max_keys: Int,
  part_count: PartCount,
) -> u64? {
  last = judge.frame_count - 1
  var keys = Forecast { possible: 0, sure: 0 }
  for first in 0..judge.frame_count by lanes {
    strays = by_part(part => {
      (nearest, values) = (series.row(rounded[part], first), series.row(curve.parts[part], first))
      by_lane(k => nearest[k] - values[k])
    })

    excess = sieve.excess(strays, part_count, frames => series.row(frames, first))
    keys.possible |= lanes_where(k => not (excess[k] > doubt)) <<% first
    keys.sure |= lanes_where(k => excess[k] < -doubt) <<% first
  }

  keys.possible &= u64.max_value() >> (63 - last)
  if keys.possible & (keys.possible >> last) & 1 == 0 { return none }
  if keys.sure & 1 == 0 and not can_start(judge, curve, rounded) { return none }

  var key: Frame = 0, kept = u64(1)
  for _ in 1..max_keys {
    if key >= last { break }

    var ends = Forecast { possible: keys.possible >> (key + 1), sure: keys.sure >> (key + 1) }
    var gap = 0, row = 0
    loop {
      skipped = row * lanes
      before = by_part(part => [rounded[part][key]; lanes])
      changes = by_part(part => {
        after = series.row(rounded[part], key + 1 + skipped)
        by_lane(k => after[k] - before[part][k])
      })

      var worst = [F32(-1); lanes], frame = key + 1
      var open = ends.possible & (row_of_bits <<% skipped)
      while frame < last {
        along = fractions[row][frame - key]
        strays = by_part(
          part => by_lane(
            k => changes[part][k].mul_add(along[k], before[part][k] - curve.parts[part][frame])
          )
        )
        worst =
          rows.higher(worst, sieve.excess(strays, part_count, frames => [frames[frame]; lanes]))
        frame += 1
        if (open & (lanes_where(k => worst[k] <= doubt) <<% skipped)) >> (frame - key) == 0 {
          break
        }
      }

      ends.possible &= ~(lanes_where(k => worst[k] > doubt) <<% skipped)
      ends.sure &= ~(lanes_where(k => worst[k] >= -doubt) <<% skipped)
      gap = longest_gap(ends.possible)
      row += 1
      if gap <= row * lanes { break }
    }

    if longest_gap(ends.possible & ends.sure) != gap {
      gap = judged_gap(judge, curve, rounded, key, ends)
    }

    if gap == 0 { return none }
    key += gap
    kept |= u64(1) << key
  }

  if key == last and max_keys > 0 { kept } else { none }
}

// Takes frames eight at a time, and gives up at the first eight of which none can be the next key.
inline fn longest_gap(ends: u64) -> Int {
  empty_bytes = (ends -% 0x0101_0101_0101_0101) & ~ends & 0x8080_8080_8080_8080
  (ends & (empty_bytes ^ (empty_bytes -% 1))).bit_width()
}

simd fn can_start(judge: Judge, curve: Curve, rounded: Rounded) -> Bool {
  judge.accepted(0, by_part(part => [rounded[curve.place_of(part)][0]; lanes])) != 0
}

// Has the judge settle the ends that the sieve left in doubt.
simd fn judged_gap(
  judge: Judge,
  curve: Curve,
  rounded: Rounded,
  key: Frame,
  ends: Forecast,
) -> Int {
  hint.no_inline()

  var possible = ends.possible, skipped = 0
  while longest_gap(possible) > skipped {
    tried = ((possible & ~ends.sure) >> skipped) & row_of_bits
    possible ^= (tried ^ reachable(judge, curve, rounded, key, key + 1 + skipped, tried)) << skipped
    skipped += lanes
  }

  longest_gap(possible)
}

// Returns the bits of `tried` whose frames, counted from `first_end`, can be the next key. Each
// lane tries one of them, and drops out at the first frame that's out of bounds.
inline fn reachable(
  judge: Judge,
  curve: Curve,
  rounded: Rounded,
  key: Int,
  first_end: Int,
  tried: u64,
) -> u64 {
  ends = by_part(part => series.row(rounded[curve.place_of(part)], first_end))
  var open = tried, reached = u64(0), frame = key + 1
  while open != 0 {
    (since, first_until) = (F32(frame - key), F32(first_end - frame))
    open &= judge.accepted(frame, by_part(part => {
      by_lane(
        k => track.blend(
          rounded[curve.place_of(part)][key],
          ends[part][k],
          since,
          first_until + rows.lane_numbers[k],
        )
      )
    }))

    if frame >= first_end {
      ending = open & (u64(1) << (frame - first_end))
      reached |= ending
      open ^= ending
    }

    frame += 1
  }

  reached
}
