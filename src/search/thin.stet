// Removes keys from a track that's been rounded to one precision, for as long as the judge allows.

import ../clip/track { Frame, segment_size }
import ../geometry { by_part }
import ../lanes/rows { Row, by_lane, lanes, lanes_where }
import ./curve { Curve, Rounded }
import ./judge { Judge }
import ./series
import ./sieve { Shape, Sieve }

const row_count = segment_size / lanes
const row_of_bits: u64 = (1 << lanes) - 1

type RowNumber = Int where 0 <= it < row_count

// `fractions[row][since]` is how far along each of a row of gaps a frame is. It's a NaN for a gap
// that has ended, so that its lane gets no more excess.
const fractions: [[Row; segment_size]; row_count] = all_fractions()

fn all_fractions() -> [[Row; segment_size]; row_count] {
  var all = [[[F32.nan(); lanes]; segment_size]; row_count]
  for gap in 1..=segment_size {
    for since in 0..gap {
      all[(gap - 1) / lanes][since][(gap - 1) % lanes] = F32(since) / F32(gap)
    }
  }

  all
}

// A bit for each frame that the judge might accept, and for each that it's sure to.
type Forecast { possible: u64, sure: u64 }

// A curve that's been rounded to one precision, and what judges it.
pub data Draft {
  judge: read Judge,
  sieve: read Sieve,
  curve: read Curve,
  rounded: read Rounded,
  doubt: F32,
}

// Returns a bit for each frame that keeps its key. Returns none if there's no way to stay in
// bounds, or if it would take more than `max_keys`.
pub simd fn Draft.key_frames(self, max_keys: Int) -> u64? {
  // The common shapes get their own copies of the loops.
  marker_count = @sieve.marker_count()
  if @curve.part_count == 4 {
    return @thinned(max_keys, Shape { part_count: 4, marker_count })
  }

  if marker_count == 1 {
    return @thinned(max_keys, Shape { part_count: 3, marker_count: 1 })
  }

  @thinned(max_keys, Shape { part_count: 3, marker_count })
}

inline fn Draft.thinned(self, max_keys: Int, shape: Shape) -> u64? {
  last = @judge.frame_count - 1
  keys = @key_forecast(shape)
  if keys.possible & (keys.possible >> last) & 1 == 0 { return none }
  if keys.sure & 1 == 0 and not @can_start() { return none }

  var key: Frame = 0, kept = u64(1)
  while kept.count_ones() <= max_keys {
    if key >= last { return kept }

    ends = Forecast { possible: keys.possible >> 1 >> key, sure: keys.sure >> 1 >> key }
    gap = @next_gap(key, ends, shape)
    if gap == 0 { break }
    key += gap
    kept |= u64(1) << key
  }

  none
}

// Says which frames would be in bounds if they had keys.
inline fn Draft.key_forecast(self, shape: Shape) -> Forecast {
  var possible = u64(0), sure = u64(0)
  for first in 0..@judge.frame_count by lanes {
    strays = by_part(part => {
      (nearest, values) = (series.row(@rounded[part], first), series.row(@curve.parts[part], first))
      by_lane(k => nearest[k] - values[k])
    })

    [excess, turns_squared] = @sieve.excess(strays, shape, frames => series.row(frames, first))
    most = by_lane(k => @sieve.most_excess(@doubt, turns_squared[k]))
    possible |= lanes_where(k => not (excess[k] > most[k])) << first
    sure |= lanes_where(k => excess[k] < -@doubt) << first
  }

  Forecast { possible: possible & (u64.max_value() >> (segment_size - @judge.frame_count)), sure }
}

// Returns how far off the next key can be, or 0 if there can't be one. The bits of `ends` are for
// the frames after `key`.
inline fn Draft.next_gap(self, key: Frame, ends: Forecast, shape: Shape) -> Int {
  if not @doubt.is_finite() { return @judged_gap(key, ends) }
  near = @sift(key, 0, ends.possible & row_of_bits, shape)

  // Most gaps are short, and in no doubt.
  short_gap = near.possible.bit_width()
  if short_gap <= 8 and (near.possible & near.sure & ends.sure).bit_width() == short_gap {
    return short_gap
  }

  var known = ends.with_row(0, near), row = 1
  while longest_gap(known.possible) > row * lanes {
    known =
      known.with_row(row, @sift(key, row, (known.possible >> (row * lanes)) & row_of_bits, shape))
    row += 1
  }

  gap = longest_gap(known.possible)
  if longest_gap(known.possible & known.sure) == gap { gap } else { @judged_gap(key, known) }
}

// Forecasts the frames between a key and each of a row of ends. Each lane tries one of the ends,
// and the loop stops once all of those in `tried` have been reached or ruled out.
inline fn Draft.sift(self, key: Frame, row: RowNumber, tried: u64, shape: Shape) -> Forecast {
  before = by_part(part => [@rounded[part][key]; lanes])
  changes = by_part(part => {
    after = series.row(@rounded[part], key + 1 + row * lanes)
    by_lane(k => after[k] - before[part][k])
  })

  var worst = [F32(-1); lanes], widest = [F32(0); lanes], possible = tried

  // These are the ends that have frames before them still to be forecast.
  var unfinished = ~u64(1)
  for frame in key + 1..segment_size {
    along = fractions[row][frame - key]
    strays = by_part(part => {
      truth = @curve.parts[part][frame]
      by_lane(k => changes[part][k].mul_add(along[k], before[part][k] - truth))
    })

    [excess, turns_squared] = @sieve.excess(strays, shape, frames => [frames[frame]; lanes])
    worst = rows.higher(worst, excess)
    widest = rows.higher(widest, turns_squared)
    possible = lanes_where(k => worst[k] <= @sieve.most_excess(@doubt, widest[k]))
    unfinished = unfinished <<% 1
    if possible & (tried & (unfinished >> (row * lanes))) == 0 { break }
  }

  Forecast { possible: possible & tried, sure: lanes_where(k => worst[k] < -@doubt) }
}

inline fn Forecast.with_row(self, row: RowNumber, found: Forecast) -> Forecast {
  others = ~(row_of_bits << (row * lanes))
  Forecast {
    possible: @possible & (others | (found.possible << (row * lanes))),
    sure: @sure & (others | (found.sure << (row * lanes))),
  }
}

// Takes frames eight at a time, and gives up at the first eight of which none can be the next key.
inline fn longest_gap(ends: u64) -> Int {
  empty_bytes = (ends -% 0x0101_0101_0101_0101) & ~ends & 0x8080_8080_8080_8080
  (ends & (empty_bytes ^ (empty_bytes -% 1))).bit_width()
}

simd fn Draft.can_start(self) -> Bool {
  @judge.accepted(0, by_part(part => [@rounded[@curve.place_of(part)][0]; lanes])) != 0
}

// Has the judge settle the ends that the sieve left in doubt.
simd fn Draft.judged_gap(self, key: Frame, ends: Forecast) -> Int {
  var possible = ends.possible, skipped = 0
  while longest_gap(possible) > skipped {
    tried = ((possible & ~ends.sure) >> skipped) & row_of_bits
    possible ^= (tried ^ @reachable(key, key + 1 + skipped, tried)) << skipped
    skipped += lanes
  }

  longest_gap(possible)
}

// Returns the bits of `tried` whose frames, counted from `first_end`, can be the next key. Each
// lane tries one of them, and drops out at the first frame that's out of bounds.
inline fn Draft.reachable(self, key: Int, first_end: Int, tried: u64) -> u64 {
  ends = by_part(part => series.row(@rounded[@curve.place_of(part)], first_end))
  var open = tried, reached = u64(0), frame = key + 1
  while open != 0 {
    (since, first_until) = (F32(frame - key), F32(first_end - frame))
    open &= @judge.accepted(frame, by_part(part => {
      by_lane(
        k => track.blend(
          @rounded[@curve.place_of(part)][key],
          ends[part][k],
          since,
          first_until + rows.lane_numbers[k],
        )
      )
    }))

    if frame >= first_end {
      ending = open & (u64(1) << (frame - first_end))
      reached |= ending
      open ^= ending
    }

    frame += 1
  }

  reached
}
