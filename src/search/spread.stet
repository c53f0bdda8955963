// The box around a set of rotations, for deciding whether one rotation could stand for them all.

import extra/space
import ../geometry { Rotation, by_part }
import ../lanes/rows { lanes }
import ./series { FrameCount, Series }

pub type Spread { first: Rotation, low: [F32; 4], high: [F32; 4] }

pub fn Spread.new(first: Rotation) -> Spread {
  Spread { first, low: first.parts, high: first.parts }
}

pub simd fn Spread.of(rotations: Series, frame_count: FrameCount) -> Spread {
  first = series.rotation(rotations, 0)
  var low = by_part(part => [first.parts[part]; lanes]), high = copy low
  for at in 0..frame_count by lanes {
    quats = series.quats(rotations, at)
    aligned = rows.quats_by_lane(k => geometry.aligned(rows.quat_in(quats, k), first))
    for part in 0..4 {
      low[part] = rows.lower(low[part], aligned[part])
      high[part] = rows.higher(high[part], aligned[part])
    }
  }

  Spread {
    first,
    low: by_part(part => rows.lowest(low[part])),
    high: by_part(part => rows.highest(high[part])),
  }
}

pub inline fn Spread.add(edit self, rotation: Rotation) {
  parts = geometry.aligned(rotation, @first).parts
  for part in 0..4 {
    @low[part] = if parts[part] < @low[part] { parts[part] } else { @low[part] }
    @high[part] = if parts[part] > @high[part] { parts[part] } else { @high[part] }
  }
}

// Whether all the rotations are exactly the same.
pub fn Spread.is_still(self) -> Bool { @low == @high }

pub fn Spread.center(self) -> Rotation {
  if @is_still() { return @first }
  parts = by_part(part => (@low[part] + @high[part]) / 2.0)

  // Rotations that point every way can have a box whose middle is 0.
  geometry.to_unit(space.Quat { parts }) else @first
}

// No rotation in the set has a longer chord to the center than this.
pub fn Spread.radius(self) -> F64 {
  if @is_still() { return 0.0 }
  center = @center().parts
  squared = [0, 1, 2, 3].sum(part => {
    max(F64(@high[part]) - F64(center[part]), F64(center[part]) - F64(@low[part])).powi(2)
  })

  // The rotations' lengths are only 1 to within rounding.
  squared.sqrt() * 1.00001 + 1e-14
}

// However many rotations are added, the radius will be at least this.
pub fn Spread.least_radius(self) -> F64 {
  [0, 1, 2, 3].sum(part => (F64(@high[part]) - F64(@low[part])).powi(2)).sqrt() / 2.0
}
