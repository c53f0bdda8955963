// The points whose drift is measured, and how far each of them may drift.

import ./animation { Animation }
import ./geometry { Offset, Placement, Point }
import ./lanes/wide { Placements, Points }
import ./problem { Problem }

// A point that moves with a joint, such as a fingertip or a toe. `offset` is in that joint's space,
// and `tolerance` is a distance in the skeleton's units.
pub data Marker { joint: Int, offset: Offset, tolerance: F64, plants: List<Plant> = [] }

// A tighter tolerance for the frames `start..end`, as while a foot is on the ground. Plants may
// overlap and come in any order.
pub data Plant { start: Int, end: Int, tolerance: F64 }

pub spec fn Marker.makes_sense(self, animation: Animation) -> Bool {
  0 <= @joint < animation.skeleton.joints.size
    and @offset.is_finite()
    and @tolerance >= 0.0
    and @plants.all(
      plant => plant.tolerance >= 0.0 and 0 <= plant.start <= plant.end <= animation.frame_count
    )
}

// Whether a marker may be this far from its true position at a frame.
pub spec fn Marker.allows(self, distance: F64, frame: Int) -> Bool {
  distance <= @tolerance and every plant in @plants {
    if plant.start <= frame < plant.end { distance <= plant.tolerance }
  }
}

// Whether a frame allows just the distances up to this one.
pub spec fn Marker.is_limit(self, limit: F64, frame: Int) -> Bool {
  every distance: F64 { @allows(distance, frame) == (distance <= limit) }
}

// Refuses the first marker that makes no sense for this animation.
pub fn check_all(markers: [Marker], animation: Animation) fails Problem {
  claim succeeds == markers.all(marker => marker.makes_sense(animation))

  for index, marker in markers {
    if not (0 <= marker.joint < animation.skeleton.joints.size) {
      fail :unknown_marker_joint(index)
    }

    if not marker.offset.is_finite() { fail :bad_marker_offset(index) }
    if not (marker.tolerance >= 0.0) { fail :bad_tolerance(index) }
    for plant in marker.plants {
      if not (plant.tolerance >= 0.0) { fail :bad_tolerance(index) }
      if not (0 <= plant.start <= plant.end <= animation.frame_count) {
        fail :plant_outside_clip(index)
      }
    }
  }
}

// Returns the tolerance at each of `count` frames from `start`, which is the tightest that applies.
pub fn Marker.tolerances(self, start: Size, count: Size) -> List<F64> {
  require @tolerance >= 0.0

  claim result.size == count

  // A plant never loosens a marker, and no plant is overruled by another.
  claim every limit in result { limit <= @tolerance }
  claim every plant in @plants {
    every at in 0..count {
      if plant.start <= start + at < plant.end { not (plant.tolerance < result[at]) }
    }
  }

  // Nor is a frame held to anything tighter than it was given.
  claim every at in 0..count {
    result[at] == @tolerance or any plant in @plants {
      plant.start <= start + at < plant.end and result[at] == plant.tolerance
    }
  }

  claim if @plants.all(plant => plant.tolerance >= 0.0) {
    every at in 0..count { @is_limit(result[at], start + at) }
  }

  var limits = List.filled(count, @tolerance)
  for plant in @plants {
    for frame in max(plant.start, start)..min(plant.end, start + count) {
      if plant.tolerance < limits[frame - start] { limits[frame - start] = plant.tolerance }
    }
  }

  limits
}

// No frame has a tighter tolerance than this.
pub fn Marker.tightest_tolerance(self) -> F64 {
  var tightest = @tolerance
  for plant in @plants {
    if plant.start < plant.end { tightest = min(tightest, plant.tolerance) }
  }

  tightest
}

pub inline fn Marker.position(self, placements: [Placement]) -> Point {
  placements[@joint].transform_point(@offset.to_f64())
}

// Like `position`, with a pose in each lane.
internal inline fn Marker.positions(self, placements: [Placements]) -> Points {
  claim every k in 0..wide.lanes {
    identical(
      wide.point_in(result, k),
      wide.placement_in(placements[@joint], k).transform_point(@offset.to_f64()),
    )
  }

  placed = placements[@joint]
  offset = @offset.to_f64()
  wide.points_by_lane(k => wide.placement_in(placed, k).transform_point(offset))
}
