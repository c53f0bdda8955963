// A marker's tolerance at each frame of a clip. It's worked out once, since a long take has too
// many plants for each segment to go through them all.

import ./marker { Marker }

// `by_frame` is left empty for a marker that has no plants.
pub type Schedule { usual: F64, by_frame: List<F64> }

pub spec fn are_for(schedules: [Schedule], markers: [Marker], frame_count: Int) -> Bool {
  schedules.size == markers.size and every index, marker in markers {
    every frame in 0..frame_count { marker.is_limit(schedules[index].at(frame), frame) }
  }
}

pub fn Schedule.new(marker: Marker, frame_count: Size) -> Schedule {
  require marker.tolerance >= 0.0

  claim if marker.plants.all(plant => plant.tolerance >= 0.0) {
    every frame in 0..frame_count { marker.is_limit(result.at(frame), frame) }
  }

  count = if marker.plants.is_empty() { 0 } else { frame_count }
  Schedule { usual: marker.tolerance, by_frame: marker.tolerances(0, count) }
}

pub inline fn Schedule.at(self, frame: Int) -> F64 { @by_frame.get(frame) else @usual }

// Returns the tolerance at each of `count` frames from `start`.
pub fn Schedule.tolerances(self, start: Size, count: Size) -> List<F64> {
  claim result.size == count
  claim every at in 0..count { identical(result[at], @at(start + at)) }

  List.filled_by(count, at => @at(start + at))
}
