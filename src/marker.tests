import vectors { vec3 }
import extra/space
import ./skeleton { Joint, Skeleton }

const toe = Marker { joint: 0, offset: vec3(0.0, 0.0, 1.0), tolerance: 5.0 }

fn planted(start: Int, end: Int, tolerance: F64) -> Marker {
  Marker { ..toe, plants: [Plant { start, end, tolerance }] }
}

test "the tightest tolerance applies at each frame" {
  plants: List<Plant> = [
    Plant { start: 4, end: 6, tolerance: 1.0 },
    Plant { start: 1, end: 5, tolerance: 2.0 },
    Plant { start: 0, end: 8, tolerance: 9.0 },
    Plant { start: 7, end: 7, tolerance: 0.0 },
  ]

  marker = Marker { ..toe, plants }
  expect marker.tolerances(0, 8) == [5.0, 2.0, 2.0, 2.0, 1.0, 1.0, 5.0, 5.0]
  expect marker.tolerances(3, 2) == [2.0, 1.0]
}

test "a marker that makes no sense is refused" {
  skeleton = Skeleton.new([Joint { parent: none, offset: vec3(0.0, 0.0, 0.0) }])
  ten_frames = Animation.new(skeleton, List.filled(10, space.Quat<F32>.identity()))
  bad_number = each(-0.001, F64.nan())
  far_away: Offset = vec3(F32.infinity(), 0.0, 0.0)

  expect check_all([toe, planted(0, 10, 0.0), planted(3, 3, F64.infinity())], ten_frames) succeeds
  expect check_all([toe, Marker { ..toe, joint: 1 }], ten_frames) fails :unknown_marker_joint(1)
  expect check_all([Marker { ..toe, joint: -1 }], ten_frames) fails :unknown_marker_joint(0)
  expect check_all([Marker { ..toe, offset: far_away }], ten_frames) fails :bad_marker_offset(0)
  expect check_all([Marker { ..toe, tolerance: bad_number }], ten_frames) fails :bad_tolerance(0)
  expect check_all([planted(0, 1, bad_number)], ten_frames) fails :bad_tolerance(0)
  expect check_all([planted(-1, 1, 1.0)], ten_frames) fails :plant_outside_clip(0)
  expect check_all([planted(2, 1, 1.0)], ten_frames) fails :plant_outside_clip(0)
  expect check_all([planted(9, 11, 1.0)], ten_frames) fails :plant_outside_clip(0)
}
