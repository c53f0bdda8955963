// Why `measure` sees every frame, marker and joint, though it works in batches and lanes.

part of drift

spec fn has_poses(poses: [Rotation], clip: Clip, first: Int, used: Int) -> Bool {
  joint_count = clip.skeleton.joints.size
  0 <= first and first + used <= clip.frame_count and every k in 0..used {
    0 <= k * joint_count
      and k * joint_count + joint_count <= poses.size
      and identical(poses[k * joint_count..k * joint_count + joint_count], clip.pose_at(first + k))
  }
}

// A NaN stands for a drift that has no bound.
spec fn covers(bound: F64, number: F64) -> Bool { bound.is_nan() or number <= bound }

spec fn grew(before: F64, after: F64) -> Bool { covers(after, before) }

spec fn covers_markers(
  distances: [F64],
  clip: Clip,
  animation: Animation,
  markers: [Marker],
  start: Int,
  end: Int,
) -> Bool {
  distances.size == markers.size and every index, marker in markers {
    every frame in start..end {
      covers(distances[index], distance_at(clip, animation, marker, frame))
    }
  }
}

spec fn covers_offsets(bound: F64, clip: Clip, animation: Animation, joint: Int) -> Bool {
  every frame in 0..animation.frame_count {
    covers(bound, offset_distance_at(clip, animation, joint, frame))
  }
}

spec fn Tally.counts(
  self,
  clip: Clip,
  animation: Animation,
  markers: [Marker],
  start: Int,
  end: Int,
) -> Bool {
  @breach_count >= 0
    and (@breach_count == 0) == keeps_markers(clip, animation, markers, start, end)
    and covers_markers(@distances, clip, animation, markers, start, end)
    and every joint in 0..animation.skeleton.joints.size {
      every frame in start..end {
        covers(@chord_squared, chord_squared_at(clip, animation, joint, frame))
      }
    }
}

spec fn is_sum(a: Tally, b: Tally, sum: Tally) -> Bool {
  sum.breach_count == a.breach_count + b.breach_count
    and covers(sum.chord_squared, a.chord_squared)
    and covers(sum.chord_squared, b.chord_squared)
    and a.distances.size == sum.distances.size
    and b.distances.size == sum.distances.size
    and every index, distance in sum.distances {
      covers(distance, a.distances[index]) and covers(distance, b.distances[index])
    }
}

proof fn tallies_add_up(
  a: Tally,
  b: Tally,
  sum: Tally,
  clip: Clip,
  animation: Animation,
  markers: [Marker],
  start: Int,
  end: Int,
) {
  require 0 <= start <= end, is_sum(a, b, sum)
  require a.counts(clip, animation, markers, 0, start),
    b.counts(clip, animation, markers, start, end)

  claim sum.counts(clip, animation, markers, 0, end)
}

// One lane has the first `done` joints of the order where the pose puts them.
spec fn is_placed(
  placed: [Placements],
  k: Int,
  skeleton: Skeleton,
  pose: [Rotation],
  offsets: [Offset],
  done: Int,
) -> Bool {
  0 <= k < lanes
    and 0 <= done <= skeleton.order.size
    and placed.size == skeleton.joints.size
    and pose.size == placed.size
    and offsets.size == placed.size
    and every joint in skeleton.order[..done] {
      identical(
        placement_in(placed[joint], k),
        skeleton.placement_with_offsets(pose, offsets, joint),
      )
    }
}

spec fn are_placed(
  placed: [Placements],
  truly_placed: [Placements],
  clip: Clip,
  animation: Animation,
  first: Int,
  used: Int,
) -> Bool {
  are_alike(clip, animation)
    and 0 <= first
    and first + used <= clip.frame_count
    and every k in 0..used {
      is_placed(
        placed,
        k,
        animation.skeleton,
        clip.pose_at(first + k),
        clip.offsets_at(first + k),
        placed.size,
      )
        and is_placed(
          truly_placed,
          k,
          animation.skeleton,
          animation.pose_at(first + k),
          animation.offsets_at(first + k),
          placed.size,
        )
    }
}

proof fn places_one_more(
  before: [Placements],
  placed: [Placements],
  k: wide.Lane,
  skeleton: Skeleton,
  pose: [Rotation],
  offsets: [Offset],
  done: Size,
) {
  require is_placed(before, k, skeleton, pose, offsets, done),
    done < skeleton.order.size,
    placed.size == before.size

  spec index = skeleton.order[done]
  spec local = space.Pose { turn: geometry.widen(pose[index]), at: offsets[index].to_f64() }

  require every other in 0..placed.size {
    other == index or identical(placed[other], before[other])
  }

  require identical(placement_in(placed[index], k), match skeleton.joints[index].parent {
    some(parent) => geometry.carried_by(placement_in(before[parent], k), local)
    none => local
  })

  claim is_placed(placed, k, skeleton, pose, offsets, done + 1)
}

proof fn lane_has_distance(
  placed: [Placements],
  truly_placed: [Placements],
  k: wide.Lane,
  clip: Clip,
  animation: Animation,
  marker: Marker,
  frame: Int,
) {
  require are_alike(clip, animation), 0 <= frame < clip.frame_count, 0 <= marker.joint < placed.size
  require is_placed(
    placed,
    k,
    animation.skeleton,
    clip.pose_at(frame),
    clip.offsets_at(frame),
    placed.size,
  )
  require is_placed(
    truly_placed,
    k,
    animation.skeleton,
    animation.pose_at(frame),
    animation.offsets_at(frame),
    placed.size,
  )

  claim identical(
    lane_distance(marker, placed, truly_placed, k),
    distance_at(clip, animation, marker, frame),
  )

  prove identical(
    placement_in(placed[marker.joint], k),
    animation.skeleton.placement_with_offsets(
      clip.pose_at(frame),
      clip.offsets_at(frame),
      marker.joint,
    ),
  )
  prove identical(
    placement_in(truly_placed[marker.joint], k),
    animation.skeleton.placement_with_offsets(
      animation.pose_at(frame),
      animation.offsets_at(frame),
      marker.joint,
    ),
  )
}

spec fn lane_distance(
  marker: Marker,
  placed: [Placements],
  truly_placed: [Placements],
  k: wide.Lane,
) -> F64 {
  opaque

  require 0 <= marker.joint < min(placed.size, truly_placed.size)

  offset = marker.offset.to_f64()
  shrunk = placement_in(placed[marker.joint], k).transform_point(offset)
  (shrunk - placement_in(truly_placed[marker.joint], k).transform_point(offset)).length()
}
