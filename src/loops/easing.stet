// Moves a seam that's in bounds back toward the clip's own ends, one joint at a time, so that a
// limit only disturbs the joints that it has to.
//
// A pass goes from the leaves to the roots, and carries each marker up its chain as it goes. So
// trying a joint only takes a step for each marker below it.

part of closing

// What a joint may take from its halfway pose. The two may only be in bounds together.
table Move | turns: Bool | slides: Bool {
  both     | true        | true
  turn     | true        | false
  slide    | false       | true
}

// A marker on its way up its chain. `at` is in the space of the next joint to be tried, and
// `is_on_pivot` says that there's no bone between them, so that turning it can't even round `at`.
type Tip { at: Point, is_on_pivot: Bool, true_position: Point, room: F64 }

// The first frame or the last, during one pass.
type End {
  stance: Stance,
  halfway: Stance,
  truth: Stance,
  // As the pass began. That's still right for every joint that it hasn't reached.
  placed: List<Placement>,
  tips: List<Tip>,
}

// Each rotation and offset of the result is as `halfway` has it, unless that would break a limit.
fn Job.eased(self, take seam: Ends, halfway: Ends) -> Ends {
  // One joint's move can make room for another's. None ever moves back, so this comes to an end.
  while seam != halfway {
    next = @eased_once(seam, halfway)
    if next == seam { break }
    seam = next
  }

  seam
}

fn Job.eased_once(self, from: Ends, halfway: Ends) -> Ends {
  var ends = [
    @end_at(0, from.first, halfway.first),
    @end_at(@animation.frame_count - 1, from.last, halfway.last),
  ]

  for joint in reverse @animation.skeleton.order {
    for move in Move.all {
      if ends.all(end => @allows(end, joint, end.after(move, joint))) {
        for edit end in ends { end.stance.put(joint, end.after(move, joint)) }
      }
    }

    for edit end in ends { end.carry_up(joint, @chains.markers_below(joint)) }
  }

  Ends { first: ends[0].stance, last: ends[1].stance }
}

fn Job.end_at(self, frame: Size, take stance: Stance, take halfway: Stance) -> End {
  truth = Stance.animated(@animation, frame)
  truly_placed = truth.placements(@animation.skeleton)
  tips = List.filled_by(@markers.size, index => {
    point = @markers[index]
    Tip {
      at: point.offset.to_f64(),
      is_on_pivot: point.offset == Offset.zero(),
      true_position: point.position(truly_placed),
      room: tolerance_at(point, frame) - @margin(index),
    }
  })

  placed = stance.placements(@animation.skeleton)
  End { stance, halfway, truth, placed, tips }
}

// Whether one end stays in bounds if a joint changes to this.
fn Job.allows(self, end: End, joint: Int, next: Local) -> Bool {
  (now, truth) = (end.stance.local(joint), end.truth.local(joint))
  if next == now { return true }
  if not (angle_between(next.rotation, truth.rotation) <= @max_angle) { return false }
  if not (geometry.offset_distance(next.offset, truth.offset) <= @animation.limit(joint)) {
    return false
  }

  placed = if @animation.skeleton.joints[joint].parent is some(parent) {
    geometry.carried_by(end.placed[parent], next.placement())
  } else {
    next.placement()
  }

  // A marker that doesn't move needs no room, and one with a tolerance of 0 has none.
  @chains.markers_below(joint).all(index => {
    tip = end.tips[index]
    (tip.is_on_pivot and next.offset == now.offset)
      or (placed.transform_point(tip.at) - tip.true_position).length() <= tip.room
  })
}

fn End.after(self, move: Move, joint: Int) -> Local {
  (now, halfway) = (@stance.local(joint), @halfway.local(joint))
  Local {
    rotation: if move.turns { halfway.rotation } else { now.rotation },
    offset: if move.slides { halfway.offset } else { now.offset },
  }
}

// Takes the markers below a joint from its space to its parent's.
fn End.carry_up(edit self, joint: Int, below: [Int]) {
  local = @stance.local(joint)
  placement = local.placement()
  for index in below {
    edit tip = @tips[index]
    tip.at = placement.transform_point(tip.at)
    if local.offset != Offset.zero() { tip.is_on_pivot = false }
  }
}
