// Moves a seam that's in bounds back toward the clip's own ends, one joint at a time, so that a
// limit only disturbs the joints that it has to.
//
// A pass goes from the leaves to the roots, and carries each marker up its chain as it goes. So
// trying a joint only takes a step for each marker below it.

import ../geometry { Offset, Placement }
import ./bounds { Bounds, Goal, Tip }
import ./stance { Ends, Local, Stance }

// What a joint may take from its halfway pose. The two may only be in bounds together.
table Move | turns: Bool | slides: Bool {
  both     | true        | true
  turn     | true        | false
  slide    | false       | true
}

// The first frame or the last, during one pass.
type End {
  goal: read Goal,
  halfway: read Stance,
  stance: Stance,
  // As the pass began. That's still right for every joint that it hasn't reached.
  placed: List<Placement>,
  // Each is in the space of the next joint above it that's to be tried.
  tips: List<Tip>,
}

// Each rotation and offset of the result is as `halfway` has it, unless that would break a limit.
pub fn eased(take seam: Ends, halfway: Ends, bounds: Bounds) -> Ends {
  // One joint's move can make room for another's. None ever moves back, so this comes to an end.
  while seam != halfway {
    next = eased_once(seam, halfway, bounds)
    if next == seam { break }
    seam = next
  }

  seam
}

fn eased_once(seam: Ends, halfway: Ends, bounds: Bounds) -> Ends {
  var ends = [
    End.new(bounds.first, halfway.first, seam.first, bounds),
    End.new(bounds.last, halfway.last, seam.last, bounds),
  ]

  for joint in reverse bounds.animation.skeleton.order {
    for move in Move.all {
      if ends.all(end => end.allows(move, joint, bounds)) {
        for edit end in ends { end.stance.put(joint, end.after(move, joint)) }
      }
    }

    for edit end in ends { end.carry_up(joint, bounds.chains.markers_below(joint)) }
  }

  Ends { first: ends[0].stance, last: ends[1].stance }
}

fn End.new(goal: Goal, halfway: Stance, take stance: Stance, bounds: Bounds) -> End {
  placed = stance.placements(bounds.animation.skeleton)
  tips = bounds.markers.map(point => {
    Tip { at: point.offset.to_f64(), is_on_pivot: point.offset == Offset.zero() }
  })

  End { goal, halfway, stance, placed, tips }
}

fn End.allows(self, move: Move, joint: Int, bounds: Bounds) -> Bool {
  parent = bounds.animation.skeleton.joints[joint].parent.map(index => @placed[index])
  bounds.allows_move(@goal, joint, @stance.local(joint), @after(move, joint), parent, @tips)
}

fn End.after(self, move: Move, joint: Int) -> Local {
  (now, halfway) = (@stance.local(joint), @halfway.local(joint))
  Local {
    rotation: if move.turns { halfway.rotation } else { now.rotation },
    offset: if move.slides { halfway.offset } else { now.offset },
  }
}

// Takes the markers below a joint from its space to its parent's.
fn End.carry_up(edit self, joint: Int, below: [Int]) {
  local = @stance.local(joint)
  placement = local.placement()
  for index in below {
    edit tip = @tips[index]
    tip.at = placement.transform_point(tip.at)
    if local.offset != Offset.zero() { tip.is_on_pivot = false }
  }
}
