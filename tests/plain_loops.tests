// The rules for a loop's seam, written out slowly from the words of README.md and NOTES.md.

import clipshrink { Animation, Clip, Marker, Offset, Problem, Rotation }
import vectors { vec3 }
import ../src/chains { Chains }
import ../src/geometry { widen }
import ../src/search/constants { Constants }
import ./plain { angle_between }

// What rounding to F32s may add to an angle, or to a distance for each unit of length.
const rounding = 5e-7

// What a loop is made from.
pub data Trial { animation: Animation, markers: List<Marker>, max_angle: F64 }

// One joint at the seam: its rotation, and its offsets at the first frame and the last.
type Meeting { rotation: Rotation, offsets: List<Offset> }

// A joint or a marker that a refusal could name, and how much farther apart its ends are than its
// limits can make up for. `length` is what its rounding grows with.
type Suspect { reason: Problem, excess: F64, length: F64 }

fn Trial.ends(self) -> [Int; 2] { [0, @animation.frame_count - 1] }

fn Trial.joint_count(self) -> Size { @animation.skeleton.joints.size }

// Takes the parts that meet from one offset, and travel from another.
fn mixed(animation: Animation, joint: Int, meeting: Offset, travel: Offset) -> Offset {
  parts = List.filled_by(3, axis => {
    (if plain.meets(animation, joint, axis) { meeting } else { travel }).component(axis)
  })

  vec3(parts[0], parts[1], parts[2])
}

// A joint's last offset, with its travel left out.
fn untraveled(animation: Animation, joint: Int) -> Offset {
  last = animation.frame_count - 1
  mixed(animation, joint, animation.offset(last, joint), animation.offset(0, joint))
}

// How far apart the parts that meet are at the two ends.
pub fn slide_gap(animation: Animation, joint: Int) -> F64 {
  plain.offset_distance(animation.offset(0, joint), untraveled(animation, joint))
}

// How far apart a marker's ends are, with travel left out.
pub fn marker_gap(animation: Animation, marker: Marker) -> F64 {
  offsets = List.filled_by(animation.skeleton.joints.size, joint => untraveled(animation, joint))
  plain.distance_from(animation.pose(animation.frame_count - 1), offsets, animation, marker, 0)
}

// `rotations` and `offsets` are the joint's at the two ends. Travel stays as it's given.
fn Trial.halfway(self, joint: Int, rotations: [Rotation], offsets: [Offset]) -> Meeting {
  middle = ((offsets[0].to_f64() + offsets[1].to_f64()) * 0.5).to_f32()
  Meeting {
    rotation: if angle_between(rotations[0], rotations[1]) == 0.0 {
      rotations[0]
    } else {
      widen(rotations[0]).slerp(widen(rotations[1]), 0.5).to_f32()
    },
    offsets: offsets.map(travel => mixed(@animation, joint, middle, travel)),
  }
}

// The length of the bones above a marker, once for each joint that could round it.
fn Trial.leverage(self, marker: Marker) -> F64 {
  var length = marker.offset.to_f64().length(), depth = 0.0, next: Int? = marker.joint
  while next is some(joint) {
    length += @bone_length(joint)
    depth += 1.0
    next = @animation.skeleton.joints[joint].parent
  }

  depth * length
}

fn Trial.bone_length(self, joint: Int) -> F64 {
  @ends().sum(frame => @animation.offset(frame, joint).to_f64().length())
}

// Whether an error is within its limit, and not within rounding of it.
fn has_room(error: F64, limit: F64, length: F64) -> Bool {
  error == 0.0 or error <= limit - rounding * length
}

fn Trial.has_room_for(self, seam: [Meeting]) -> Bool {
  pose = seam.map(own => own.rotation)
  for end, frame in @ends() {
    offsets = seam.map(own => own.offsets[end])
    for joint, offset in offsets {
      angle = angle_between(pose[joint], @animation.pose(frame)[joint])
      distance = plain.offset_distance(offset, @animation.offset(frame, joint))
      if not has_room(angle, @max_angle, 1.0) { return false }
      if not has_room(distance, @animation.limit(joint), @bone_length(joint)) { return false }
    }

    for marker in @markers {
      distance = plain.distance_from(pose, offsets, @animation, marker, frame)
      if not has_room(distance, marker.tolerances(frame, 1)[0], @leverage(marker)) { return false }
    }
  }

  true
}

// Each rotation and each offset is halfway between the ends that it has without a loop, unless
// there's no room to put it there.
pub fn Trial.expect_no_needless_twitch(self, closed: Clip, open: Clip) {
  seam = List.filled_by(@joint_count(), joint => Meeting {
    rotation: closed.pose(0)[joint],
    offsets: @ends().map(frame => closed.offset(frame, joint)),
  })

  for joint, own in seam {
    halfway = @halfway(
      joint,
      @ends().map(frame => open.pose(frame)[joint]),
      @ends().map(frame => open.offset(frame, joint)),
    )

    is_turned = angle_between(own.rotation, halfway.rotation) > rounding
    is_slid = [0, 1].any(end => {
      plain.offset_distance(own.offsets[end], halfway.offsets[end]) > rounding * @bone_length(joint)
    })

    for (is_away, back) in [
      (is_turned, Meeting { ..own, rotation: halfway.rotation }),
      (is_slid, Meeting { ..own, offsets: halfway.offsets }),
      (is_turned and is_slid, halfway),
    ] {
      if not is_away { continue }
      var moved = copy seam
      moved[joint] = back
      expect not @has_room_for(moved)
    }
  }
}

fn Trial.is_on_or_below(self, marker: Marker, joint: Int) -> Bool {
  var next: Int? = marker.joint
  while next is some(above) and above != joint { next = @animation.skeleton.joints[above].parent }
  next is not none
}

fn Trial.is_held(self, joint: Int, frame: Int) -> Bool {
  @markers.any(
    marker => @is_on_or_below(marker, joint) and marker.plants.any(plant => {
      plant.start <= frame < plant.end and plant.tolerance < marker.tolerance
    })
  )
}

// These are the package's own, since a clip doesn't say which joints it stores once.
fn Trial.constants(self) -> Constants {
  constants.find(@animation, @markers, Chains.new(@animation, @markers), @max_angle)
}

pub fn Trial.is_sure_to_close(self) -> Bool { @has_room_for_planted_pose(@constants()) }

// A joint that's held by a plant at just one end is as it's animated there, and every other is
// halfway.
fn Trial.has_room_for_planted_pose(self, stored: Constants) -> Bool {
  @has_room_for(List.filled_by(@joint_count(), joint => {
    held = @ends().filter(frame => @is_held(joint, frame))
    frames = if held is [frame] { [frame, frame] } else { @ends() }
    met = @halfway(
      joint,
      frames.map(frame => @animation.pose(frame)[joint]),
      frames.map(frame => @animation.offset(frame, joint)),
    )

    Meeting {
      rotation: stored.rotations[joint] else met.rotation,
      offsets: @ends().map(frame => {
        stored.offsets[joint]
          else mixed(@animation, joint, met.offsets[0], @animation.offset(frame, joint))
      }),
    }
  }))
}

// In the order in which they're blamed.
fn Trial.suspects(self) -> List<Suspect> {
  [first, last] = @ends()
  turns = List.filled_by(@joint_count(), joint => Suspect {
    reason: :loop_breaks_max_angle(joint),
    excess: angle_between(@animation.pose(first)[joint], @animation.pose(last)[joint])
      - 2.0 * @max_angle,
    length: 1.0,
  })

  slides = @animation.slides.filter_map(given => given).map(slide => Suspect {
    reason: :loop_breaks_slide_limit(slide.joint),
    excess: slide_gap(@animation, slide.joint) - 2.0 * slide.limit,
    length: @bone_length(slide.joint),
  })

  markers = List.filled_by(@markers.size, index => {
    marker = @markers[index]
    Suspect {
      reason: :loop_breaks_tolerance(index),
      excess: marker_gap(@animation, marker) - @ends().sum(frame => marker.tolerances(frame, 1)[0]),
      length: @leverage(marker),
    }
  })

  turns + slides + markers
}

// What's named really is too far apart, and nothing ahead of it is. If nothing at all is, it's a
// marker that takes the planted pose's room away.
pub fn Trial.expect_to_blame(self, reason: Problem) {
  for suspect in @suspects() {
    if suspect.reason == reason {
      expect suspect.excess >= -rounding * suspect.length
      return
    }

    expect suspect.excess <= rounding * suspect.length
  }

  :loop_limits_conflict(named) = reason else panic("{reason} isn't a reason to refuse a loop")
  up_to_named = Trial { ..self, markers: copy @markers[..named + 1] }
  expect not up_to_named.has_room_for_planted_pose(@constants())
}
