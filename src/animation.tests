import vectors { vec3 }
import extra/space
import ../tests/helpers/rigs { chain }

fn quat(x: F32, y: F32, z: F32, w: F32) -> Rotation { space.Quat { parts: [x, y, z, w] } }

test "rotations are split into frames" {
  turned = quat(0.6, 0.0, 0.0, 0.8)
  straight = quat(0.0, 0.0, 0.0, 1.0)
  nod = Animation.new(chain(2), [straight, straight, straight, turned])
  expect nod.frame_count == 2 and nod.pose(1) == [straight, turned]
  expect Animation.new(chain(2), []).frame_count == 0
  expect Animation.new(chain(2), [straight, straight, turned]) fails :partial_frame
}

test "a quaternion of any length is scaled to 1" {
  length = each(F32(2.0), 1.001, 1e-40, 3e38)
  animation = Animation.new(chain(2), List.filled(2, quat(0.0, -length, 0.0, 0.0)))
  expect animation.pose(0)[0] == quat(0.0, -1.0, 0.0, 0.0)
}

test "a quaternion that's no rotation is refused, and its place is given" {
  var rotations = List.filled(6, quat(0.0, 0.0, 0.0, 1.0))
  rotations[5] = quat(each(F32(0.0), F32.nan(), F32.infinity()), 0.0, 0.0, 0.0)
  expect Animation.new(chain(2), rotations) fails :not_a_rotation(JointAtFrame {
    joint: 1,
    frame: 2,
  })
}

test "a long list is scaled just as each quaternion is by itself" {
  var rotations = List.filled(40, quat(0.6, 0.0, 0.0, 0.8))
  at = each(0, 15, 16, 39)
  rotations[at] = quat(0.6, 0.0, 0.0, 0.8 + F32(each(-20..20)) * 6e-8)
  expect Animation.new(chain(2), rotations).rotations
    == rotations.filter_map(rotation => geometry.to_unit(rotation))

  rotations[at] = quat(F32.nan(), 0.0, 0.0, 1.0)
  expect Animation.new(chain(2), rotations) fails :not_a_rotation(_)
}

fn three_frames(slides: List<Slide>) -> Animation {
  Animation.new(chain(2), List.filled(6, quat(0.0, 0.0, 0.0, 1.0)), slides)
}

fn rising(joint: Int, heights: [F32], limit: F64 = 0.1) -> Slide {
  Slide { joint, offsets: heights.map(y => vec3(0.0, y, 0.0)), limit }
}

test "a sliding joint has its own offsets, and the others have their fixed ones" {
  limit = each(0.0, 0.1, F64.infinity())
  lift = three_frames([rising(1, [1.0, 1.0, 3.0], limit)])
  expect lift.offsets(2) == [vec3(0.0, 1.0, 0.0), vec3(0.0, 3.0, 0.0)]
  expect lift.limit(1) == limit and lift.skeleton.joints == chain(2).joints
}

test "a joint that's only given its fixed offset doesn't slide" {
  expect three_frames([rising(1, [1.0, 1.0, 1.0])]).slides == [none, none]
  expect Animation.new(chain(2), [], [rising(1, [])]).slides == [none, none]
}

test "a slide that makes no sense is refused by its joint, even if it never leaves the fixed offset" {
  still: List<F32> = [1.0, 1.0, 1.0]
  expect three_frames([rising(2, still)]) fails :unknown_sliding_joint(2)
  expect three_frames([rising(-1, still)]) fails :unknown_sliding_joint(-1)
  expect three_frames([1, 0, 1].map(joint => rising(joint, still))) fails :repeated_sliding_joint(1)
  expect three_frames([rising(1, List.filled(each(0, 2, 4), 1.0))]) fails :wrong_offset_count(1)
  expect three_frames([rising(1, still, each(-1e-300, -1.0, F64.nan()))]) fails :bad_slide_limit(1)

  var lost = rising(1, still)
  frame = each(1, 2)
  lost.offsets[frame].y = each(F32.nan(), -F32.infinity())
  expect three_frames([lost]) fails :bad_slide_offset(JointAtFrame { joint: 1, frame })
}
