import math { pi }
import random
import ../../tests/helpers/random_rigs { FrameCount, ManyMotions, random_rig }
import ../../tests/helpers/rigs { animate, chain, tip, turn }
import ../marker { Plant }
import ../search/search

fn expect_exact(kept: Clip, animation: Animation) {
  for frame in 0..animation.frame_count {
    expect kept.pose(frame) == animation.pose(frame)
    expect kept.offsets(frame) == animation.offsets(frame)
  }
}

test "a proposal is kept, unless it's out of bounds at even one frame" {
  waving = animate(chain(2), 70, (joint, frame) => turn((0.1 * F64(frame + joint)).sin(), 0.2, 0.0))
  proposed = search.shrunk_clip(waving, [tip(1, 0.01)], 0.1)
  expect approved(proposed, waving, [tip(1, 0.01)], 0.1).to_bytes() == proposed.to_bytes()

  planted = Marker { ..tip(1, 0.01), plants: [Plant { start: 69, end: 70, tolerance: 1e-9 }] }
  expect_exact(approved(proposed, waving, [planted], 0.1), waving)
  expect_exact(approved(proposed, waving, [], 1e-9), waving)
}

test "any rig can be kept exactly, with no tolerance at all" (
  motions: ManyMotions,
  frame_count: FrameCount,
  seed: Int,
) {
  var rng = random.new(seed)
  scale = [1.0, 1e-42, 1e37][rng.below(3)]
  var rig = random_rig(motions, frame_count, scale, edit rng)

  // A slide can travel for 200 times its scale, which has to fit in an F32.
  if each(false, true) { rig = rig.with_slides(min(scale, 1e36), edit rng) }
  strict = rig.markers.map(marker => Marker { ..marker, tolerance: 0.0 })
  frozen = search.shrunk_clip(rig.animation, [], pi)
  expect drift.is_faithful(exact_clip(rig.animation), rig.animation, strict, 0.0)
  expect drift.is_faithful(approved(frozen, rig.animation, strict, 0.0), rig.animation, strict, 0.0)
  expect_exact(Clip.from_bytes(exact_clip(rig.animation).to_bytes()), rig.animation)
}
