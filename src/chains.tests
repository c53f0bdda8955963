import random
import ../tests/helpers/random_rigs { ManyMotions, random_rig }

fn is_below(skeleton: Skeleton, joint: Int, top: Int) -> Bool {
  joint == top
    or (skeleton.joints[joint].parent is some(parent) and is_below(skeleton, parent, top))
}

fn indexes_where(count: Size, passes: fn(Int) -> Bool) -> List<Int> {
  List.filled_by(count, index => index).filter(index => passes(index))
}

test "a joint's runs have just the joints and markers that it moves" (
  motions: ManyMotions,
  seed: Int,
) {
  var rng = random.new(seed)
  rig = random_rig(motions, 0, 1.0, edit rng)
  skeleton = rig.animation.skeleton
  chains = Chains.new(rig.animation, rig.markers)
  for top, run in chains.joints.below {
    branch = chains.joints.items[run.start..run.end()]
    expect branch[0] == top
    expect branch.sorted() == indexes_where(motions.size, joint => is_below(skeleton, joint, top))
    expect chains.markers_below(top).sorted()
      == indexes_where(rig.markers.size, index => is_below(skeleton, rig.markers[index].joint, top))
    expect chains.branches(branch[1..]).all(child => skeleton.joints[child[0]].parent == top)
  }
}
