import math { pi }
import vectors { vec3 }

fn with_parents(parents: [Int?]) -> List<Joint> {
  parents.map(parent => Joint { parent, offset: vec3(1.0, 0.0, 0.0) })
}

test "a list of joints that isn't a tree is refused" {
  expect Skeleton.new([]) fails :no_joints
  expect Skeleton.new(with_parents([none, 2])) fails :unknown_parent(1)
  expect Skeleton.new(with_parents([-1])) fails :unknown_parent(0)
  expect Skeleton.new(with_parents([0])) fails :no_root_above(0)
  expect Skeleton.new(with_parents([none, 2, 3, 2])) fails :no_root_above(1)

  lost = Joint { parent: none, offset: vec3(0.0, F32.nan(), 0.0) }
  expect Skeleton.new([lost]) fails :bad_joint_offset(0)
}

test "every tree of four joints is put in order, and every circle is refused" {
  // 4 stands for no parent.
  choices = [each(0..5), each(0..5), each(0..5), each(0..5)]
  parents: List<Int?> = choices.map(choice => if choice < 4 { some(choice) } else { none })
  has_circle = [0, 1, 2, 3].any(start => {
    var joint = start
    for _ in 0..4 {
      if joint < 4 { joint = choices[joint] }
    }

    joint < 4
  })

  if has_circle {
    expect Skeleton.new(with_parents(parents)) fails :no_root_above(_)
    return
  }

  order = Skeleton.new(with_parents(parents)).order
  expect order.sorted() == [0, 1, 2, 3]
  for at, joint in order {
    if parents[joint] is some(parent) { expect order[..at].has(parent) }
  }
}

test "a parent's turn carries its children with it" {
  // The hand comes first, then the shoulder, and then the elbow.
  arm = Skeleton.new(with_parents([2, none, 1]))
  quarter_turn = space.Quat.from_axis_angle(vec3(0.0, 0.0, 1.0), pi / 2.0) else panic("has an axis")
  var placements = List.filled(3, space.Pose<F64>.identity())
  arm.place(List.filled(3, quarter_turn.to_f32()), edit placements)

  expect placements[1].at == vec3(1.0, 0.0, 0.0)
  expect (placements[2].at - vec3(1.0, 1.0, 0.0)).length() < 1e-12
  expect (placements[0].at - vec3(0.0, 1.0, 0.0)).length() < 1e-12
}

test "an offset that's given replaces the fixed one, in the parent's space" {
  arm = Skeleton.new(with_parents([1, none]))
  quarter_turn = space.Quat.from_axis_angle(vec3(0.0, 0.0, 1.0), pi / 2.0) else panic("has an axis")
  offsets: List<Offset> = [vec3(3.0, 0.0, 0.0), vec3(0.0, 0.0, 5.0)]
  var placements = List.filled(2, space.Pose<F64>.identity())
  arm.place_with_offsets(List.filled(2, quarter_turn.to_f32()), offsets, edit placements)

  expect placements[1].at == vec3(0.0, 0.0, 5.0)
  expect (placements[0].at - vec3(0.0, 3.0, 5.0)).length() < 1e-12
}
