import vectors { vec3 }
import ../../tests/helpers/rigs { animate, chain, tip, turn, with_slides }
import ../marker { Plant }
import ../slide { Slide }

// A chain of bones of length 1, in which each joint shakes to either side by its angle.
fn shaking_chain(angles: [F64]) -> Animation {
  sides = [-1.0, 1.0, 0.5]
  animate(chain(angles.size), 3, (joint, frame) => turn(sides[frame] * angles[joint], 0.0, 0.0))
}

fn frozen(animation: Animation, markers: [Marker], max_angle: F64 = 0.1) -> List<Bool> {
  constants = find(animation, markers, Chains.new(animation, markers), max_angle)
  constants.rotations.map(rotation => rotation is not none)
}

test "a joint that never moves is constant, even with no tolerance at all" {
  expect frozen(shaking_chain([0.0, 1e-9, 0.0]), [tip(2, 0.0)], 0.0) == [true, false, true]
}

test "the same tremble is frozen near the tip, but not at the root" {
  expect frozen(shaking_chain([0.001, 0.5, 0.001]), [tip(2, 0.01)]) == [false, false, true]
}

test "trembles along a chain add up" {
  expect frozen(shaking_chain([0.001, 0.001, 0.001]), [tip(2, 0.0204)]) == [true, true, false]
}

test "one planted frame keeps a trembling joint from being frozen" {
  planted = Marker { ..tip(0, 0.01), plants: [Plant { start: 1, end: 2, tolerance: 0.001 }] }
  expect frozen(shaking_chain([0.001]), [tip(0, 0.01)]) == [true]
  expect frozen(shaking_chain([0.001]), [planted]) == [false]
}

test "a joint with no marker below it is only held to the angle" {
  expect frozen(shaking_chain([0.09, 0.11]), []) == [true, false]
}

test "a track that only flips its sign is constant" {
  rotations: List<Rotation> =
    [F32(1.0), -1.0].map(sign => space.Quat { parts: [0.6 * sign, 0.0, 0.0, 0.8 * sign] })
  expect frozen(Animation.new(chain(1), rotations), [tip(0, 0.0)], 0.0) == [true]
}

test "a twitch in any one frame keeps a joint from being frozen" {
  var rotations = List.filled(40, space.Quat<F32>.identity())
  rotations[each(0..40)] = space.Quat { parts: [0.6, 0.0, 0.0, 0.8] }
  expect frozen(Animation.new(chain(1), rotations), []) == [false]
}

// Each joint also slides to either side of a height by its distance.
fn with_shakes(animation: Animation, height: F32, distances: [F32], limit: F64) -> Animation {
  slides = List.filled_by(distances.size, joint => {
    offsets = [F32(-1), 1.0, 0.5].map(side => vec3(side * distances[joint], height, 0.0))
    Slide { joint, offsets, limit }
  })

  with_slides(animation, slides)
}

fn frozen_offsets(distances: [F32], limit: F64, markers: [Marker]) -> List<Offset?> {
  animation = with_shakes(shaking_chain(distances.map(_ => 0.0)), 2.0, distances, limit)
  find(animation, markers, Chains.new(animation, markers), 0.1).offsets
}

const middle: Offset? = vec3(0.0, 2.0, 0.0)

test "an offset that never changes is constant, even with no limit or tolerance at all" {
  expect frozen_offsets([0.0, 1e-30, 0.0], 0.0, [tip(2, 0.0)]) == [middle, none, middle]
}

test "an offset with no marker below it is only held to its limit" {
  expect frozen_offsets([0.009, 0.011], 0.01, []) == [middle, none]
}

test "offsets' trembles add up along a chain, and a plant counts" {
  trembles: List<F32> = [0.001, 0.001, 0.001]
  expect frozen_offsets(trembles, 1.0, [tip(2, 0.01)]) == [middle, middle, none]

  planted = Marker { ..tip(1, 0.01), plants: [Plant { start: 1, end: 2, tolerance: 0.001 }] }
  expect frozen_offsets(trembles, 1.0, [planted]) == [none, none, middle]
}

test "a tremble isn't frozen if a bone below it slides to a length that would show it" {
  trembling = shaking_chain([0.001, 0.0])
  expect frozen(with_shakes(trembling, 1.0, [0.0, 0.5], 1.0), [tip(1, 0.01)]) == [true, true]
  expect frozen(with_shakes(trembling, 1.0, [0.0, 5.0], 1.0), [tip(1, 0.01)]) == [false, true]
}
