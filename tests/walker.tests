import clipshrink { Marker, shrink }
import ../demo/walker { walker }
import ./helpers/rigs { two_degrees }
import ./plain { expect_faithful }

// A search that saved nothing would keep every rule, so this also holds it to a size.
test "a whole character stays in bounds, in under a sixteenth of the space" {
  walk = walker(600)
  clip = shrink(walk.animation, walk.markers, two_degrees)
  expect_faithful(clip, walk.animation, walk.markers, two_degrees)
  expect clip.to_bytes().size * 16 < 16 * walk.animation.rotations.size
}

test "plants cost less than being that strict at every frame" {
  walk = walker(200)
  loose = walk.markers.map(marker => Marker { ..marker, plants: [] })
  strict = walk.markers.map(marker => {
    Marker { ..marker, tolerance: marker.plants.first()?.tolerance else marker.tolerance }
  })

  sizes = [loose, walk.markers, strict].map(
    markers => shrink(walk.animation, markers, two_degrees).to_bytes().size
  )
  expect sizes[0] < sizes[1] < sizes[2]
}
