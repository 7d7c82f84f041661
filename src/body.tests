import ./lanes
import ./plane { Plane }
import ./view { Camera }
import /tests/scenes

// Returns the triangle of a body that a pixel shows.
fn Body.nearest(self, view: View, x: Int, y: Int) -> Int? {
  var best: (Int, Plane)? = none
  for triangle in 0..@object.mesh.triangles().size {
    (a, b, c) = @exact_corners(triangle)
    if not (Face.triangle(view, a, b, c) is some(face) and face.covers(view, x, y)) { continue }
    flat = Plane.new(view.eye, a, b, c)
    if best is some((_, rival)) and flat.compare(rival, view.exact_ray(x, y)) is :farther {
      continue
    }

    best = (triangle, flat)
  }

  best?.0
}

fn Skin.may_show(self, triangle: Int, x: Int, y: Int) -> Bool {
  @whole.has(x, y) and @batches.any(group => {
    seen = group.value.seen
    List
      .filled_by(16, k => k)
      .any(
        k => seen.triangles[k] == triangle
          and lanes.has_bit(group.value.showing, k)
          and seen.left[k] <= x < seen.right[k]
          and seen.top[k] <= y < seen.bottom[k]
      )
  })
}

// Each mesh is tried by itself, so nothing else can hide a face that it has lost.
test "no triangle that shows is left out as a back, or as out of view" (seed: Int) {
  set_time_limit(120s)
  (world, camera) = scenes.medley(seed, 9, 7)
  object = world.objects[world.objects.size - 1]
  lens = View.new(Camera { ..camera, target: object.at, field_of_view: 25.0 }) catch _ { return }
  placed = Body.place(object, lens, []) else panic("it's on the grid")
  for y in 0..7 {
    for x in 0..9 {
      triangle = placed.nearest(lens, x, y) else continue
      expect placed.fronts.may_show(triangle, x, y) or placed.backs.may_show(triangle, x, y)
    }
  }
}
