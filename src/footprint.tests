import random
import vectors { vec3 }
import ./exact { Vector }
import ./raster { Face }
import ./trials { ahead }
import ./view { Camera }

test "a point on a pixel's ray has that pixel in its footprint, with any lens and frame" {
  (width, height) = (each(1, 640, 65_535), each(1, 360, 65_535))
  field_of_view = each(0.1, 60.0, 179.0)
  view = View.new(Camera { ..ahead, target: vec3(3.0, -2.0, 7.0), width, height, field_of_view })
  for (x, y) in [(0, 0), (width - 1, height - 1), (width / 2, height / 3)] {
    expect Footprint.of_point(view, view.exact_ray(x, y).floats()).pixels() is some(pixels)
      and pixels.has(x, y)
  }
}

test "a shape that's behind the eye, off to one side or between pixels covers nothing" {
  view = View.new(ahead)
  (a, b) = each(
    (Vector { x: -9, y: 9, z: 1 }, Vector { x: 9, y: -9, z: 1 }),
    (Vector { x: 90, y: 0, z: -1 }, Vector { x: 90, y: 0, z: 1 }),
    (Vector { x: -1, y: 9, z: -9 }, Vector { x: 1, y: -9, z: -9 }),
  )

  expect Footprint.of_point(view, a.floats()).join(Footprint.of_point(view, b.floats())).pixels()
    is none
}

fn any_step(edit rng: random.Rng) -> Vec3<F64> {
  vec3(F64(rng.between(-4, 4)), F64(rng.between(-4, 4)), F64(rng.between(-4, 4)))
}

// Such a corner's depth is all rounding, which may put it ahead by one sum and behind by another.
test "a triangle's footprint has each pixel that it covers, if a corner is exactly beside the eye" (
  seed: Int,
) {
  var rng = random.new(seed)
  for _ in 0..60 {
    target = any_step(edit rng)
    view = View.new(Camera { ..ahead, target, height: 4, field_of_view: 175.0 }) catch _ {
      continue
    }

    corners = [target.cross(any_step(edit rng)), any_step(edit rng), any_step(edit rng)]
    [a, b, c] = corners.map(corner => trials.snapped(corner)) else panic("there are three")
    face = Face.triangle(view, a, b, c) else continue
    ends = Footprint.of_point(view, corners[0]).join(Footprint.of_point(view, corners[1]))
    pixels = ends.join(Footprint.of_point(view, corners[2])).pixels() else Rectangle.empty()
    for n in 0..16 {
      expect pixels.has(n % 4, n / 4) or not face.covers(view, n % 4, n / 4)
    }
  }
}

test "a shape's rectangle has each pixel that it covers, even if it passes behind the eye" (
  seed: Int,
) {
  var rng = random.new(seed)
  (width, height) = ([1, 640, 65_535][rng.below(3)], [1, 360, 65_535][rng.below(3)])
  field_of_view = [0.1, 60.0, 179.0][rng.below(3)]
  view = View.new(Camera { ..ahead, target: vec3(3.0, -2.0, 7.0), width, height, field_of_view })
  (x, y) = (rng.below(width), rng.below(height))
  middle = view.exact_ray(x, y).floats()
  size = middle.length() * (10.0).powi(rng.between(-6, 3))
  arm = vec3(rng.float() - 0.5, rng.float() - 0.5, rng.float() - 0.5) * size
  expect rectangle_of(view, k => if k < 8 { middle + arm } else { middle - arm }).has(x, y)
}
