import random
import ./exact { Vector }
import ./raster { Face }
import ./trials

const ahead = Camera {
  eye: vec3(0.0, 0.0, 0.0),
  target: vec3(0.0, 0.0, -1.0),
  width: 4,
  height: 2,
  field_of_view: 90.0,
}

test "x runs right and y runs down, through the middles of square pixels" {
  view = View.new(ahead)
  for (x, y, right, up) in [(0, 0, -1.5, 0.5), (3, 0, 1.5, 0.5), (2, 1, 0.5, -0.5)] {
    ray = view.rays().at(F64(x), F64(y))
    expect (ray * (-1.0 / ray.z) - vec3(right, up, -1.0)).length() < 1e-9
    expect ray * ray_length == view.exact_ray(x, y).floats()
  }
}

// Returns how many pixels a ray is from the middle of a pixel, for a camera at the origin.
fn miss_of(camera: Camera, ray: Vec3<F64>, x: Int, y: Int) -> F64 {
  forward = camera.target.normalize_or_zero()
  right = exact.close_cross(camera.target, camera.up).normalize_or_zero()
  pixel = 2.0 * (camera.field_of_view.to_radians() / 2.0).tan() / F64(camera.height)
  on_screen = ray * (1.0 / (ray.dot(forward) * pixel))
  across = on_screen.dot(right) + F64(camera.width) / 2.0 - (F64(x) + 0.5)
  across.hypot(on_screen.dot(forward.cross(right)) + F64(camera.height) / 2.0 - (F64(y) + 0.5))
}

test "each ray is within 1/100 of a pixel of its pixel's middle, with any lens and frame" (
  seed: Int,
) {
  var rng = random.new(seed)
  for _ in 0..10 {
    sizes = List.filled_by(
      2,
      _ => [1, 65_535, trials.any_size(edit rng, 1.0, 65_535.0).to_int_clamped()][rng.below(3)],
    )
    var camera = Camera { ..trials.any_camera(edit rng), width: sizes[0], height: sizes[1] }
    if rng.chance(0.3) { camera.field_of_view = trials.any_size(edit rng, 0.1, 179.0) }
    if rng.chance(0.3) {
      camera.up =
        camera.target + trials.any_direction(edit rng) * trials.any_size(edit rng, 1e-6, 1.0)
    }

    view = View.new(camera)
    (any_x, any_y) = trials.any_pixel(edit rng, view)
    for x in [0, any_x, camera.width - 1] {
      for y in [0, any_y, camera.height - 1] {
        expect miss_of(camera, view.exact_ray(x, y).floats(), x, y) <= 0.01
        expect miss_of(camera, view.rays().at(F64(x), F64(y)), x, y) <= 0.01
      }
    }
  }
}

test "a camera that can't take a picture is refused" {
  expect View.new(Camera { ..ahead, eye: vec3(2e6, 0.0, 0.0) }) fails :off_the_grid
  expect View.new(Camera { ..ahead, width: each(0, 65_536) }) fails :bad_size
  expect View.new(Camera { ..ahead, height: -1 }) fails :bad_size
  expect View.new(Camera {
    ..ahead,
    field_of_view: each(0.0, 180.0, F64.nan()),
  }) fails :bad_field_of_view

  target = each(ahead.eye, vec3(0.0, -3.0, 0.0), vec3(F64.nan(), 0.0, 0.0))
  expect View.new(Camera { ..ahead, target }) fails :no_direction
}

test "a point on a pixel's ray has that pixel in its footprint, with any lens and frame" {
  (width, height) = (each(1, 640, 65_535), each(1, 360, 65_535))
  field_of_view = each(0.1, 60.0, 179.0)
  view = View.new(Camera { ..ahead, target: vec3(3.0, -2.0, 7.0), width, height, field_of_view })
  for (x, y) in [(0, 0), (width - 1, height - 1), (width / 2, height / 3)] {
    expect view.footprint(view.exact_ray(x, y).floats()).pixels() is some(pixels)
      and pixels.has(x, y)
  }

  expect view.exact_ray(width + overhang - 1, height + overhang - 1).floats().length()
    < ray_length * 1.001
}

test "a shape that's behind the eye, off to one side or between pixels covers nothing" {
  view = View.new(ahead)
  (a, b) = each(
    (Vector { x: -9, y: 9, z: 1 }, Vector { x: 9, y: -9, z: 1 }),
    (Vector { x: 90, y: 0, z: -1 }, Vector { x: 90, y: 0, z: 1 }),
    (Vector { x: -1, y: 9, z: -9 }, Vector { x: 1, y: -9, z: -9 }),
  )

  expect view.footprint(a.floats()).join(view.footprint(b.floats())).pixels() is none
}

fn any_step(edit rng: random.Rng) -> Vec3<F64> {
  vec3(F64(rng.between(-4, 4)), F64(rng.between(-4, 4)), F64(rng.between(-4, 4)))
}

// Such a corner's depth is all rounding, which may put it ahead by one sum and behind by another.
test "a triangle's footprint has each pixel that it covers, if a corner is exactly beside the eye" (
  seed: Int,
) {
  var rng = random.new(seed)
  for _ in 0..60 {
    target = any_step(edit rng)
    view = View.new(Camera { ..ahead, target, height: 4, field_of_view: 175.0 }) catch _ {
      continue
    }

    corners = [target.cross(any_step(edit rng)), any_step(edit rng), any_step(edit rng)]
    [a, b, c] = corners.map(corner => trials.snapped(corner)) else panic("there are three")
    face = Face.triangle(view, a, b, c) else continue
    ends = view.footprint(corners[0]).join(view.footprint(corners[1]))
    pixels = ends.join(view.footprint(corners[2])).pixels() else Rectangle.empty()
    for n in 0..16 {
      expect pixels.has(n % 4, n / 4) or not face.covers(view, n % 4, n / 4)
    }
  }
}

test "a shape's rectangle has each pixel that it covers, even if it passes behind the eye" (
  seed: Int,
) {
  var rng = random.new(seed)
  (width, height) = ([1, 640, 65_535][rng.below(3)], [1, 360, 65_535][rng.below(3)])
  field_of_view = [0.1, 60.0, 179.0][rng.below(3)]
  view = View.new(Camera { ..ahead, target: vec3(3.0, -2.0, 7.0), width, height, field_of_view })
  (x, y) = (rng.below(width), rng.below(height))
  middle = view.exact_ray(x, y).floats()
  size = middle.length() * (10.0).powi(rng.between(-6, 3))
  arm = vec3(rng.float() - 0.5, rng.float() - 0.5, rng.float() - 0.5) * size
  expect view.rectangle_of(k => if k < 8 { middle + arm } else { middle - arm }).has(x, y)
}

test "a target or an `up` so close that its square is rounded gives the same view as any other" {
  (target, up) = (vec3(1.0, 2.0, -2.0), vec3(0.0, 3.0, 1.0))
  (usual, tiny) = (View.new(Camera { ..ahead, target, up }), each(1e-162, 2e-162, 1e-160))
  view = View.new(Camera { ..ahead, target: target * tiny, up: up * tiny })
  expect (view.rays().at(3.0, 1.0) - usual.rays().at(3.0, 1.0)).length() < 1e-9
}
