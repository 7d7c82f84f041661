import random
import ./fan { overhang }
import ./ray { ray_length }
import ./trials { ahead }

test "x runs right and y runs down, through the middles of square pixels" {
  view = View.new(ahead)
  for (x, y, right, up) in [(0, 0, -1.5, 0.5), (3, 0, 1.5, 0.5), (2, 1, 0.5, -0.5)] {
    ray = view.rays().at(F64(x), F64(y))
    expect (ray * (-1.0 / ray.z) - vec3(right, up, -1.0)).length() < 1e-9
    expect ray * ray_length == view.exact_ray(x, y).floats()
  }
}

// Returns how many pixels a ray is from the middle of a pixel, for a camera at the origin.
fn miss_of(camera: Camera, ray: Vec3<F64>, x: Int, y: Int) -> F64 {
  forward = camera.target.normalize_or_zero()
  right = exact.close_cross(camera.target, camera.up).normalize_or_zero()
  pixel = 2.0 * (camera.field_of_view.to_radians() / 2.0).tan() / F64(camera.height)
  on_screen = ray * (1.0 / (ray.dot(forward) * pixel))
  across = on_screen.dot(right) + F64(camera.width) / 2.0 - (F64(x) + 0.5)
  across.hypot(on_screen.dot(forward.cross(right)) + F64(camera.height) / 2.0 - (F64(y) + 0.5))
}

test "each ray is within 1/100 of a pixel of its pixel's middle, with any lens and frame" (
  seed: Int,
) {
  var rng = random.new(seed)
  for _ in 0..10 {
    sizes = List.filled_by(
      2,
      _ => [1, 65_535, trials.any_size(edit rng, 1.0, 65_535.0).to_int_clamped()][rng.below(3)],
    )
    var camera = Camera { ..trials.any_camera(edit rng), width: sizes[0], height: sizes[1] }
    if rng.chance(0.3) { camera.field_of_view = trials.any_size(edit rng, 0.1, 179.0) }
    if rng.chance(0.3) {
      camera.up =
        camera.target + trials.any_direction(edit rng) * trials.any_size(edit rng, 1e-6, 1.0)
    }

    view = View.new(camera)
    (any_x, any_y) = trials.any_pixel(edit rng, view)
    for x in [0, any_x, camera.width - 1] {
      for y in [0, any_y, camera.height - 1] {
        expect miss_of(camera, view.exact_ray(x, y).floats(), x, y) <= 0.01
        expect miss_of(camera, view.rays().at(F64(x), F64(y)), x, y) <= 0.01
      }
    }
  }
}

test "no ray through a tile is much longer than `ray_length`, with any lens and frame" {
  (width, height) = (each(1, 640, 65_535), each(1, 360, 65_535))
  field_of_view = each(0.1, 60.0, 179.0)
  view = View.new(Camera { ..ahead, target: vec3(3.0, -2.0, 7.0), width, height, field_of_view })
  expect view.exact_ray(width + overhang - 1, height + overhang - 1).floats().length()
    < ray_length * 1.001
}

test "a camera that can't take a picture is refused" {
  expect View.new(Camera { ..ahead, eye: vec3(2e6, 0.0, 0.0) }) fails :off_the_grid
  expect View.new(Camera { ..ahead, width: each(0, 65_536) }) fails :bad_size
  expect View.new(Camera { ..ahead, height: -1 }) fails :bad_size
  expect View.new(Camera {
    ..ahead,
    field_of_view: each(0.0, 180.0, F64.nan()),
  }) fails :bad_field_of_view

  target = each(ahead.eye, vec3(0.0, -3.0, 0.0), vec3(F64.nan(), 0.0, 0.0))
  expect View.new(Camera { ..ahead, target }) fails :no_direction
}

test "a target or an `up` so close that its square is rounded gives the same view as any other" {
  (target, up) = (vec3(1.0, 2.0, -2.0), vec3(0.0, 3.0, 1.0))
  (usual, tiny) = (View.new(Camera { ..ahead, target, up }), each(1e-162, 2e-162, 1e-160))
  view = View.new(Camera { ..ahead, target: target * tiny, up: up * tiny })
  expect (view.rays().at(3.0, 1.0) - usual.rays().at(3.0, 1.0)).length() < 1e-9
}
