// Checks what floats say of a face against exact geometry, on faces that are hard for them.

import random
import ./ray { ray_length }
import ./trials { any_direction, any_size, origin, snapped }

test "a volume is within its error at each pixel of its window" (seed: Int) {
  set_time_limit(120s)
  var rng = random.new(seed)
  lens = trials.any_view(edit rng)
  ((x, y), (far_x, far_y)) = (trials.any_pixel(edit rng, lens), trials.any_pixel(edit rng, lens))
  bounds = if rng.chance(0.5) {
    Rectangle { left: x, top: y, right: x + 1, bottom: y + 1 }
  } else {
    Rectangle {
      left: min(x, far_x),
      top: min(y, far_y),
      right: max(x, far_x) + 1,
      bottom: max(y, far_y) + 1,
    }
  }

  // Each plane passes by the pixel or the window's middle, and F64s lose the most on it where its
  // vectors are nearly parallel.
  spans = List.filled_by(16, k => {
    (at_x, at_y) = if k % 2 == 0 {
      (x, y)
    } else {
      ((bounds.left + bounds.right) / 2, (bounds.top + bounds.bottom) / 2)
    }

    through = trials.along(lens, at_x, at_y, any_size(edit rng, 1e3, 5e11))
    along = through * rng.float() + any_direction(edit rng) * any_size(edit rng, 1.0, 5e11)
    (snapped(through).minus(origin), snapped(along).minus(origin))
  })

  window = Window.around(bounds, lens.rays())
  (ramps, errors) = window.volumes(k => (spans[k].0.floats(), spans[k].1.floats()))
  (column, top) = (x / tile_size, y / tile_size * tile_size)
  for face in 0..16 {
    normal = exact.cross(spans[face].0, spans[face].1)
    for k, value in ramps.lanes(face, window.origin.x_of(column), window.origin.y_of(u16(top))) {
      ray = lens.exact_ray(column * tile_size + k % 8, top + k / 8)
      expect (F64(value) - ray.dot(normal).float() / ray_length).abs() <= F64(errors[face])
    }
  }
}
