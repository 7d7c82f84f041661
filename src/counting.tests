import random
import ./edges { Window }
import ./layers { Layer }
import ./trials { any_size, snapped }
import ./view { Rectangle }
import ./walls { Rims }

test "all that floats are sure of about a wall is so, for a pixel or a whole tile" (seed: Int) {
  set_time_limit(120s)
  var rng = random.new(seed)
  lens = trials.any_view(edit rng)
  for _ in 0..12 {
    (x, y) = trials.any_pixel(edit rng, lens)
    [a, b, beyond] = trials.any_triangle(edit rng, lens, x, y)
    rim = a.floats().mix(b.floats(), rng.float())
    light = snapped(rim + (rim - beyond.floats()) * any_size(edit rng, 1e-3, 1.0))
    face = Face.wall(lens, a, b, light) else continue
    bounds = if rng.chance(0.5) { Rectangle { left: x, top: y, right: x + 1, bottom: y + 1 } } else { Rectangle { left: 0, top: 0, right: lens.width, bottom: lens.height } }
    window = Window.around(bounds, lens.rays())
    made = Walls.new(Rims { high: [1; 16], count: 1 }, [a.floats(), b.floats()], light.floats(), window)
    expect made.showing == 1

    // The surface is often within rounding of the wall.
    gap = any_size(edit rng, 1e-8, 0.9) * F64(rng.between(-1, 1))
    depth = F32(max(face.nearness_at(lens, x, y).abs() * (1.0 + gap), 1e-13))
    pixels = trials.tile_around(lens, x, y)
    crossed = pixels.filter(((_, at_x, at_y)) => face.covers(lens, at_x, at_y) and face.nearness_at(lens, at_x, at_y) > F64(depth))

    (middle_x, middle_y) = (window.origin.x_of(x / 8), window.origin.y_of(y / 8 * 8))
    (sure, unsure) = crossings(made, 0, middle_x, middle_y, [depth; 64])
    for pixel in pixels { expect has_lane(unsure, pixel.0) or has_lane(sure, pixel.0) == crossed.has(pixel) }

    sweep = Sweep {
      tiles: 1, xs: [middle_x; 16], y: middle_y, depths: Layer { least: [depth; 16], most: [depth; 16] },
      first: middle_x, last: middle_x, farthest: depth,
    }

    verdict = sweep.judge(made, 0)
    expect crossed.is_empty() or (sweep.nearby(made) == 1 and has_bit(verdict.whole | verdict.partly, 0))
    expect crossed == pixels or not has_bit(verdict.whole, 0)
  }
}
