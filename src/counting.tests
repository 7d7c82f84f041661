import random
import vectors { vec3 }
import ./edges { Window }
import ./exact { orientation }
import ./layers { Layer }
import ./ray { Ray }
import ./rectangle { Rectangle }
import ./trials { any_direction, any_size, origin, snapped }
import ./walls { Rims }

// Returns a sweep of just the tile that has pixel x and y, whose spots are all at one depth.
fn one_tile(window: Window, x: Int, y: Int, depth: F32) -> Sweep {
  middle = window.origin.x_of(x / 8)
  Sweep {
    tiles: 1,
    xs: [middle; 16],
    y: window.origin.y_of(u16(y / 8 * 8)),
    depths: Layer { least: [depth; 16], most: [depth; 16] },
    first: middle,
    last: middle,
    farthest: depth,
  }
}

test "all that floats are sure of about a wall is so, for a pixel or a whole tile" (seed: Int) {
  set_time_limit(120s)
  var rng = random.new(seed)
  lens = trials.any_view(edit rng)
  for _ in 0..12 {
    (x, y) = trials.any_pixel(edit rng, lens)
    [a, b, beyond] = trials.any_triangle(edit rng, lens, x, y)
    rim = a.floats().mix(b.floats(), rng.float())
    light = snapped(rim + (rim - beyond.floats()) * any_size(edit rng, 1e-3, 1.0))
    face = Face.wall(lens, a, b, light) else continue
    bounds = if rng.chance(0.5) {
      Rectangle { left: x, top: y, right: x + 1, bottom: y + 1 }
    } else {
      Rectangle { left: 0, top: 0, right: lens.width, bottom: lens.height }
    }

    window = Window.around(bounds, lens.rays())
    made =
      Walls.new(Rims { high: [1; 16], count: 1 }, [a.floats(), b.floats()], light.floats(), window)
    expect made.has_gaps == face.is_at_eye() and (made.showing == 1 or made.has_gaps)

    // The surface is often within rounding of the wall.
    gap = any_size(edit rng, 1e-8, 0.9) * F64(rng.between(-1, 1))
    depth = F32(max(face.nearness_at(lens, x, y).abs() * (1.0 + gap), 1e-13))
    pixels = trials.tile_around(lens, x, y)
    crossed = pixels.filter(
      ((_, at_x, at_y)) => face.covers(lens, at_x, at_y)
        and face.nearness_at(lens, at_x, at_y) > F64(depth)
    )

    expect made.showing == 1 or crossed.is_empty()
    (middle_x, middle_y) = (window.origin.x_of(x / 8), window.origin.y_of(u16(y / 8 * 8)))
    (sure, unsure) = crossings(made, 0, middle_x, middle_y, [depth; 64])
    for pixel in pixels {
      expect has_lane(unsure, pixel.0) or has_lane(sure, pixel.0) == crossed.has(pixel)
    }

    sweep = one_tile(window, x, y, depth)
    verdict = sweep.judge(made, 0)
    expect crossed.is_empty()
      or (sweep.nearby(made) == 1 and has_bit(verdict.whole | verdict.partly, 0))
    expect crossed == pixels or not has_bit(verdict.whole, 0)
  }
}

test "a wall whose side passes a tile's middle is only counted there if it surely covers it" (
  seed: Int,
) {
  var rng = random.new(seed)
  lens = trials.any_view(edit rng)
  for _ in 0..12 {
    ((x, y), distance) = (trials.any_pixel(edit rng, lens), any_size(edit rng, 1e6, 1e11))
    first = lens.exact_ray(x / 8 * 8, y / 8 * 8)
    last = lens.exact_ray(x / 8 * 8 + 7, y / 8 * 8 + 7)
    ray = Ray {
      x: first.x + (last.x - first.x) / 2,
      y: first.y + (last.y - first.y) / 2,
      z: first.z + (last.z - first.z) / 2,
    }

    spot = ray.floats().normalize_or_zero() * distance
    light = snapped(spot + any_direction(edit rng) * distance)
    a = snapped(spot.mix(light.floats(), 0.5))
    b = snapped(a.floats() + any_direction(edit rng) * distance)
    window = Window.around(
      Rectangle { left: 0, top: 0, right: lens.width, bottom: lens.height },
      lens.rays(),
    )
    made =
      Walls.new(Rims { high: [1; 16], count: 1 }, [a.floats(), b.floats()], light.floats(), window)
    verdict = one_tile(window, x, y, 1e-13).judge(made, 0)
    if not has_bit(verdict.partly & ~verdict.cut, 0) { continue }

    (to_a, to_b, to_light) = (a.minus(origin), b.minus(origin), light.minus(origin))
    inside = -orientation(a.minus(light), b.minus(a), to_light)
    edges = [(to_a, b.minus(a)), (to_b, to_light.reversed()), (to_a, to_light)]
    expect has_bit(verdict.at_middle, 0)
      == edges.all(((through, along)) => ray.orientation(through, along) == inside)
  }
}

// Exact geometry is slow, so floats have to settle all but a thin line of pixels.
test "floats settle nearly all of a wall's pixels, and rightly, however it lines up with the eye" (
  seed: Int,
) {
  set_time_limit(120s)
  var rng = random.new(seed)
  lens = trials.skewed_view(edit rng)
  window = Window.around(
    Rectangle { left: 0, top: 0, right: lens.width, bottom: lens.height },
    lens.rays(),
  )
  for _ in 0..12 {
    [a, b, light] = trials.any_lined_up(edit rng)
    face = Face.wall(lens, snapped(a), snapped(b), snapped(light)) else continue
    made = Walls.new(Rims { high: [1; 16], count: 1 }, [a, b], light, window)

    // The surface may touch the eye too.
    depth = F32([1e-7, 1e-6, 1e25, raster.nearest * clearance][rng.below(4)])
    var doubtful = 0
    for (x, y) in trials.tiles_of(lens) {
      (sure, unsure) = if made.showing == 0 {
        (u64(0), u64(0))
      } else {
        crossings(made, 0, window.origin.x_of(x / 8), window.origin.y_of(u16(y)), [depth; 64])
      }

      doubtful += unsure.count_ones()
      k = rng.below(64)
      (at_x, at_y) = (x + k % 8, y + k / 8)
      is_crossed = face.covers(lens, at_x, at_y) and face.nearness_at(lens, at_x, at_y) > F64(depth)
      expect has_lane(unsure, k) or has_lane(sure, k) == is_crossed
    }

    // A light that's on an edge lies on its faces, so the edge has no wall.
    is_on_edge =
      (a - light).cross(b - light) == vec3(0.0, 0.0, 0.0) and (a - light).dot(b - light) <= 0.0
    expect doubtful <= 128 or is_on_edge
  }
}
